// Filters a stream of 16-bit samples, exactly.

part proofs/integer

import ./distant { Distant }
import ./model { Cursor, appends, gives, kept_count, sample_at }
import ./output_range { is_in_range }
import ./rows { Eights, Fours, Single }
import ./taps { Taps }
import ./window { Count, Windows }

// From this many samples apart, a row of four outputs would have too many weights of 0.
const distant_spacing = 48

// Distant outputs are worth their lanes if at least this many are under way at once.
const least_overlap = 8

// Fewer outputs than this are quicker one at a time.
const smallest_batch = 3

// The way that outputs are worked out depends on how far apart they are. The answers don't.
type Method = adjacent(Eights, Single) | close(Fours, Single) | distant(Distant) | apart(Single)

// One signal on its way through a filter.
pub type Stream {
  windows: Windows<i16>,
  method: Method,
  taps_delay: Size,
  // For claims: the filter's taps, and every sample that has been pushed.
  pub readonly taps: ProofOnly<Taps>,
  pub readonly signal: ProofOnly<List<i16>>,
}
  claim @taps_delay == @taps.delay
    and @windows.used.value == kept_count(@signal.size, @windows.step)
  claim follows(@windows, @signal) and @method.is_ready(@taps, @windows, @signal)

pub spec fn Stream.keep_every(self) -> Count { @windows.step }

internal fn Stream.new(taps: Taps, keep_every: Count) -> Stream {
  proved require is_in_range(taps)
  claim result.taps == taps and result.keep_every() == keep_every and result.signal == []

  (method, windows) = method_for(taps, keep_every)
  Stream { windows, method, taps_delay: taps.delay, taps: proof_only(taps), signal: proof_only([]) }
}

// Picks a method, and makes the windows that it reads.
fn method_for(taps: Taps, keep_every: Count) -> (Method, Windows<i16>) {
  proved require is_in_range(taps)

  size = taps.values.size
  if keep_every < distant_spacing {
    windows = Windows<i16>.new(size, keep_every, 0, rows.batch_overrun(keep_every))
    if keep_every == 1 {
      return (:adjacent(Eights.new(taps), Single.new(taps)), windows)
    }

    return (:close(Fours.new(taps, keep_every), Single.new(taps)), windows)
  }

  if size >= least_overlap * keep_every {
    method = Distant.new(taps, keep_every)
    windows = Windows<i16>.new(method.window_size, keep_every, 0)
    return (:distant(method), windows)
  }

  (:apart(Single.new(taps)), Windows<i16>.new(size, keep_every, 0, rows.single_overrun))
}

// Filters the next piece of the signal, and appends the outputs that it completes to `out`.
//
// An output is the exact weighted sum, rounded to the nearest integer, with halves going up. It's
// an i32 because a filter overshoots at a sharp edge, and so can leave the range of its input.
pub fn Stream.push(edit self, piece: [i16], edit out: List<i32>) {
  claim never panics
  claim terminates
  claim @signal == old @signal + piece and @taps == old @taps and @keep_every() == old @keep_every()
  claim gives(out, old out, @taps, @signal, @keep_every(), (old @signal).size, @signal.size)

  var at: Size = 0
  while at < piece.size {
    // The parts so far have given what one piece would.
    invariant gives(out, old out, @taps, @signal, @keep_every(), (old @signal).size, @signal.size)

    part = piece[at..].first_items(@windows.part_size())
    spec (earlier, before) = (@signal, out)
    @push_part(part, edit out)
    proof model.gives_more(
      out,
      before,
      old out,
      @taps,
      earlier,
      @signal,
      @keep_every(),
      (old @signal).size,
    )
    at += part.size
  }
}

inline fn Stream.push_part(edit self, part: [i16], edit out: List<i32>) {
  claim @signal == old @signal + part and @taps == old @taps and @keep_every() == old @keep_every()
  claim gives(out, old out, @taps, @signal, @keep_every(), (old @signal).size, @signal.size)

  spec now = @windows.used.value * @windows.step
  proof if @method is :distant(distant) { distant.stays_at(@signal, @signal + part, now) }
  @windows.add(part)
  @signal = proof_only(@signal + part)
  count = @windows.ready()
  if count == 0 { return }

  samples = @windows.upcoming()
  prove model.shows(
    samples,
    @signal,
    now + 1 - @windows.size,
    (count - 1) * @windows.step + @windows.size,
  )
  match edit @method {
    :adjacent(eights, _) if count >= smallest_batch => eights.filter(samples, count, edit out)
    :close(fours, _) if count >= smallest_batch => fours.filter(samples, count, edit out)
    :adjacent(_, single) | :close(_, single) | :apart(single) =>
      single.filter(samples, @windows.step, count, edit out)
    :distant(distant) =>
      distant.filter(samples, count, edit out, proof_only(Cursor { signal: @signal, now }))
  }

  proof if @method is not :distant(_) {
    windows_are_the_signals(out, old out, @taps, samples, @signal, now, @windows.step, count)
  }

  @windows.advance(count)
}

// Ends the signal with silence, and appends the outputs that its last samples still affect.
pub fn Stream.finish(take self, edit out: List<i32>) {
  spec signal = old @signal
  spec end = signal.size + old @taps.values.size - 1
  claim never panics
  claim terminates
  claim gives(out, old out, @taps, signal, @keep_every(), signal.size, end)

  @push(List.filled(2 * @taps_delay, i16(0)), edit out)
  proof model.gives_alike(out, old out, @taps, @signal, signal, @keep_every(), signal.size, end)
}

// How many outputs late the signal comes out. It's a fraction unless `keep_every` divides the
// filter's delay.
pub fn Stream.delay(self) -> F64 {
  claim identical(result, F64(@taps.delay) / F64(@keep_every()))

  F64(@taps_delay) / F64(@windows.step)
}
