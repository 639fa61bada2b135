// Filters a stream of 16-bit samples, exactly.

import ./distant { Distant }
import ./rows { Eights, Fours, Single }
import ./taps { Taps }
import ./window { Count, Windows }

// From this many samples apart, a row of four outputs would have too many weights of 0.
const distant_spacing = 48

// Distant outputs are worth their lanes if at least this many are under way at once.
const least_overlap = 8

// Fewer outputs than this are quicker one at a time.
const smallest_batch = 3

// The way that outputs are worked out depends on how far apart they are. The answers don't.
type Method = adjacent(Eights, Single) | close(Fours, Single) | distant(Distant) | apart(Single)

// One signal on its way through a filter.
pub type Stream { windows: Windows<i16>, method: Method, taps_delay: Size }

internal fn Stream.new(taps: Taps, keep_every: Count) -> Stream {
  method: Method = if keep_every == 1 {
    :adjacent(Eights.new(taps), Single.new(taps))
  } else if keep_every < distant_spacing {
    :close(Fours.new(taps, keep_every), Single.new(taps))
  } else if taps.values.size >= least_overlap * keep_every {
    :distant(Distant.new(taps, keep_every))
  } else {
    :apart(Single.new(taps))
  }

  (size, overrun) = match method {
    :distant(distant) => (distant.window_size, 0)
    :close(_, _) => (taps.values.size, rows.overrun(keep_every))
    :adjacent(_, _) | :apart(_) => (taps.values.size, rows.overrun(1))
  }

  Stream { windows: Windows<i16>.new(size, keep_every, 0, overrun), method, taps_delay: taps.delay }
}

// Filters the next piece of the signal, and appends the outputs that it completes to `out`.
//
// An output is the exact weighted sum, rounded to the nearest integer, with halves going up. It's
// an i32 because a filter overshoots at a sharp edge, and so can leave the range of its input.
pub fn Stream.push(edit self, piece: [i16], edit out: List<i32>) {
  for part in piece.chunks(@windows.part_size()) {
    @windows.add(part)
    count = @windows.ready()
    if count == 0 { continue }

    samples = @windows.upcoming()
    match edit @method {
      :adjacent(eights, _) if count >= smallest_batch => eights.filter(samples, count, edit out)
      :close(fours, _) if count >= smallest_batch => fours.filter(samples, count, edit out)
      :adjacent(_, single) | :close(_, single) | :apart(single) =>
        single.filter(samples, @windows.step, count, edit out)
      :distant(distant) => distant.filter(samples, count, edit out)
    }

    @windows.advance(count)
  }
}

// Ends the signal with silence, and appends the outputs that its last samples still affect.
pub fn Stream.finish(take self, edit out: List<i32>) {
  @push(List.filled(2 * @taps_delay, i16(0)), edit out)
}

// How many outputs late the signal comes out. It's a fraction unless `keep_every` divides the
// filter's delay.
pub fn Stream.delay(self) -> F64 { F64(@taps_delay) / F64(@windows.step) }
