// Filters a stream of 16-bit samples, exactly.

import ./adjacent { Adjacent }
import ./spaced { Fours, Single }
import ./taps { Taps }
import ./weights { lanes }
import ./window { Count, Windows }

// One signal on its way through a filter.
pub type Stream {
  windows: Windows<i16>,
  single: Single,
  fours: Fours?,
  adjacent: Adjacent?,
  taps_delay: Size,
}

internal fn Stream.new(taps: Taps, keep_every: Count) -> Stream {
  is_close = keep_every < 48
  overrun = adjacent.overrun + if is_close { lanes * keep_every } else { 0 }
  Stream {
    windows: Windows<i16>.new(taps.values.size, keep_every, 0, overrun),
    single: Single.new(taps),
    fours: if is_close { Fours.new(taps, keep_every) } else { none },
    adjacent: if keep_every == 1 { Adjacent.new(taps) } else { none },
    taps_delay: taps.delay,
  }
}

// Filters the next piece of the signal, and appends the outputs that it completes to `out`.
//
// An output is the exact weighted sum, rounded to the nearest integer, with halves going up. It's
// an i32 because a filter overshoots at a sharp edge, and so can leave the range of its input.
pub fn Stream.push(edit self, piece: [i16], edit out: List<i32>) {
  for part in piece.chunks(@windows.part_size()) {
    @windows.add(part)
    count = @windows.ready()
    if count == 0 { continue }

    samples = @windows.upcoming()
    done = out.size
    if count > 32 and @adjacent is some(method) {
      out.grow_by(count.round_up(adjacent.group_size), 0)
      method.filter(samples, edit out[done..])
    } else if count > 2 and @fours is some(method) {
      out.grow_by(count.round_up(lanes), 0)
      method.filter(samples, edit out[done..])
    } else {
      for n in 0..count { out.push(@single.output(samples[n * @windows.step..])) }
    }

    out.truncate(done + count)
    @windows.advance(count)
  }
}

// Ends the signal with silence, and appends the outputs that its last samples still affect.
pub fn Stream.finish(take self, edit out: List<i32>) {
  @push(List.filled(2 * @taps_delay, i16(0)), edit out)
}

// How many outputs late the signal comes out. It's a fraction unless `keep_every` divides the
// filter's delay.
pub fn Stream.delay(self) -> F64 { F64(@taps_delay) / F64(@windows.step) }
