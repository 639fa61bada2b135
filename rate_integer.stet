// Changes the rate of a stream of 16-bit readings, exactly.

import ./feed { Ends, Feed, Timing }
import ./phases { Phases }
import ./rate_request { Ratio }
import ./taps { Taps }

// One signal on its way through a rate change.
pub type RateStream { feed: Feed<i16>, phases: Phases }

internal fn RateStream.new(taps: Taps, ratio: Ratio, ends: Ends) -> RateStream {
  phases = Phases.new(taps, ratio.up)
  timing = Timing { up: ratio.up, down: ratio.down, reach: taps.delay }
  RateStream { feed: Feed<i16>.new(timing, phases.window_size, ends, 0), phases }
}

// Takes the next piece of the signal, and appends to `out` the outputs whose taps cover no reading
// that's still to come.
//
// An output is the exact weighted sum, rounded to the nearest integer, with halves going up.
pub fn RateStream.push(edit self, piece: [i16], edit out: List<i32>) {
  var at: Size = 0
  while at < piece.size {
    at += @feed.add_part(piece[at..])
    append_due(edit @feed, @phases, edit out)
  }
}

// Ends the signal, and appends the rest of its outputs.
pub fn RateStream.finish(take self, edit out: List<i32>) {
  @feed.end()
  append_due(edit @feed, @phases, edit out)
}

simd fn append_due(edit feed: Feed<i16>, phases: Phases, edit out: List<i32>) {
  while feed.is_due() {
    out.push(phases.output(feed.phase, feed.window()))
    feed.advance()
  }
}
