// Changes the rate of a stream of 16-bit readings, exactly.

import ./feed { Ends, Feed, Timing }
import ./phases { Phases }
import ./rate_model { due_count, final_count }
import ./rate_request { Ratio }
import ./taps { Taps }

// One signal on its way through a rate change.
pub type RateStream { feed: Feed<i16>, phases: Phases }
  claim @feed.is_waiting() and @feed.next.value == @feed.due()

// For claims: every reading that has been pushed, and where the outputs lie among them.
pub spec fn RateStream.signal(self) -> [i16] { @feed.signal }

pub spec fn RateStream.timing(self) -> Timing { @feed.timing }

internal fn RateStream.new(taps: Taps, ratio: Ratio, ends: Ends) -> RateStream {
  phases = Phases.new(taps, ratio.up)
  timing = Timing { up: ratio.up, down: ratio.down, reach: taps.delay }
  RateStream { feed: Feed<i16>.new(timing, phases.window_size, ends, 0), phases }
}

// Takes the next piece of the signal, and appends to `out` the outputs whose taps cover no reading
// that's still to come.
//
// An output is the exact weighted sum, rounded to the nearest integer, with halves going up.
pub fn RateStream.push(edit self, piece: [i16], edit out: List<i32>) {
  claim identical(@signal(), (old self).signal() + piece) and @timing() == (old self).timing()
  claim out.size - (old out).size
    == due_count(@timing(), @signal().size) - due_count(@timing(), (old self).signal().size)

  var at: Size = 0
  while at < piece.size {
    at += @feed.add_part(piece[at..])
    append_due(edit @feed, @phases, edit out)
  }
}

// Ends the signal, and appends the rest of its outputs.
pub fn RateStream.finish(take self, edit out: List<i32>) {
  spec timing = (old self).timing()
  spec size = (old self).signal().size
  claim out.size - (old out).size == final_count(timing, size) - due_count(timing, size)

  @feed.end()
  append_due(edit @feed, @phases, edit out)
}

simd fn append_due(edit feed: Feed<i16>, phases: Phases, edit out: List<i32>) {
  claim feed.follows(old feed) and feed.next.value == feed.due() and not feed.is_due()
  claim out.size - (old out).size == feed.next.value - (old feed).next.value

  while feed.is_due() {
    out.push(phases.output(feed.phase, feed.window()))
    feed.advance()
  }
}
