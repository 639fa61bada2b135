// Changes the rate of a stream of floats.

import ./feed { Ends, Feed, Timing }
import ./float_phases { FloatPhases }
import ./rate_model { due_count, final_count }
import ./rate_request { Ratio }
import ./taps { Taps }

// One signal of floats on its way through a rate change.
pub type FloatRateStream { feed: Feed<F64>, phases: FloatPhases }
  claim @feed.is_waiting() and @feed.next.value == @feed.due()

// For claims: every reading that has been pushed, and where the outputs lie among them.
pub spec fn FloatRateStream.signal(self) -> [F64] { @feed.signal }

pub spec fn FloatRateStream.timing(self) -> Timing { @feed.timing }

internal fn FloatRateStream.new(taps: Taps, ratio: Ratio, ends: Ends) -> FloatRateStream {
  phases = FloatPhases.new(taps, ratio.up)
  timing = Timing { up: ratio.up, down: ratio.down, reach: taps.delay }
  FloatRateStream { feed: Feed<F64>.new(timing, phases.window_size, ends, 0.0), phases }
}

// Takes the next piece of the signal, and appends to `out` the outputs whose taps cover no reading
// that's still to come. A reading that isn't finite spoils only the outputs whose taps cover it.
pub fn FloatRateStream.push(edit self, piece: [F64], edit out: List<F64>) {
  claim identical(@signal(), (old self).signal() + piece) and @timing() == (old self).timing()
  claim out.size - (old out).size
    == due_count(@timing(), @signal().size) - due_count(@timing(), (old self).signal().size)

  var at: Size = 0
  while at < piece.size {
    at += @feed.add_part(piece[at..])
    append_due(edit @feed, @phases, edit out)
  }
}

// Ends the signal, and appends the rest of its outputs.
pub fn FloatRateStream.finish(take self, edit out: List<F64>) {
  spec timing = (old self).timing()
  spec size = (old self).signal().size
  claim out.size - (old out).size == final_count(timing, size) - due_count(timing, size)

  @feed.end()
  append_due(edit @feed, @phases, edit out)
}

simd fn append_due(edit feed: Feed<F64>, phases: FloatPhases, edit out: List<F64>) {
  claim feed.follows(old feed) and feed.next.value == feed.due() and not feed.is_due()
  claim out.size - (old out).size == feed.next.value - (old feed).next.value

  while feed.is_due() {
    out.push(phases.output(feed.phase, feed.window()))
    feed.advance()
  }
}
