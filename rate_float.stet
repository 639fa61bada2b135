// Changes the rate of a stream of floats.

import ./feed { Ends, Feed, Timing }
import ./float_phases { FloatPhases, Place }
import ./rate_float_model { appends }
import ./rate_model { Setup, due_count, final_count }
import ./rate_request { Ratio }
import ./taps { Taps }

// One signal of floats on its way through a rate change.
pub type FloatRateStream {
  feed: Feed<F64>,
  phases: FloatPhases,
  // For claims: the taps, the ratio and the ends.
  pub readonly setup: ProofOnly<Setup>,
}
  claim are_set_up(@feed, @phases, @setup)
  claim @feed.is_waiting() and @feed.next.value == @feed.due()

// For claims: every reading that has been pushed.
pub spec fn FloatRateStream.signal(self) -> [F64] { @feed.signal }

spec fn are_set_up(feed: Feed<F64>, phases: FloatPhases, setup: Setup) -> Bool {
  feed.timing == setup.timing()
    and feed.ends == setup.ends
    and identical(feed.silence, 0.0)
    and feed.window_size() == phases.window_size
    and phases.setup == setup
}

internal fn FloatRateStream.new(taps: Taps, ratio: Ratio, ends: Ends) -> FloatRateStream {
  claim result.setup == Setup { taps, ratio, ends } and result.signal().size == 0

  setup: ProofOnly<Setup> = proof_only(Setup { taps, ratio, ends })
  phases = FloatPhases.new(taps, ratio.up, setup)
  timing = Timing { up: ratio.up, down: ratio.down, reach: taps.delay }
  feed = Feed<F64>.new(timing, phases.window_size, ends, 0.0)
  FloatRateStream { feed, phases, setup }
}

// Takes the next piece of the signal, and appends to `out` the outputs whose taps cover no reading
// that's still to come. A reading that isn't finite spoils only the outputs whose taps cover it.
pub fn FloatRateStream.push(edit self, piece: [F64], edit out: List<F64>) {
  spec from = due_count((old @setup).timing(), (old self).signal().size)
  claim never panics
  claim terminates
  claim identical(@signal(), (old self).signal() + piece) and @setup == old @setup
  claim appends(out, old out, @setup, @signal(), from, due_count(@setup.timing(), @signal().size))

  var at: Size = 0
  while at < piece.size {
    // The parts so far have given what one piece would.
    invariant appends(out, old out, @setup, @feed.signal, from, @feed.next.value)

    spec earlier = @feed.signal
    at += @feed.add_part(piece[at..])
    proof rate_float_model.appends_alike(out, old out, @setup, earlier, @feed.signal, from)
    append_due(edit @feed, @phases, edit out, @setup)
  }
}

// Ends the signal, and appends the rest of its outputs.
pub fn FloatRateStream.finish(take self, edit out: List<F64>) {
  spec signal = (old self).signal()
  spec timing = (old @setup).timing()
  claim never panics
  claim terminates
  claim appends(
    out,
    old out,
    @setup,
    signal,
    due_count(timing, signal.size),
    final_count(timing, signal.size),
  )

  @feed.end()
  append_due(edit @feed, @phases, edit out, @setup)
}

simd fn append_due(
  edit feed: Feed<F64>,
  phases: FloatPhases,
  edit out: List<F64>,
  setup: ProofOnly<Setup>,
) {
  proved require are_set_up(feed, phases, setup)
  claim feed.follows(old feed) and feed.next.value == feed.due() and not feed.is_due()
  claim appends(out, old out, setup, feed.signal, (old feed).next.value, feed.next.value)

  while feed.is_due() {
    decreases feed.due() - feed.next.value

    place: ProofOnly<Place> = proof_only(
      Place { signal: feed.signal, newest: rate_model.newest(feed.timing, feed.next.value) }
    )
    out.push(phases.output(feed.phase, feed.window(), place))
    feed.advance()
  }
}
