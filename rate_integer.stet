// Changes the rate of a stream of 16-bit readings, exactly.

import ./feed { Ends, Feed, Timing }
import ./output_range { are_phases_in_range }
import ./phases { Phases }
import ./rate_model { Setup, appends, due_count, final_count }
import ./rate_request { Ratio }
import ./taps { Taps }

// One signal on its way through a rate change.
pub type RateStream {
  feed: Feed<i16>,
  phases: Phases,
  // For claims: the taps, the ratio and the ends.
  pub readonly setup: ProofOnly<Setup>,
}
  claim are_set_up(@feed, @phases, @setup)
  claim @feed.is_waiting() and @feed.next.value == @feed.due()

// For claims: every reading that has been pushed.
pub spec fn RateStream.signal(self) -> [i16] { @feed.signal }

spec fn are_set_up(feed: Feed<i16>, phases: Phases, setup: Setup) -> Bool {
  feed.timing == setup.timing()
    and feed.ends == setup.ends
    and feed.silence == 0
    and feed.window_size() == phases.window_size
    and phases.taps == setup.taps
    and phases.up == setup.ratio.up
}

internal fn RateStream.new(taps: Taps, ratio: Ratio, ends: Ends) -> RateStream {
  proved require are_phases_in_range(taps, ratio.up)
  claim result.setup == Setup { taps, ratio, ends } and result.signal() == []

  phases = Phases.new(taps, ratio.up)
  timing = Timing { up: ratio.up, down: ratio.down, reach: taps.delay }
  feed = Feed<i16>.new(timing, phases.window_size, ends, 0)
  RateStream { feed, phases, setup: proof_only(Setup { taps, ratio, ends }) }
}

// Takes the next piece of the signal, and appends to `out` the outputs whose taps cover no reading
// that's still to come.
//
// An output is the exact weighted sum, rounded to the nearest integer, with halves going up.
pub fn RateStream.push(edit self, piece: [i16], edit out: List<i32>) {
  spec from = due_count((old @setup).timing(), (old self).signal().size)
  claim never panics
  claim terminates
  claim @signal() == (old self).signal() + piece and @setup == old @setup
  claim appends(out, old out, @setup, @signal(), from, due_count(@setup.timing(), @signal().size))

  var at: Size = 0
  while at < piece.size {
    // The parts so far have given what one piece would.
    invariant appends(out, old out, @setup, @feed.signal, from, @feed.next.value)

    spec earlier = @feed.signal
    at += @feed.add_part(piece[at..])
    proof rate_model.appends_alike(out, old out, @setup, earlier, @feed.signal, from)
    append_due(edit @feed, @phases, edit out, @setup)
  }
}

// Ends the signal, and appends the rest of its outputs.
pub fn RateStream.finish(take self, edit out: List<i32>) {
  spec signal = (old self).signal()
  spec timing = (old @setup).timing()
  claim never panics
  claim terminates
  claim appends(
    out,
    old out,
    @setup,
    signal,
    due_count(timing, signal.size),
    final_count(timing, signal.size),
  )

  @feed.end()
  append_due(edit @feed, @phases, edit out, @setup)
}

simd fn append_due(
  edit feed: Feed<i16>,
  phases: Phases,
  edit out: List<i32>,
  setup: ProofOnly<Setup>,
) {
  proved require are_set_up(feed, phases, setup)
  claim feed.follows(old feed) and feed.next.value == feed.due() and not feed.is_due()
  claim appends(out, old out, setup, feed.signal, (old feed).next.value, feed.next.value)

  while feed.is_due() {
    decreases feed.due() - feed.next.value

    window = feed.window()
    proof rate_model.same_readings(
      setup.taps.values,
      phases.up,
      feed.phase,
      window.size,
      window,
      :silent,
      window.size - 1,
      feed.signal,
      setup.ends,
      rate_model.newest(feed.timing, feed.next.value),
    )
    out.push(phases.output(feed.phase, window))
    feed.advance()
  }
}
