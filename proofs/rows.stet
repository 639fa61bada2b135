// Why the rows' wrapping sums give the exact answer.

part of rows

// One lane of the row whose first window is at `start`.
spec data Lane { shape: Shape, samples: [i16], start: Int, lane: Int }

spec fn Lane.sum(self, steps: [Step]) -> Int {
  steps.sum(step => step.lane_sum(@shape, @samples, @start, @lane))
}

// What a lane would hold if nothing could wrap.
spec data Tally { whole: Int, sum: Int }

// The whole part may have wrapped, but the sum hasn't.
spec fn Tally.is_in(self, whole: i32, sum: i32) -> Bool { wraps_to(@whole, whole) and @sum == sum }

// The tally as a run starts.
spec fn Lane.before(self, runs: [Run], number: Int) -> Tally {
  opaque

  require 0 <= number < runs.size
  decreases 2 * number

  bits = runs[number].fraction_bits
  if number == 0 {
    return Tally { whole: 0, sum: if @lane % @shape.share() == 0 { 1 << (bits - 1) } else { 0 } }
  }

  (last, last_bits) = (@after(runs, number - 1), runs[number - 1].fraction_bits)
  carried = last.sum >> last_bits
  Tally {
    whole: last.whole + carried,
    sum: (last.sum - (carried << last_bits)) << max(bits - last_bits, 0),
  }
}

spec fn Lane.after(self, runs: [Run], number: Int) -> Tally {
  opaque

  require 0 <= number < runs.size
  decreases 2 * number + 1

  start = @before(runs, number)
  Tally { whole: start.whole, sum: start.sum + @sum(runs[number].steps) }
}

proof fn step_is_added(lane: Lane, steps: [Step], number: Int, near: [i16]) {
  require 0 <= number < steps.size, 0 <= lane.lane < lanes, lane.start >= 0

  spec step = steps[number]
  spec at = lane.start + lane.lane % lane.shape.share() * 2

  require 0 <= step.offset, step.offset + near.size <= lane.samples.size
  require near == lane.samples[step.offset..step.offset + near.size]
  require lane.start + lane.shape.gap + 2 * lane.shape.share() <= near.size

  claim lane.sum(steps[..number + 1])
    == lane.sum(steps[..number])
      + pair_sum(step.halves[0][lane.lane], near, at)
      + pair_sum(step.halves[1][lane.lane], near, at + lane.shape.gap)
}

proof fn fraction_is_rest(sum: i32, bits: FractionBits) {
  claim fraction_of(sum, bits) == sum - (Int(sum >> bits) << bits)
  claim 0 <= fraction_of(sum, bits) < 1 << bits
  claim Int(sum >> bits) == Int(sum) >> bits
}

proof fn wider_fraction_fits(fraction: Int, bits: Int, wider: Int) {
  require 0 <= bits <= wider <= 30, 0 <= fraction < 1 << bits
  claim 0 <= fraction << (wider - bits) < 1 << wider
}

proof fn carry_is_exact(
  lane: Lane,
  runs: [Run],
  number: Int,
  last_whole: i32,
  last_sum: i32,
  whole: i32,
  fraction: i32,
  sum: i32,
) {
  require 1 <= number < runs.size

  spec last_bits = runs[number - 1].fraction_bits
  spec bits = runs[number].fraction_bits

  require last_bits <= bits, lane.after(runs, number - 1).is_in(last_whole, last_sum)
  require whole == last_whole +% (last_sum >> last_bits),
    fraction == fraction_of(last_sum, last_bits)
  require sum == if bits > last_bits { fraction <<% (bits - last_bits) } else { fraction }

  claim lane.before(runs, number).is_in(whole, sum) by { unfold lane.before(runs, number) }
  claim 0 <= sum < 1 << bits

  wider_fraction_fits(fraction, last_bits, bits)
}

proof fn sum_is_within_load(lane: Lane, steps: [Step]) {
  require 0 <= lane.lane < lanes
  claim lane.sum(steps).abs() <= 32_768 * row_layout.lane_load(steps, lane.lane)

  if steps.size == 0 { return }
  sum_is_within_load(lane, steps[..steps.size - 1])
  step = steps[steps.size - 1]
  at = lane.start + step.offset + lane.lane % lane.shape.share() * 2
  row_layout.pair_sum_is_bounded(step.halves[0][lane.lane], lane.samples, at)
  row_layout.pair_sum_is_bounded(step.halves[1][lane.lane], lane.samples, at + lane.shape.gap)
}

// The limit on a run's load keeps a sum from wrapping.
proof fn run_is_exact(lane: Lane, steps: Steps, number: Int, whole: i32, start: i32, sum: i32) {
  require 0 <= number < steps.runs.size, 0 <= lane.lane < lanes

  spec run = steps.runs[number]

  require lane.before(steps.runs, number).is_in(whole, start), 0 <= start < 1 << run.fraction_bits
  require wraps_to(start + lane.sum(run.steps), sum)

  claim lane.after(steps.runs, number).is_in(whole, sum)

  sum_is_within_load(lane, run.steps)
}

spec fn Tally.value(self, bits: Int) -> Int {
  require bits >= 0

  (@whole << bits) + @sum
}

// What a lane adds up in all of these runs, with this many fraction bits.
spec fn Lane.total(self, runs: [Run], bits: Int) -> Int {
  runs.sum(run => @sum(run.steps) << max(bits - run.fraction_bits, 0))
}

// Carrying and widening change how a tally is written, and not what it's worth.
proof fn carry_keeps_value(last: Tally, next: Tally, last_bits: Int, bits: Int, final_bits: Int) {
  require 0 <= last_bits <= bits <= final_bits

  spec carried = last.sum >> last_bits

  require next.whole == last.whole + carried
  require next.sum == (last.sum - (carried << last_bits)) << (bits - last_bits)

  claim next.value(bits) << (final_bits - bits) == last.value(last_bits) << (final_bits - last_bits)

  shift_of_sum(last_bits, bits - last_bits)
}

proof fn tally_is_total(lane: Lane, steps: Steps, number: Int, bits: Int) {
  require 0 <= number < steps.runs.size

  spec run_bits = steps.runs[number].fraction_bits

  require run_bits <= bits

  spec half = if lane.lane % lane.shape.share() == 0 { 1 << (bits - 1) } else { 0 }
  claim lane.after(steps.runs, number).value(run_bits) << (bits - run_bits)
    == half + lane.total(steps.runs[..number + 1], bits)

  start = lane.before(steps.runs, number)
  if number == 0 {
    shift_of_sum(run_bits - 1, bits - run_bits)
  } else {
    tally_is_total(lane, steps, number - 1, bits)
    carry_keeps_value(
      lane.after(steps.runs, number - 1),
      start,
      steps.runs[number - 1].fraction_bits,
      run_bits,
      bits,
    )
  }

  prove start.value(run_bits) << (bits - run_bits) == half + lane.total(steps.runs[..number], bits)
}

spec fn lane_of(shape: Shape, probe: Probe, number: Int) -> Lane {
  Lane {
    shape,
    samples: probe.samples,
    start: probe.start,
    lane: probe.place(shape) * shape.share() + number,
  }
}

// The last tallies of the first `count` lanes of an output, added together.
spec fn joined(runs: [Run], shape: Shape, probe: Probe, count: Int) -> Tally {
  if count <= 0 or runs.size == 0 { return Tally { whole: 0, sum: 0 } }
  rest = joined(runs, shape, probe, count - 1)
  last = lane_of(shape, probe, count - 1).after(runs, runs.size - 1)
  Tally { whole: rest.whole + last.whole, sum: rest.sum + last.sum }
}

// What the first `count` lanes of an output add up in these steps, and in these runs.
spec fn steps_part(steps: [Step], shape: Shape, probe: Probe, count: Int) -> Int {
  steps.sum(step => step.total(shape, probe, count))
}

spec fn runs_part(runs: [Run], bits: Int, shape: Shape, probe: Probe, count: Int) -> Int {
  runs.sum(run => steps_part(run.steps, shape, probe, count) << max(bits - run.fraction_bits, 0))
}

proof fn steps_part_grows(steps: [Step], shape: Shape, probe: Probe, count: Int) {
  require count >= 0
  claim steps_part(steps, shape, probe, 0) == 0
  claim steps_part(steps, shape, probe, count + 1)
    == steps_part(steps, shape, probe, count) + lane_of(shape, probe, count).sum(steps)

  if steps.size > 0 {
    steps_part_grows(steps[..steps.size - 1], shape, probe, count)
  }
}

proof fn runs_part_grows(runs: [Run], bits: Int, shape: Shape, probe: Probe, count: Int) {
  require count >= 0
  claim runs_part(runs, bits, shape, probe, 0) == 0
  claim runs_part(runs, bits, shape, probe, count + 1)
    == runs_part(runs, bits, shape, probe, count) + lane_of(shape, probe, count).total(runs, bits)

  if runs.size == 0 { return }
  runs_part_grows(runs[..runs.size - 1], bits, shape, probe, count)
  steps_part_grows(runs[runs.size - 1].steps, shape, probe, count)
}

proof fn joined_is_total(steps: Steps, bits: Int, shape: Shape, probe: Probe, count: Int) {
  require steps.ends_with(bits), 0 <= count <= shape.share()
  claim joined(steps.runs, shape, probe, count).value(bits)
    == (if count > 0 { 1 << (bits - 1) } else { 0 })
      + runs_part(steps.runs, bits, shape, probe, count)

  runs_part_grows(steps.runs, bits, shape, probe, max(count - 1, 0))
  if count == 0 { return }
  joined_is_total(steps, bits, shape, probe, count - 1)
  index_splits(probe.place(shape), count - 1, shape.share())
  tally_is_total(lane_of(shape, probe, count - 1), steps, steps.runs.size - 1, bits)
}

proof fn lanes_give_output(steps: Steps, taps: Taps, shape: Shape, probe: Probe) {
  require steps.are_for(taps, shape)

  spec all = joined(steps.runs, shape, probe, shape.share())
  spec exact = output(taps, probe.samples, probe.start + probe.lag(shape) + taps.values.size - 1)
  claim all.whole + (all.sum >> taps.fraction_bits) == exact
  claim i32.min_value() <= exact <= i32.max_value()

  bits = taps.fraction_bits
  joined_is_total(steps, bits, shape, probe, shape.share())
  prove runs_part(steps.runs, bits, shape, probe, shape.share())
    == row_layout.total(steps.runs, bits, shape, probe)
  output_is_in_range(taps, probe.samples, probe.start + probe.lag(shape) + taps.values.size - 1)
}

// The wrapping sums of the lanes that belong to one output of a row.
spec fn two_of(row: Row, place: Int) -> i32 {
  require 0 <= place < 8

  row[2 * place] +% row[2 * place + 1]
}

spec fn four_of(row: Row, place: Int) -> i32 {
  require 0 <= place < 4

  two_of(row, 2 * place) +% two_of(row, 2 * place + 1)
}

// True if a row has each of its lanes' last tallies.
spec fn is_summed(
  steps: Steps,
  shape: Shape,
  samples: [i16],
  start: Int,
  wholes: Row,
  sums: Row,
) -> Bool {
  steps.runs.size >= 1 and every lane in 0..lanes {
    Lane { shape, samples, start, lane }.after(steps.runs, steps.runs.size - 1)
      .is_in(wholes[lane], sums[lane])
  }
}

proof fn two_lanes_join(
  method: Eights,
  samples: [i16],
  row: Int,
  place: Int,
  wholes: Row,
  sums: Row,
) {
  require 0 <= place < 8, is_summed(method.steps, eights, samples, row * 8, wholes, sums)

  spec (a, b) = (sums[2 * place], sums[2 * place + 1])
  claim two_of(wholes, place) +% (mean(a, b) >> (method.taps.fraction_bits - 1))
    == window_output(method.taps, samples, 1, row * 8 + place)

  (bits, probe) = (method.taps.fraction_bits, Probe { samples, start: row * 8, output: place })
  lanes_give_output(method.steps, method.taps, eights, probe)
  halving_first(a, b, bits)
}

proof fn halving_first(a: i32, b: i32, bits: FractionBits) {
  claim Int(mean(a, b) >> (bits - 1)) == (Int(a) + Int(b)) >> bits
}

proof fn four_lanes_join(
  method: Fours,
  samples: [i16],
  row: Int,
  place: Int,
  last_wholes: Row,
  last_sums: Row,
  wholes: Row,
  sums: Row,
) {
  spec (bits, spacing) = (method.taps.fraction_bits, method.spacing)

  require 0 <= place < 4,
    is_summed(method.steps, fours(spacing), samples, row * (4 * spacing), last_wholes, last_sums)
  require every lane in 0..lanes {
    wholes[lane] == last_wholes[lane] +% (last_sums[lane] >> bits)
      and sums[lane] == fraction_of(last_sums[lane], bits)
  }

  claim four_of(wholes, place) +% i32.wrap(u32.wrap(four_of(sums, place)) >> bits)
    == window_output(method.taps, samples, spacing, row * 4 + place)

  probe = Probe { samples, start: row * (4 * spacing), output: place }
  all = joined(method.steps.runs, fours(spacing), probe, 4)
  lanes_give_output(method.steps, method.taps, fours(spacing), probe)
  prove all.whole + (all.sum >> bits)
    == window_output(method.taps, samples, spacing, row * 4 + place)
  at = 4 * place
  (a, b, c, d) = (last_sums[at], last_sums[at + 1], last_sums[at + 2], last_sums[at + 3])
  prove all.sum == Int(a) + b + c + d
  prove wraps_to(all.whole, four_of(last_wholes, place))
  four_fractions(a, b, c, d, bits)
  prove wraps_to(
    all.whole + (a >> bits) + (b >> bits) + (c >> bits) + (d >> bits),
    four_of(wholes, place),
  )
}

proof fn four_fractions(a: i32, b: i32, c: i32, d: i32, bits: FractionBits) {
  spec fractions =
    (fraction_of(a, bits) +% fraction_of(b, bits)) +% (fraction_of(c, bits) +% fraction_of(d, bits))
  claim (Int(a) + b + c + d) >> bits
    == Int(a >> bits)
      + (b >> bits)
      + (c >> bits)
      + (d >> bits)
      + i32.wrap(u32.wrap(fractions) >> bits)

  fraction_is_rest(a, bits)
  fraction_is_rest(b, bits)
  fraction_is_rest(c, bits)
  fraction_is_rest(d, bits)
}

proof fn window_moves(taps: Taps, samples: [i16], spacing: Int, first: Int, number: Int) {
  require first >= 0, number >= 0, spacing >= 1, first * spacing <= samples.size

  spec later = samples[first * spacing..]
  claim window_output(taps, later, spacing, number)
    == window_output(taps, samples, spacing, first + number)

  unfold window_output(taps, later, spacing, number)
}

proof fn outputs_join(
  out: [i32],
  middle: [i32],
  before: [i32],
  taps: Taps,
  samples: [i16],
  spacing: Int,
  first: Int,
  more: Int,
) {
  require first >= 0, spacing >= 1, first * spacing <= samples.size
  require has_outputs(middle, before, taps, samples, spacing, first)
  require has_outputs(out, middle, taps, samples[first * spacing..], spacing, more)
  claim has_outputs(out, before, taps, samples, spacing, first + more)

  prove every i in middle.size..out.size {
    out[i] == window_output(taps, samples, spacing, i - before.size)
  } by {
    window_moves(taps, samples, spacing, first, i - middle.size)
  }
}
