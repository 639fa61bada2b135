// Lays taps out for rows.stet, so that 16-bit multiplies and 32-bit sums, the fastest that vectors
// have, give the exact answer.
//
// Taps that are too large are split into layers of digits. The layers are worked through in steps,
// each of which adds up to four products to the sum in every lane. The steps are cut into runs that
// are light enough for those sums to fit, and after each run a sum carries its whole part out.

part proofs/row_layout

import ./digits { Shift, digit_bits, higher_digits }
import ./model { sample_at, sum_from }
import ./output_range { is_in_range }
import ./pairs { Pair, high, lanes, low, pair, pair_sum }
import ./taps { FractionBits, Taps }
import ./window { Count }

const taps_per_step = 4

// Digits of the taps from number `first` on. They count `1 << shift` times.
data Layer { first: Size, digits: List<i16>, shift: Shift }

// The weight of any tap in this layer, which is 0 if it has no digit here.
fn Layer.weight(self, tap: Int) -> i16 { @digits.get(tap - @first) else 0 }

// What these layers add up to, for one tap.
spec fn stacked(layers: [Layer], tap: Int) -> Int {
  layers.sum(layer => layer.digit(tap) << layer.shift)
}

spec fn Layer.digit(self, tap: Int) -> Int {
  if @first <= tap < @first + @digits.size { @digits[tap - @first] } else { 0 }
}

// True if any step of this layer fits in a run.
spec fn Layer.fits_in_run(self, bits: FractionBits) -> Bool {
  every digit in @digits { Int(digit).abs() <= max_run_load(bits) / taps_per_step }
}

// The most load that one lane may have in a run. It can be less than `digits.max_load`, since the
// sum also has to hold a fraction that's left over from the run before.
internal fn max_run_load(bits: FractionBits) -> Int { ((1 << 31) - (1 << bits)) >> 15 }

// Splits taps into layers that add up to them, from the highest to the lowest. Only the stretch
// with the large taps is split, so a higher layer is usually short.
fn layers_of(taps: Taps) -> List<Layer> {
  claim every tap, value in taps.values { stacked(result, tap) == value }
  claim every layer in result {
    layer.first + layer.digits.size <= taps.values.size
      and layer.shift < taps.fraction_bits
      and layer.fits_in_run(taps.fraction_bits)
  }

  claim every i in 1..result.size { result[i].shift <= result[i - 1].shift }
  claim result.size >= 1 and result[result.size - 1].shift == 0

  largest = max_run_load(taps.fraction_bits) / taps_per_step
  var rest = taps.values.map(value => Int(value)), first: Size = 0, shift: Shift = 0
  var layers = List<Layer>()
  while rest.find_where(tap => tap.abs() > largest) is some(from) {
    invariant first + rest.size <= taps.values.size and shift < taps.fraction_bits
    invariant every tap, value in taps.values {
      stacked(layers, tap) + (item_at(rest, tap - first) << shift) == value
    }

    invariant every layer in layers {
      layer.first + layer.digits.size <= taps.values.size
        and layer.shift <= shift
        and layer.fits_in_run(taps.fraction_bits)
    }

    invariant every i in 1..layers.size { layers[i - 1].shift <= layers[i].shift }
    invariant if layers.size == 0 { shift == 0 } else { layers[0].shift == 0 }

    to = 1 + (rest.find_last_where(tap => tap.abs() > largest) else from)

    // A layer keeps one fraction bit for rounding. Taps that are still too large then, which takes
    // a gain in the thousands, are shared among several layers.
    width = min(digit_bits, taps.fraction_bits - 1 - shift)
    higher = rest[from..to].map(tap => {
      if width == 0 { tap - tap.clamp(-largest, largest) } else { higher_digits(tap, width) }
    })

    spec whole = rest
    for i, tap in higher {
      invariant every j in 0..rest.size {
        rest[j] == whole[j] - if from <= j < from + i { higher[j - from] << width } else { 0 }
      }

      rest[from + i] -= tap << width
    }

    layer = Layer { first, digits: rest.map(tap => i16(tap)), shift }
    prove every tap, value in taps.values {
      stacked(layers + [layer], tap) + (item_at(higher, tap - first - from) << (shift + width))
        == value
    } by {
      prove item_at(whole, tap - first)
        == layer.digit(tap) + (item_at(higher, tap - first - from) << width)
      shifts_add(
        item_at(whole, tap - first),
        layer.digit(tap),
        item_at(higher, tap - first - from),
        width,
        shift,
      )
    }

    layers.push(layer)
    (rest, first, shift) = (higher, first + from, shift + width)
  }

  layers.push(Layer { first, digits: rest.map(tap => i16(tap)), shift })
  prove every tap, value in taps.values { stacked(layers, tap) == value }
  layers.reverse()
  layers
}

internal fn pair_load(weights: Pair) -> Int { Int(low(weights)).abs() + Int(high(weights)).abs() }

// A row has `across` outputs that are `spacing` samples apart. Each half of a step has a pair of
// samples for each of an output's lanes, and the second half is `gap` samples further on.
internal data Shape { across: Count, spacing: Count, gap: Count }
  where across == 8 and gap == 8 or across == 4 and gap == 8 or across == 1 and gap == 32

// How many lanes each output has.
internal fn Shape.share(self) -> Count { lanes / @across }

// How far the last output's window is from the first's.
internal fn Shape.spread(self) -> Int { (@across - 1) * @spacing }

// How many samples a step may read after a row's last window, if it starts at that window's end.
internal fn Shape.overrun(self) -> Size { @gap + 2 * @share() - 1 }

// A step's two halves, each with a pair of weights for every lane.
type Halves = [[Pair; lanes]; 2]

// The steps from `first` up to `end`, whose weights have this many fraction bits.
internal type Run {
  pub readonly first: Size,
  pub readonly end: Size,
  pub readonly fraction_bits: FractionBits,
  pub readonly steps: ProofOnly<List<Step>>,
}
  claim @steps.size == @end - @first
  // No lane's load is beyond the limit.
  claim every lane in 0..lanes { lane_load(@steps, lane) <= max_run_load(@fraction_bits) }

// A step weighs the samples from its offset in a row's first window.
internal type Steps {
  pub readonly offsets: List<Size>,
  pub readonly weights: List<Halves>,
  pub readonly runs: List<Run>,
} where offsets.size == weights.size
  claim every run in @runs { holds(@offsets, @weights, run.first, run.steps) }
  claim every i in 1..@runs.size { @runs[i - 1].fraction_bits <= @runs[i].fraction_bits }

internal fn Steps.of(taps: Taps, shape: Shape) -> Steps {
  proved require is_in_range(taps)
  claim result.are_for(taps, shape)

  layers = layers_of(taps)
  spread = shape.spread()
  most =
    layers.sum(layer => (layer.digits.size + spread).round_up(2 * shape.gap) / (4 * shape.share()))
  var offsets = List<Size>(), weights = List<Halves>()
  offsets.reserve_exact(most)
  weights.reserve_exact(most)
  var steps = Steps { offsets, weights, runs: [] }
  for done, layer in layers {
    invariant steps.start_before(taps.values.size + spread)
    invariant if done == 0 {
      steps.runs.size == 0
    } else {
      steps.ends_with(taps.fraction_bits - layers[done - 1].shift)
    }

    invariant every probe: Probe {
      total(steps.runs, taps.fraction_bits, shape, probe)
        == stacked_sum(layers[..done], shape, probe, taps.values.size)
    }

    steps.add_layer(layer, taps.fraction_bits, shape)
    prove every probe: Probe {
      total(steps.runs, taps.fraction_bits, shape, probe)
        == stacked_sum(layers[..done + 1], shape, probe, taps.values.size)
    } by {
      layer_is_complete(layer, shape, probe, taps.values.size)
    }
  }

  prove every probe: Probe {
    total(steps.runs, taps.fraction_bits, shape, probe) == probe.plain_sum(taps, shape)
  } by {
    layers_give_taps(layers, taps, shape, probe, taps.values.size)
  }

  steps
}

fn Steps.add_layer(edit self, layer: Layer, bits: FractionBits, shape: Shape) {
  proved require layer.shift < bits and layer.fits_in_run(bits)
  proved require @runs.size == 0 or @runs[@runs.size - 1].fraction_bits <= bits - layer.shift
  claim @ends_with(bits - layer.shift)
  claim every offset in @offsets {
    (old @offsets).has(offset) or offset < layer.first + layer.digits.size + shape.spread()
  }

  claim every probe: Probe {
    total(@runs, bits, shape, probe)
      == total(old @runs, bits, shape, probe)
        + (layer.sum_to(shape, probe, layer.first + layer.digits.size) << layer.shift)
  }

  fraction_bits = FractionBits(bits - layer.shift)
  width = 2 * shape.share()
  positions = (layer.digits.size + shape.spread()).ceil_div(width)
  var first = @offsets.size, loads = [0; lanes]
  spec earlier = @runs
  spec var open: List<Step> = []
  for position in 0..positions {
    invariant @offsets.size == @weights.size and first + open.size == @offsets.size
    invariant every offset in @offsets {
      (old @offsets).has(offset) or offset < layer.first + layer.digits.size + shape.spread()
    }

    invariant holds(@offsets, @weights, first, open)
    invariant every run in @runs { holds(@offsets, @weights, run.first, run.steps) }
    invariant every i in 1..@runs.size { @runs[i - 1].fraction_bits <= @runs[i].fraction_bits }
    invariant @runs.size == 0 or @runs[@runs.size - 1].fraction_bits <= fraction_bits
    invariant every lane in 0..lanes {
      loads[lane] == lane_load(open, lane) and loads[lane] <= max_run_load(fraction_bits)
    }

    invariant every probe: Probe {
      total(@runs, bits, shape, probe) + (steps_total(open, shape, probe) << layer.shift)
        == total(earlier, bits, shape, probe)
          + (layer.covered(shape, probe, position) << layer.shift)
    }

    // The samples in every second gap belong to second halves.
    if width * position / shape.gap % 2 == 1 {
      prove every probe: Probe {
        layer.covered(shape, probe, position + 1) == layer.covered(shape, probe, position)
      } by {
        second_half_is_covered(layer, shape, probe, position)
      }

      continue
    }

    offset = layer.first + width * position
    halves = layer.halves(shape, offset)
    added = loads_of(halves)
    spec step = Step { offset, halves }
    prove every probe: Probe {
      layer.covered(shape, probe, position + 1)
        == layer.covered(shape, probe, position) + steps_total([step], shape, probe)
    } by {
      step_covers(layer, shape, probe, position, step)
    }

    if added.all(load => load == 0) {
      prove every probe: Probe { steps_total([step], shape, probe) == 0 } by {
        weightless(step, shape, probe)
      }

      continue
    }

    proof one_step_fits(layer, bits, shape, step)
    for lane in 0..lanes { loads[lane] += added[lane] }
    if loads.any(load => load > max_run_load(fraction_bits)) {
      run = Run { first, end: @offsets.size, fraction_bits, steps: proof_only(open) }
      proof run_adds(@runs, run, bits, shape, layer.shift)
      @runs.push(run)
      (first, loads) = (@offsets.size, copy added)
      spec open = []
    }

    proof step_adds(open, step, shape)
    @offsets.push(offset)
    @weights.push(halves)
    spec open = open + [step]
  }

  run = Run { first, end: @offsets.size, fraction_bits, steps: proof_only(open) }
  proof run_adds(@runs, run, bits, shape, layer.shift)
  @runs.push(run)
  prove every probe: Probe {
    layer.covered(shape, probe, positions)
      == layer.sum_to(shape, probe, layer.first + layer.digits.size)
  } by {
    all_is_covered(layer, shape, probe, positions)
  }
}

// The weights that each lane gives to the samples from `offset`.
fn Layer.halves(self, shape: Shape, offset: Size) -> Halves {
  claim @gives(shape, Step { offset, halves: result })

  share = shape.share()
  var halves = [[Pair(0); lanes]; 2]
  for lane in 0..lanes {
    invariant every done in 0..lane { @gives_lane(shape, Step { offset, halves }, done) }

    tap = offset + lane % share * 2 - lane / share * shape.spacing
    halves[0][lane] = pair(@weight(tap), @weight(tap + 1))
    halves[1][lane] = pair(@weight(tap + shape.gap), @weight(tap + shape.gap + 1))
  }

  halves
}

fn loads_of(halves: Halves) -> [Int; lanes] {
  claim every lane in 0..lanes {
    result[lane] == pair_load(halves[0][lane]) + pair_load(halves[1][lane])
  }

  var loads = [0; lanes]
  for lane in 0..lanes {
    loads[lane] = pair_load(halves[0][lane]) + pair_load(halves[1][lane])
  }

  loads
}

// What the claims above are stated in.

internal spec data Step { offset: Int, halves: Halves }

// Any one output of a row whose first window is at `start` in any samples.
internal spec data Probe { samples: [i16], start: Int, output: Int }

// True if the lanes of every output add up to its plain sum, whatever the samples are.
internal spec fn Steps.are_for(self, taps: Taps, shape: Shape) -> Bool {
  opaque

  claim if result {
    @ends_with(taps.fraction_bits) and @start_before(taps.values.size + shape.spread())
  }

  is_in_range(taps)
    and @ends_with(taps.fraction_bits)
    and @start_before(taps.values.size + shape.spread())
    and every probe: Probe {
      total(@runs, taps.fraction_bits, shape, probe) == probe.plain_sum(taps, shape)
    }
}

internal spec fn Steps.start_before(self, end: Int) -> Bool {
  every offset in @offsets { offset < end }
}

internal spec fn Steps.ends_with(self, bits: Int) -> Bool {
  @runs.size >= 1 and @runs[@runs.size - 1].fraction_bits == bits
}

internal spec fn holds(offsets: [Size], weights: [Halves], first: Int, steps: [Step]) -> Bool {
  0 <= first
    and first + steps.size <= offsets.size
    and offsets.size == weights.size
    and every i, step in steps {
      offsets[first + i] == step.offset and weights[first + i] == step.halves
    }
}

internal spec fn lane_load(steps: [Step], lane: Int) -> Int {
  require 0 <= lane < lanes

  steps.sum(step => pair_load(step.halves[0][lane]) + pair_load(step.halves[1][lane]))
}

// What one lane adds up in a step.
internal spec fn Step.lane_sum(self, shape: Shape, samples: [i16], start: Int, lane: Int) -> Int {
  at = start + @offset + lane % shape.share() * 2
  if not (0 <= lane < lanes) { return 0 }
  pair_sum(@halves[0][lane], samples, at) + pair_sum(@halves[1][lane], samples, at + shape.gap)
}

// The output's place in the row. One that's out of range counts as the first.
internal spec fn Probe.place(self, shape: Shape) -> Int {
  if 0 <= @output < shape.across { @output } else { 0 }
}

// How far the output's window is from the row's first.
internal spec fn Probe.lag(self, shape: Shape) -> Int {
  claim 0 <= result <= (shape.across - 1) * shape.spacing

  @place(shape) * shape.spacing
}

internal spec fn Probe.plain_sum(self, taps: Taps, shape: Shape) -> Int {
  sum_from(taps.values, @samples, @start + @lag(shape) + taps.values.size - 1, 0)
}

// What an output's lanes add up in all of these runs, with this many fraction bits.
internal spec fn total(runs: [Run], bits: Int, shape: Shape, probe: Probe) -> Int {
  runs.sum(run => steps_total(run.steps, shape, probe) << max(bits - run.fraction_bits, 0))
}

internal spec fn steps_total(steps: [Step], shape: Shape, probe: Probe) -> Int {
  steps.sum(step => step.total(shape, probe, shape.share()))
}

// What the first `count` of an output's lanes add up in a step.
internal spec fn Step.total(self, shape: Shape, probe: Probe, count: Int) -> Int {
  if count <= 0 { return 0 }
  lane = probe.place(shape) * shape.share() + count - 1
  @total(shape, probe, count - 1) + @lane_sum(shape, probe.samples, probe.start, lane)
}
