// Why the steps give the plain sum.

part of row_layout

spec fn Layer.gives_lane(self, shape: Shape, step: Step, lane: Int) -> Bool {
  require 0 <= lane < lanes

  tap = step.offset + lane % shape.share() * 2 - lane / shape.share() * shape.spacing
  (near, far) = (step.halves[0][lane], step.halves[1][lane])
  low(near) == @digit(tap)
    and high(near) == @digit(tap + 1)
    and low(far) == @digit(tap + shape.gap)
    and high(far) == @digit(tap + shape.gap + 1)
}

// True if the step has this layer's digits, for the samples that it meets.
spec fn Layer.gives(self, shape: Shape, step: Step) -> Bool {
  every lane in 0..lanes { @gives_lane(shape, step, lane) }
}

// The layer's part of an output, from the taps before number `end`.
spec fn Layer.sum_to(self, shape: Shape, probe: Probe, end: Int) -> Int {
  if end <= 0 { return 0 }
  @sum_to(shape, probe, end - 1)
    + @digit(end - 1) * sample_at(probe.samples, probe.start + probe.lag(shape) + end - 1)
}

spec fn stacked_sum(layers: [Layer], shape: Shape, probe: Probe, end: Int) -> Int {
  layers.sum(layer => layer.sum_to(shape, probe, end) << layer.shift)
}

// The layer's part of an output, from the samples that the steps before `position` meet.
spec fn Layer.covered(self, shape: Shape, probe: Probe, position: Int) -> Int {
  opaque
  (origin, gap) = (@first - probe.lag(shape), shape.gap)
  reached = 2 * shape.share() * position
  block = reached / (2 * gap) * (2 * gap)
  if position <= 0 { return 0 }
  if reached - block >= gap { return @sum_to(shape, probe, origin + block + 2 * gap) }
  @sum_to(shape, probe, origin + reached)
    + @sum_to(shape, probe, origin + reached + gap)
    - @sum_to(shape, probe, origin + block + gap)
}

proof fn nothing_before(layer: Layer, shape: Shape, probe: Probe, end: Int) {
  require end <= layer.first
  claim layer.sum_to(shape, probe, end) == 0
}

proof fn layer_is_complete(layer: Layer, shape: Shape, probe: Probe, end: Int) {
  require end >= layer.first + layer.digits.size
  claim layer.sum_to(shape, probe, end)
    == layer.sum_to(shape, probe, layer.first + layer.digits.size)
}

proof fn second_half_is_covered(layer: Layer, shape: Shape, probe: Probe, position: Int) {
  require position >= 0, 2 * shape.share() * position / shape.gap % 2 == 1
  claim layer.covered(shape, probe, position + 1) == layer.covered(shape, probe, position)
}

proof fn all_is_covered(layer: Layer, shape: Shape, probe: Probe, position: Int) {
  require position >= 0
  require 2 * shape.share() * position >= layer.digits.size + (shape.across - 1) * shape.spacing
  claim layer.covered(shape, probe, position)
      == layer.sum_to(shape, probe, layer.first + layer.digits.size) by {
    unfold layer.covered(shape, probe, position)
  }

  last = layer.first + layer.digits.size
  nothing_before(layer, shape, probe, layer.first)
}

// Each lane of an output takes the next two taps, in both halves.
proof fn lanes_cover(layer: Layer, shape: Shape, probe: Probe, step: Step, count: Int) {
  require layer.gives(shape, step), 0 <= count <= shape.share()

  spec from = step.offset - probe.lag(shape)
  claim step.total(shape, probe, count)
    == layer.sum_to(shape, probe, from + 2 * count)
      - layer.sum_to(shape, probe, from)
      + layer.sum_to(shape, probe, from + shape.gap + 2 * count)
      - layer.sum_to(shape, probe, from + shape.gap)

  if count == 0 { return }
  lanes_cover(layer, shape, probe, step, count - 1)
  lane = probe.place(shape) * shape.share() + count - 1
  prove layer.gives_lane(shape, step, lane)
}

proof fn step_covers(layer: Layer, shape: Shape, probe: Probe, position: Int, step: Step) {
  require position >= 0, 2 * shape.share() * position / shape.gap % 2 != 1
  require layer.gives(shape, step), step.offset == layer.first + 2 * shape.share() * position
  claim layer.covered(shape, probe, position + 1)
    == layer.covered(shape, probe, position) + steps_total([step], shape, probe)

  lanes_cover(layer, shape, probe, step, shape.share())
  nothing_before(layer, shape, probe, layer.first - probe.lag(shape))
}

proof fn weightless(step: Step, shape: Shape, probe: Probe) {
  require every lane in 0..lanes {
    pair_load(step.halves[0][lane]) + pair_load(step.halves[1][lane]) == 0
  }

  claim steps_total([step], shape, probe) == 0

  prove every count in 0..=shape.share() { step.total(shape, probe, count) == 0 }
}

proof fn one_step_fits(layer: Layer, bits: FractionBits, shape: Shape, step: Step) {
  require layer.shift < bits, layer.fits_in_run(bits), layer.gives(shape, step)
  claim every lane in 0..lanes {
    pair_load(step.halves[0][lane]) + pair_load(step.halves[1][lane])
      <= max_run_load(FractionBits(bits - layer.shift))
  }
}

proof fn run_adds(runs: [Run], run: Run, bits: Int, shape: Shape, shift: Int) {
  require shift >= 0, run.fraction_bits == bits - shift
  claim every probe: Probe {
    total(runs + [run], bits, shape, probe)
      == total(runs, bits, shape, probe) + (steps_total(run.steps, shape, probe) << shift)
  }
}

proof fn step_adds(steps: [Step], step: Step, shape: Shape) {
  claim every probe: Probe {
    steps_total(steps + [step], shape, probe)
      == steps_total(steps, shape, probe) + steps_total([step], shape, probe)
  }
}

proof fn stack_grows(layers: [Layer], shape: Shape, probe: Probe, tap: Int) {
  require tap >= 0
  claim stacked_sum(layers, shape, probe, tap + 1)
    == stacked_sum(layers, shape, probe, tap)
      + stacked(layers, tap) * sample_at(probe.samples, probe.start + probe.lag(shape) + tap)

  if layers.size > 0 { stack_grows(layers[..layers.size - 1], shape, probe, tap) }
}

// A window's oldest sample meets the last tap, which is the same as the first.
proof fn layers_give_taps(layers: [Layer], taps: Taps, shape: Shape, probe: Probe, count: Int) {
  spec size = taps.values.size

  require 0 <= count <= size, every tap, value in taps.values { stacked(layers, tap) == value }

  claim stacked_sum(layers, shape, probe, count)
    == sum_from(taps.values, probe.samples, probe.start + probe.lag(shape) + size - 1, size - count)

  if count == 0 { return }
  layers_give_taps(layers, taps, shape, probe, count - 1)
  stack_grows(layers, shape, probe, count - 1)
}

spec fn item_at(items: [Int], at: Int) -> Int {
  if 0 <= at < items.size { items[at] } else { 0 }
}

proof fn shifts_add(whole: Int, low_part: Int, high_part: Int, width: Int, shift: Int) {
  require width >= 0, shift >= 0, whole == low_part + (high_part << width)
  claim whole << shift == (low_part << shift) + (high_part << (shift + width))
}

internal proof fn pair_sum_is_bounded(weights: Pair, samples: [i16], at: Int) {
  claim pair_sum(weights, samples, at).abs() <= 32_768 * pair_load(weights)
}
