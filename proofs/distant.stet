// Why the running totals give the plain sum.

part of distant

// Weighing

// Periods that are `spacing` apart, in the first of which a stretch begins at sample `start`.
spec data Batch { signal: [i16], start: Int, spacing: Int }

// The sum of a lane's first `count` products in one period.
spec fn Batch.sum(self, lane: [i16], period: Int, count: Int) -> Int {
  if count <= 0 { return 0 }
  @sum(lane, period, count - 1)
    + digit_in(lane, count - 1) * sample_at(@signal, @start + period * @spacing + count - 1)
}

spec fn Batch.gives(self, sums: Chunk, source: Source, chunk: Int, periods: Int) -> Bool {
  periods <= max_periods and every period in 0..periods {
    every lane in 0..chunk_size {
      wraps_to(
        @sum(source.lane(chunk * chunk_size + lane), period, source.size),
        sums[period][lane],
      )
    }
  }
}

proof fn pair_is_added(
  panel: Panel,
  source: Source,
  batch: Batch,
  near: [i16],
  row: Int,
  lane: Int,
  period: Int,
  i: Int,
) {
  require panel.has(source.digits, source.size),
    0 <= row < panel.rows,
    0 <= lane < lanes,
    0 <= i < source.size / 2

  spec at = period * batch.spacing + 2 * i

  require sample_at(near, at) == sample_at(batch.signal, batch.start + at)
  require sample_at(near, at + 1) == sample_at(batch.signal, batch.start + at + 1)

  spec digits = source.lane(panel.first_chunk * chunk_size + row * lanes + lane)
  claim batch.sum(digits, period, 2 * (i + 1))
    == batch.sum(digits, period, 2 * i)
      + pair_sum(pair_in(panel.weights, panel.rows, row * lanes + lane, i), near, at)
}

proof fn sum_is_within_load(batch: Batch, lane: [i16], period: Int, count: Int) {
  require count >= 0
  claim batch.sum(lane, period, count).abs()
    <= 32_768 * lane[..min(count, lane.size)].sum(digit => Int(digit).abs())

  if count == 0 { return }
  sum_is_within_load(batch, lane, period, count - 1)
  model.product_is_bounded(
    digit_in(lane, count - 1),
    sample_at(batch.signal, batch.start + period * batch.spacing + count - 1),
  )
}

// Adding to the totals

spec fn sum_in(chunks: [Chunk], period: Int, lane: Int) -> Int {
  claim i32.min_value() <= result <= i32.max_value()

  if not (0 <= lane < chunks.size * chunk_size and 0 <= period < max_periods) { return 0 }
  chunks[lane / chunk_size][period][lane % chunk_size]
}

spec fn are_sums_of(sums: [[Int; chunk_size]], chunks: [Chunk], number: Int) -> Bool {
  every period in 0..sums.size {
    every lane in 0..chunk_size {
      sums[period][lane] == sum_in(chunks, period, number * chunk_size + lane)
    }
  }
}

// What the first few periods bring to one lane, once each has moved up.
spec fn moved_in(chunks: [Chunk], lane: Int, periods: Int) -> Int {
  claim result.abs() <= max(periods, 0) << 31

  if periods <= 0 { return 0 }
  moved_in(chunks, lane, periods - 1) + sum_in(chunks, periods - 1, lane - (periods - 1))
}

proof fn nothing_moves_in(chunks: [Chunk], lane: Int, periods: Int) {
  require lane < 0 or lane >= chunks.size * chunk_size + periods
  claim moved_in(chunks, lane, periods) == 0
}

// What a layer's lanes bring to one output in the first few periods.
spec fn Batch.layer_gain(self, layer: Layer, source: Source, ahead: Int, periods: Int) -> Int {
  if periods <= 0 { return 0 }
  lane = layer.lane(source.digits, source.size, ahead - (periods - 1))
  @layer_gain(layer, source, ahead, periods - 1) + @sum(lane, periods - 1, source.size)
}

spec fn Batch.gain(self, layers: [Layer], source: Source, ahead: Int, periods: Int) -> Int {
  layers.sum(layer => @layer_gain(layer, source, ahead, periods) << layer.shift)
}

// The limit on a lane's load keeps its sum from wrapping.
proof fn layer_is_weighed(
  stretch: Stretch,
  number: Int,
  sums: [Chunk],
  batch: Batch,
  ahead: Int,
  periods: Int,
  count: Int,
) {
  require stretch.is_sound(),
    0 <= number < stretch.layers.size,
    0 <= count <= periods <= max_periods

  spec layer = stretch.layers[number]
  spec source = stretch.source

  require source.chunks <= sums.size
  require every chunk in 0..source.chunks { batch.gives(sums[chunk], source, chunk, periods) }

  spec chunks = sums[layer.first_chunk..][..layer.chunks]
  claim moved_in(chunks, ahead - layer.ahead, count)
    == batch.layer_gain(layer, source, ahead, count)

  if count == 0 { return }
  layer_is_weighed(stretch, number, sums, batch, ahead, periods, count - 1)
  (period, lane) = (count - 1, ahead - layer.ahead - (count - 1))
  digits = layer.lane(source.digits, source.size, ahead - period)
  sum_is_within_load(batch, digits, period, source.size)
  if 0 <= lane < layer.chunks * chunk_size {
    chunk = layer.first_chunk + lane / chunk_size
    prove batch.gives(sums[chunk], source, chunk, periods)
  }
}

// From stretches to outputs

// The sum for the output that's `ahead` of the next, up to a position in the window of one period.
spec fn Plan.reach(self, next: Cursor, ahead: Int, period: Int, position: Int) -> Int {
  age = min(max(@window_size - position, 0), @spacing)
  if ahead < period or @spacing < 1 { return 0 }
  sum_from(@taps, next.signal, next.now + ahead * @spacing, (ahead - period) * @spacing + age)
}

spec fn Plan.progress(self, next: Cursor, ahead: Int, periods: Int, position: Int) -> Int {
  if periods <= 0 { return 0 }
  @progress(next, ahead, periods - 1, position) + @reach(next, ahead, periods - 1, position)
}

// The sum for that output, up to the end of these periods.
spec fn Plan.settled(self, next: Cursor, ahead: Int, periods: Int) -> Int {
  sum_from(
    @taps,
    next.signal,
    next.now + ahead * @spacing,
    max(ahead + 1 - periods, 0) * max(@spacing, 0),
  )
}

// The layers' first `count` products in one period, for the output that's this far ahead of it.
spec fn Batch.stack(
  self,
  layers: [Layer],
  source: Source,
  ahead: Int,
  period: Int,
  count: Int,
) -> Int {
  layers.sum(
    layer => @sum(layer.lane(source.digits, source.size, ahead), period, count) << layer.shift
  )
}

proof fn stack_grows(batch: Batch, layers: [Layer], source: Source, place: Place, period: Int) {
  require place.at >= 0
  claim batch.stack(layers, source, place.ahead, period, 0) == 0
  claim batch.stack(layers, source, place.ahead, period, place.at + 1)
    == batch.stack(layers, source, place.ahead, period, place.at)
      + stacked(layers, source.digits, source.size, place) * sample_at(
        batch.signal,
        batch.start + period * batch.spacing + place.at,
      )

  if layers.size > 0 {
    stack_grows(batch, layers[..layers.size - 1], source, place, period)
  }
}

proof fn gain_grows(batch: Batch, layers: [Layer], source: Source, ahead: Int, period: Int) {
  require period >= 0
  claim batch.gain(layers, source, ahead, 0) == 0
  claim batch.gain(layers, source, ahead, period + 1)
    == batch.gain(layers, source, ahead, period)
      + batch.stack(layers, source, ahead - period, period, source.size)

  if layers.size > 0 {
    gain_grows(batch, layers[..layers.size - 1], source, ahead, period)
  }
}

spec fn Plan.batch(self, next: Cursor, first: Int) -> Batch {
  Batch { signal: next.signal, start: next.now + 1 - @window_size + first, spacing: @spacing }
}

proof fn stack_is_reach(
  stretch: Stretch,
  plan: Plan,
  number: Int,
  next: Cursor,
  ahead: Int,
  period: Int,
  count: Int,
) {
  require stretch.is_laid_out(plan, number), plan.spacing >= 1, 0 <= count <= stretch.source.size

  spec batch = plan.batch(next, stretch.first)
  claim batch.stack(stretch.layers, stretch.source, ahead - period, period, count)
    == plan.reach(next, ahead, period, stretch.first + count)
      - plan.reach(next, ahead, period, stretch.first)

  place = Place { ahead: ahead - period, at: max(count - 1, 0) }
  stack_grows(batch, stretch.layers, stretch.source, place, period)
  if count == 0 { return }
  stack_is_reach(stretch, plan, number, next, ahead, period, count - 1)
  prove stacked(stretch.layers, stretch.source.digits, stretch.source.size, place)
    == tap_for(plan.taps, plan.spacing, ahead - period, plan.window_size - stretch.first - count)
}

proof fn stretch_makes_progress(
  stretch: Stretch,
  plan: Plan,
  number: Int,
  next: Cursor,
  ahead: Int,
  periods: Int,
) {
  require stretch.is_laid_out(plan, number), plan.spacing >= 1, periods >= 0

  spec batch = plan.batch(next, stretch.first)
  claim batch.gain(stretch.layers, stretch.source, ahead, periods)
    == plan.progress(next, ahead, periods, (number + 1) * max_stretch)
      - plan.progress(next, ahead, periods, number * max_stretch)

  gain_grows(batch, stretch.layers, stretch.source, ahead, max(periods - 1, 0))
  if periods == 0 { return }
  stretch_makes_progress(stretch, plan, number, next, ahead, periods - 1)
  stack_is_reach(stretch, plan, number, next, ahead, periods - 1, stretch.source.size)
}

proof fn whole_window_settles(plan: Plan, next: Cursor, ahead: Int, periods: Int, end: Int) {
  require plan.spacing >= 1,
    periods >= 0,
    end >= plan.window_size,
    plan.window_size >= min(plan.spacing, plan.taps.size)
  claim plan.progress(next, ahead, periods, end) - plan.progress(next, ahead, periods, 0)
    == plan.settled(next, ahead, periods) - plan.settled(next, ahead, 0)

  if periods == 0 { return }
  whole_window_settles(plan, next, ahead, periods - 1, end)
}

spec fn Distant.plan(self) -> Plan {
  Plan { taps: @taps.values, spacing: @spacing, window_size: @window_size }
}

proof fn periods_are_added(before: Distant, next: Cursor, ahead: Int, periods: Int, total: Int) {
  spec plan = before.plan()
  spec end = before.stretches.size * max_stretch

  require before.is_at(next.signal, next.now), 0 <= ahead < before.totals.size, periods >= 0
  require wraps_to_int(
    before.totals[ahead]
      + plan.progress(next, ahead, periods, end)
      - plan.progress(next, ahead, periods, 0),
    total,
  )

  claim wraps_to_int(plan.settled(next, ahead, periods), total)

  whole_window_settles(plan, next, ahead, periods, end)
}

proof fn total_is_exact(taps: Taps, signal: [i16], now: Int, total: Int) {
  require is_in_range(taps), Int.min_value() <= total <= Int.max_value()
  require wraps_to_int(sum_from(taps.values, signal, now, 0), total)
  claim total == sum_from(taps.values, signal, now, 0) and total.abs() <= 1 << 61

  model.sum_is_bounded(taps.values, signal, now, 0)
}

proof fn totals_move_on(after: Distant, summed: [Int], next: Cursor, periods: Int) {
  require 1 <= periods <= max_periods, summed.size == after.totals.size
  require every ahead, total in summed {
    wraps_to_int(after.plan().settled(next, ahead, periods), total)
  }

  require every ahead, total in after.totals {
    total == summed[if ahead + periods < summed.size { ahead + periods } else { ahead }]
  }

  spec now = next.now + periods * after.spacing
  claim after.is_at(next.signal, now)
}

proof fn starts_in_silence(distant: Distant) {
  require every total in distant.totals { total == 0 }
  claim distant.is_at([], 0)

  unfold distant.is_at([], 0)
  prove every ahead in 0..distant.totals.size {
    sum_from(distant.taps.values, [], ahead * distant.spacing, (ahead + 1) * distant.spacing) == 0
  }
}

// The totals depend only on the samples up to the last output.
internal proof fn Distant.stays_at(self, signal: [i16], longer: [i16], now: Int) {
  require @is_at(signal, now), signal.is_prefix_of(longer), now - @spacing < signal.size
  claim @is_at(longer, now)
}
