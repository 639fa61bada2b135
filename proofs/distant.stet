// Why the running totals give the plain sum.

part of distant

// Tables of columns

// A column of a table whose columns have `size` items. It's empty if there's no such column.
spec fn column_of<T: Exact>(items: [T], size: Int, number: Int) -> [T] {
  opaque

  claim result.size == 0 or result.size == size

  if number < 0 or size <= 0 or (number + 1) * size > items.size { return [] }
  items[number * size..(number + 1) * size]
}

proof fn column_is_chunk<T: Exact>(items: [T], size: Int, number: Int) {
  require size >= 1, number >= 0
  claim identical(
    column_of(items, size, number),
    if (number + 1) * size <= items.size { items[number * size..(number + 1) * size] } else { [] },
  )
}

proof fn only_one_changes<T: Exact>(before: [T], after: [T], size: Int, number: Int) {
  require size >= 1, number >= 0, before.size == after.size, (number + 1) * size <= after.size
  require every i in 0..after.size {
    number * size <= i < (number + 1) * size or identical(after[i], before[i])
  }

  claim identical(column_of(after, size, number), after[number * size..(number + 1) * size])
  claim every other in 0..number {
    identical(column_of(after, size, other), column_of(before, size, other))
  }

  claim every other in number + 1..after.size + 1 {
    identical(column_of(after, size, other), column_of(before, size, other))
  }
}

spec fn tap_in(column: [i32], at: Int) -> Int {
  if 0 <= at < column.size { column[at] } else { 0 }
}

spec fn digit_in(lane: [i16], at: Int) -> Int {
  if 0 <= at < lane.size { lane[at] } else { 0 }
}

spec fn is_within_load(lane: [i16]) -> Bool { lane.sum(digit => Int(digit).abs()) <= max_load }

spec fn is_blank(lane: [i16]) -> Bool {
  every digit in lane { digit == 0 }
}

proof fn lanes_are_added(before: [i16], after: [i16], size: Int, first: Int, end: Int) {
  require size >= 1, 0 <= first <= end, before.size == first * size, after.size == end * size
  require before.is_prefix_of(after), every i in before.size..after.size { after[i] == 0 }
  claim every lane in 0..first {
    column_of(after, size, lane) == column_of(before, size, lane)
  }

  claim every lane in first..end {
    is_blank(column_of(after, size, lane)) and is_within_load(column_of(after, size, lane))
  }
}

// Splitting columns into layers

// A stretch's taps, as `size` for each output that's under way, and its digits, as `size` for each
// lane of its chunks.
spec data Source { size: Int, columns: [i32], digits: [i16], chunks: Int }

spec fn Source.lane(self, number: Int) -> [i16] { column_of(@digits, @size, number) }

// Any sample of a stretch, for the output that's any number of periods ahead.
spec data Place { ahead: Int, at: Int }

spec fn is_split(column: [i32], digits: [i16], higher: [i32], is_heavy: Bool) -> Bool {
  digits.size == column.size and higher.size == column.size and every i in 0..column.size {
    column[i] == digits[i] + (Int(higher[i]) << digit_bits) and (is_heavy or higher[i] == 0)
  }
}

proof fn split_is_light(column: [i32], digits: [i16], is_heavy: Bool) {
  require digits.size == column.size, column.size <= max_stretch
  require every i, digit in digits {
    if is_heavy { -128 <= digit <= 127 } else { digit == column[i] }
  }

  require is_heavy or load_of(column) <= max_load
  claim is_within_load(digits)
}

// The layer's digits for the output that's this many periods ahead.
spec fn Layer.lane(self, digits: [i16], size: Int, ahead: Int) -> [i16] {
  if not (@ahead <= ahead < @ahead + @chunks * chunk_size) { return [] }
  column_of(digits, size, @first_chunk * chunk_size + ahead - @ahead)
}

spec fn stacked(layers: [Layer], digits: [i16], size: Int, place: Place) -> Int {
  layers.sum(layer => digit_in(layer.lane(digits, size, place.ahead), place.at) << layer.shift)
}

// What's still to be put in a layer.
spec fn remainder(rest: [i32], size: Int, from: Int, to: Int, place: Place) -> Int {
  if from <= place.ahead < to { tap_in(column_of(rest, size, place.ahead), place.at) } else { 0 }
}

proof fn stack_is_kept(
  layers: [Layer],
  before: [i16],
  after: [i16],
  size: Int,
  chunks: Int,
  place: Place,
) {
  require every layer in layers { layer.first_chunk + layer.chunks <= chunks }
  require every lane in 0..chunks * chunk_size {
    column_of(after, size, lane) == column_of(before, size, lane)
  }

  claim stacked(layers, after, size, place) == stacked(layers, before, size, place)

  if layers.size > 0 {
    stack_is_kept(layers[..layers.size - 1], before, after, size, chunks, place)
  }
}

proof fn layer_is_stacked(
  layer: Layer,
  digits: [i16],
  before: [i32],
  after: [i32],
  size: Int,
  to: Int,
  heavy_from: Int,
  heavy_to: Int,
  place: Place,
) {
  spec first_lane = layer.first_chunk * chunk_size

  require layer.ahead <= heavy_from <= heavy_to <= to <= layer.ahead + layer.chunks * chunk_size
  require every lane in first_lane + to - layer.ahead..first_lane + layer.chunks * chunk_size {
    is_blank(column_of(digits, size, lane))
  }

  require every ahead in layer.ahead..to {
    is_split(
      column_of(before, size, ahead),
      column_of(digits, size, first_lane + ahead - layer.ahead),
      column_of(after, size, ahead),
      heavy_from <= ahead < heavy_to,
    )
  }

  spec digit = digit_in(layer.lane(digits, size, place.ahead), place.at)
  spec whole = remainder(before, size, layer.ahead, to, place)
  spec higher = remainder(after, size, heavy_from, heavy_to, place)
  claim whole << layer.shift == (digit << layer.shift) + (higher << (layer.shift + digit_bits))
}

// Panels

spec fn pair_in(table: [[Pair; lanes]], rows: Int, lane: Int, number: Int) -> Pair {
  at = number * rows + lane / lanes
  if lane >= 0 and 0 <= at < table.size { table[at][lane % lanes] } else { 0 }
}

// True if a lane of the table has the first `pairs` pairs of these digits.
spec fn has_lane(table: [[Pair; lanes]], rows: Int, lane: Int, digits: [i16], pairs: Int) -> Bool {
  every i in 0..pairs {
    low(pair_in(table, rows, lane, i)) == digit_in(digits, 2 * i)
      and high(pair_in(table, rows, lane, i)) == digit_in(digits, 2 * i + 1)
  }
}

spec fn Panel.has(self, digits: [i16], size: Int) -> Bool {
  2 <= @rows <= 3 and @weights.size == size / 2 * @rows and every lane in 0..@rows * lanes {
    has_lane(
      @weights,
      @rows,
      lane,
      column_of(digits, size, @first_chunk * chunk_size + lane),
      size / 2,
    )
  }
}

// The chunk after the last panel.
spec fn end_of(panels: [Panel]) -> Int {
  if panels.last() is some(last) { last.first_chunk + 2 * last.rows } else { 0 }
}

spec fn are_in_a_row(panels: [Panel]) -> Bool {
  every i, panel in panels {
    panel.first_chunk == if i == 0 { 0 } else { panels[i - 1].first_chunk + 2 * panels[i - 1].rows }
  }
}

// True if the panels have the digits, and the layers of digits add up to the columns.
spec fn Stretch.is_sound(self) -> Bool {
  Source { size, columns, digits, chunks } = @source
  size >= 1
    and size % 2 == 0
    and (every panel in @panels { panel.has(digits, size) })
    and are_in_a_row(@panels)
    and end_of(@panels) >= chunks
    and (every layer in @layers { layer.first_chunk + layer.chunks <= chunks })
    and (every lane in 0..chunks * chunk_size { is_within_load(column_of(digits, size, lane)) })
    and every place: Place {
      stacked(@layers, digits, size, place)
        == tap_in(column_of(columns, size, place.ahead), place.at)
    }
}

// True if there are enough chunks for a stretch's sums, and enough totals for its layers.
spec fn Stretch.fits(self, chunks: Int, totals: Int) -> Bool {
  (every panel in @panels { panel.first_chunk + 2 * panel.rows <= chunks }) and @layers_fit(totals)
}

spec fn Stretch.layers_fit(self, totals: Int) -> Bool {
  every layer in @layers { layer.ahead + (layer.chunks + 1) * chunk_size <= totals }
}

// Stretches

spec data Plan { taps: [i32], spacing: Int, window_size: Int }

// The tap for a sample that's `age` before the end of its period, in an output that's further
// ahead.
spec fn tap_for(taps: [i32], spacing: Int, ahead: Int, age: Int) -> Int {
  if ahead >= 0 and age < spacing { tap_in(taps, ahead * spacing + age) } else { 0 }
}

spec fn Plan.gives(self, column: [i32], ahead: Int, first: Int, size: Int) -> Bool {
  every i in 0..size {
    tap_in(column, i) == tap_for(@taps, @spacing, ahead, @window_size - first - 1 - i)
  }
}

spec fn Stretch.is_laid_out(self, plan: Plan, number: Int) -> Bool {
  @is_sound()
    and @first == number * max_stretch
    and @source.size == min(plan.window_size - @first, max_stretch)
    and every place: Place {
      plan.gives(
        column_of(@source.columns, @source.size, place.ahead),
        place.ahead,
        @first,
        @source.size,
      )
    }
}

spec fn are_laid_out(stretches: [Stretch], plan: Plan) -> Bool {
  opaque

  claim if result { stretches.size * max_stretch >= plan.window_size }

  stretches.size * max_stretch >= plan.window_size
    and every number, stretch in stretches { stretch.is_laid_out(plan, number) }
}

proof fn stretch_is_laid_out(stretches: [Stretch], plan: Plan, number: Int) {
  require are_laid_out(stretches, plan), 0 <= number < stretches.size
  claim stretches[number].is_laid_out(plan, number)
}

// Weighing

// Periods that are `spacing` apart, in the first of which a stretch begins at sample `start`.
spec data Batch { signal: [i16], start: Int, spacing: Int }

// The sum of a lane's first `count` products in one period.
spec fn Batch.sum(self, lane: [i16], period: Int, count: Int) -> Int {
  if count <= 0 { return 0 }
  @sum(lane, period, count - 1)
    + digit_in(lane, count - 1) * sample_at(@signal, @start + period * @spacing + count - 1)
}

spec fn Batch.gives(self, sums: Chunk, source: Source, chunk: Int, periods: Int) -> Bool {
  periods <= max_periods and every period in 0..periods {
    every lane in 0..chunk_size {
      wraps_to(
        @sum(source.lane(chunk * chunk_size + lane), period, source.size),
        sums[period][lane],
      )
    }
  }
}

proof fn pair_is_added(
  panel: Panel,
  source: Source,
  batch: Batch,
  near: [i16],
  row: Int,
  lane: Int,
  period: Int,
  i: Int,
) {
  require panel.has(source.digits, source.size),
    0 <= row < panel.rows,
    0 <= lane < lanes,
    0 <= i < source.size / 2

  spec at = period * batch.spacing + 2 * i

  require sample_at(near, at) == sample_at(batch.signal, batch.start + at)
  require sample_at(near, at + 1) == sample_at(batch.signal, batch.start + at + 1)

  spec digits = source.lane(panel.first_chunk * chunk_size + row * lanes + lane)
  claim batch.sum(digits, period, 2 * (i + 1))
    == batch.sum(digits, period, 2 * i)
      + pair_sum(pair_in(panel.weights, panel.rows, row * lanes + lane, i), near, at)
}

proof fn sum_is_within_load(batch: Batch, lane: [i16], period: Int, count: Int) {
  require count >= 0
  claim batch.sum(lane, period, count).abs()
    <= 32_768 * lane[..min(count, lane.size)].sum(digit => Int(digit).abs())

  if count == 0 { return }
  sum_is_within_load(batch, lane, period, count - 1)
  model.product_is_bounded(
    digit_in(lane, count - 1),
    sample_at(batch.signal, batch.start + period * batch.spacing + count - 1),
  )
}

// Adding to the totals

spec fn sum_in(chunks: [Chunk], period: Int, lane: Int) -> Int {
  claim i32.min_value() <= result <= i32.max_value()

  if not (0 <= lane < chunks.size * chunk_size and 0 <= period < max_periods) { return 0 }
  chunks[lane / chunk_size][period][lane % chunk_size]
}

spec fn are_sums_of(sums: [[Int; chunk_size]], chunks: [Chunk], number: Int) -> Bool {
  every period in 0..sums.size {
    every lane in 0..chunk_size {
      sums[period][lane] == sum_in(chunks, period, number * chunk_size + lane)
    }
  }
}

// What the first few periods bring to one lane, once each has moved up.
spec fn moved_in(chunks: [Chunk], lane: Int, periods: Int) -> Int {
  claim result.abs() <= max(periods, 0) << 31

  if periods <= 0 { return 0 }
  moved_in(chunks, lane, periods - 1) + sum_in(chunks, periods - 1, lane - (periods - 1))
}

proof fn nothing_moves_in(chunks: [Chunk], lane: Int, periods: Int) {
  require lane < 0 or lane >= chunks.size * chunk_size + periods
  claim moved_in(chunks, lane, periods) == 0
}

// What a layer's lanes bring to one output in the first few periods.
spec fn Batch.layer_gain(self, layer: Layer, source: Source, ahead: Int, periods: Int) -> Int {
  if periods <= 0 { return 0 }
  lane = layer.lane(source.digits, source.size, ahead - (periods - 1))
  @layer_gain(layer, source, ahead, periods - 1) + @sum(lane, periods - 1, source.size)
}

spec fn Batch.gain(self, layers: [Layer], source: Source, ahead: Int, periods: Int) -> Int {
  layers.sum(layer => @layer_gain(layer, source, ahead, periods) << layer.shift)
}

// The limit on a lane's load keeps its sum from wrapping.
proof fn layer_is_weighed(
  stretch: Stretch,
  number: Int,
  sums: [Chunk],
  batch: Batch,
  ahead: Int,
  periods: Int,
  count: Int,
) {
  require stretch.is_sound(),
    0 <= number < stretch.layers.size,
    0 <= count <= periods <= max_periods

  spec layer = stretch.layers[number]
  spec source = stretch.source

  require source.chunks <= sums.size
  require every chunk in 0..source.chunks { batch.gives(sums[chunk], source, chunk, periods) }

  spec chunks = sums[layer.first_chunk..][..layer.chunks]
  claim moved_in(chunks, ahead - layer.ahead, count)
    == batch.layer_gain(layer, source, ahead, count)

  if count == 0 { return }
  layer_is_weighed(stretch, number, sums, batch, ahead, periods, count - 1)
  (period, lane) = (count - 1, ahead - layer.ahead - (count - 1))
  digits = layer.lane(source.digits, source.size, ahead - period)
  sum_is_within_load(batch, digits, period, source.size)
  if 0 <= lane < layer.chunks * chunk_size {
    chunk = layer.first_chunk + lane / chunk_size
    prove batch.gives(sums[chunk], source, chunk, periods)
  }
}

// From stretches to outputs

// The sum for the output that's `ahead` of the next, up to a position in the window of one period.
spec fn Plan.reach(self, next: Cursor, ahead: Int, period: Int, position: Int) -> Int {
  age = min(max(@window_size - position, 0), @spacing)
  if ahead < period or @spacing < 1 { return 0 }
  sum_from(@taps, next.signal, next.now + ahead * @spacing, (ahead - period) * @spacing + age)
}

spec fn Plan.progress(self, next: Cursor, ahead: Int, periods: Int, position: Int) -> Int {
  if periods <= 0 { return 0 }
  @progress(next, ahead, periods - 1, position) + @reach(next, ahead, periods - 1, position)
}

// The sum for that output, up to the end of these periods.
spec fn Plan.settled(self, next: Cursor, ahead: Int, periods: Int) -> Int {
  sum_from(
    @taps,
    next.signal,
    next.now + ahead * @spacing,
    max(ahead + 1 - periods, 0) * max(@spacing, 0),
  )
}

// The layers' first `count` products in one period, for the output that's this far ahead of it.
spec fn Batch.stack(
  self,
  layers: [Layer],
  source: Source,
  ahead: Int,
  period: Int,
  count: Int,
) -> Int {
  layers.sum(
    layer => @sum(layer.lane(source.digits, source.size, ahead), period, count) << layer.shift
  )
}

proof fn stack_grows(batch: Batch, layers: [Layer], source: Source, place: Place, period: Int) {
  require place.at >= 0
  claim batch.stack(layers, source, place.ahead, period, 0) == 0
  claim batch.stack(layers, source, place.ahead, period, place.at + 1)
    == batch.stack(layers, source, place.ahead, period, place.at)
      + stacked(layers, source.digits, source.size, place) * sample_at(
        batch.signal,
        batch.start + period * batch.spacing + place.at,
      )

  if layers.size > 0 {
    stack_grows(batch, layers[..layers.size - 1], source, place, period)
  }
}

proof fn gain_grows(batch: Batch, layers: [Layer], source: Source, ahead: Int, period: Int) {
  require period >= 0
  claim batch.gain(layers, source, ahead, 0) == 0
  claim batch.gain(layers, source, ahead, period + 1)
    == batch.gain(layers, source, ahead, period)
      + batch.stack(layers, source, ahead - period, period, source.size)

  if layers.size > 0 {
    gain_grows(batch, layers[..layers.size - 1], source, ahead, period)
  }
}

spec fn Plan.batch(self, next: Cursor, first: Int) -> Batch {
  Batch { signal: next.signal, start: next.now + 1 - @window_size + first, spacing: @spacing }
}

proof fn stack_is_reach(
  stretch: Stretch,
  plan: Plan,
  number: Int,
  next: Cursor,
  ahead: Int,
  period: Int,
  count: Int,
) {
  require stretch.is_laid_out(plan, number), plan.spacing >= 1, 0 <= count <= stretch.source.size

  spec batch = plan.batch(next, stretch.first)
  claim batch.stack(stretch.layers, stretch.source, ahead - period, period, count)
    == plan.reach(next, ahead, period, stretch.first + count)
      - plan.reach(next, ahead, period, stretch.first)

  place = Place { ahead: ahead - period, at: max(count - 1, 0) }
  stack_grows(batch, stretch.layers, stretch.source, place, period)
  if count == 0 { return }
  stack_is_reach(stretch, plan, number, next, ahead, period, count - 1)
  prove stacked(stretch.layers, stretch.source.digits, stretch.source.size, place)
    == tap_for(plan.taps, plan.spacing, ahead - period, plan.window_size - stretch.first - count)
}

proof fn stretch_makes_progress(
  stretch: Stretch,
  plan: Plan,
  number: Int,
  next: Cursor,
  ahead: Int,
  periods: Int,
) {
  require stretch.is_laid_out(plan, number), plan.spacing >= 1, periods >= 0

  spec batch = plan.batch(next, stretch.first)
  claim batch.gain(stretch.layers, stretch.source, ahead, periods)
    == plan.progress(next, ahead, periods, (number + 1) * max_stretch)
      - plan.progress(next, ahead, periods, number * max_stretch)

  gain_grows(batch, stretch.layers, stretch.source, ahead, max(periods - 1, 0))
  if periods == 0 { return }
  stretch_makes_progress(stretch, plan, number, next, ahead, periods - 1)
  stack_is_reach(stretch, plan, number, next, ahead, periods - 1, stretch.source.size)
}

proof fn whole_window_settles(plan: Plan, next: Cursor, ahead: Int, periods: Int, end: Int) {
  require plan.spacing >= 1,
    periods >= 0,
    end >= plan.window_size,
    plan.window_size >= min(plan.spacing, plan.taps.size)
  claim plan.progress(next, ahead, periods, end) - plan.progress(next, ahead, periods, 0)
    == plan.settled(next, ahead, periods) - plan.settled(next, ahead, 0)

  if periods == 0 { return }
  whole_window_settles(plan, next, ahead, periods - 1, end)
}

spec fn Distant.plan(self) -> Plan {
  Plan { taps: @taps.values, spacing: @spacing, window_size: @window_size }
}

proof fn periods_are_added(before: Distant, next: Cursor, ahead: Int, periods: Int, total: Int) {
  spec plan = before.plan()
  spec end = before.stretches.size * max_stretch

  require before.is_at(next.signal, next.now), 0 <= ahead < before.totals.size, periods >= 0
  require wraps_to_int(
    before.totals[ahead]
      + plan.progress(next, ahead, periods, end)
      - plan.progress(next, ahead, periods, 0),
    total,
  )

  claim wraps_to_int(plan.settled(next, ahead, periods), total)

  whole_window_settles(plan, next, ahead, periods, end)
}

proof fn total_is_exact(taps: Taps, signal: [i16], now: Int, total: Int) {
  require is_in_range(taps), Int.min_value() <= total <= Int.max_value()
  require wraps_to_int(sum_from(taps.values, signal, now, 0), total)
  claim total == sum_from(taps.values, signal, now, 0) and total.abs() <= 1 << 61

  model.sum_is_bounded(taps.values, signal, now, 0)
}

proof fn totals_move_on(after: Distant, summed: [Int], next: Cursor, periods: Int) {
  require 1 <= periods <= max_periods, summed.size == after.totals.size
  require every ahead, total in summed {
    wraps_to_int(after.plan().settled(next, ahead, periods), total)
  }

  require every ahead, total in after.totals {
    total == summed[if ahead + periods < summed.size { ahead + periods } else { ahead }]
  }

  spec now = next.now + periods * after.spacing
  claim after.is_at(next.signal, now)
}

proof fn starts_in_silence(distant: Distant) {
  require every total in distant.totals { total == 0 }
  claim distant.is_at([], 0)

  unfold distant.is_at([], 0)
  prove every ahead in 0..distant.totals.size {
    sum_from(distant.taps.values, [], ahead * distant.spacing, (ahead + 1) * distant.spacing) == 0
  }
}

// The totals depend only on the samples up to the last output.
internal proof fn Distant.stays_at(self, signal: [i16], longer: [i16], now: Int) {
  require @is_at(signal, now), signal.is_prefix_of(longer), now - @spacing < signal.size
  claim @is_at(longer, now)
}
