// Why the panels' digits add up to the taps.

part of distant

// Tables of columns

// A column of a table whose columns have `size` items. It's empty if there's no such column.
spec fn column_of<T: Exact>(items: [T], size: Int, number: Int) -> [T] {
  opaque

  claim result.size == 0 or result.size == size

  if number < 0 or size <= 0 or (number + 1) * size > items.size { return [] }
  items[number * size..(number + 1) * size]
}

proof fn column_is_chunk<T: Exact>(items: [T], size: Int, number: Int) {
  require size >= 1, number >= 0
  claim identical(
    column_of(items, size, number),
    if (number + 1) * size <= items.size { items[number * size..(number + 1) * size] } else { [] },
  )
}

proof fn only_one_changes<T: Exact>(before: [T], after: [T], size: Int, number: Int) {
  require size >= 1, number >= 0, before.size == after.size, (number + 1) * size <= after.size
  require every i in 0..after.size {
    number * size <= i < (number + 1) * size or identical(after[i], before[i])
  }

  claim identical(column_of(after, size, number), after[number * size..(number + 1) * size])
  claim every other in 0..number {
    identical(column_of(after, size, other), column_of(before, size, other))
  }

  claim every other in number + 1..after.size + 1 {
    identical(column_of(after, size, other), column_of(before, size, other))
  }
}

spec fn tap_in(column: [i32], at: Int) -> Int {
  if 0 <= at < column.size { column[at] } else { 0 }
}

spec fn digit_in(lane: [i16], at: Int) -> Int {
  if 0 <= at < lane.size { lane[at] } else { 0 }
}

spec fn is_within_load(lane: [i16]) -> Bool { lane.sum(digit => Int(digit).abs()) <= max_load }

spec fn is_blank(lane: [i16]) -> Bool {
  every digit in lane { digit == 0 }
}

proof fn lanes_are_added(before: [i16], after: [i16], size: Int, first: Int, end: Int) {
  require size >= 1, 0 <= first <= end, before.size == first * size, after.size == end * size
  require before.is_prefix_of(after), every i in before.size..after.size { after[i] == 0 }
  claim every lane in 0..first {
    column_of(after, size, lane) == column_of(before, size, lane)
  }

  claim every lane in first..end {
    is_blank(column_of(after, size, lane)) and is_within_load(column_of(after, size, lane))
  }
}

// Splitting columns into layers

// A stretch's taps, as `size` for each output that's under way, and its digits, as `size` for each
// lane of its chunks.
spec data Source { size: Int, columns: [i32], digits: [i16], chunks: Int }

spec fn Source.lane(self, number: Int) -> [i16] { column_of(@digits, @size, number) }

// Any sample of a stretch, for the output that's any number of periods ahead.
spec data Place { ahead: Int, at: Int }

spec fn is_split(column: [i32], digits: [i16], higher: [i32], is_heavy: Bool) -> Bool {
  digits.size == column.size and higher.size == column.size and every i in 0..column.size {
    column[i] == digits[i] + (Int(higher[i]) << digit_bits) and (is_heavy or higher[i] == 0)
  }
}

proof fn split_is_light(column: [i32], digits: [i16], is_heavy: Bool) {
  require digits.size == column.size, column.size <= max_stretch
  require every i, digit in digits {
    if is_heavy { -128 <= digit <= 127 } else { digit == column[i] }
  }

  require is_heavy or load_of(column) <= max_load
  claim is_within_load(digits)
}

// The layer's digits for the output that's this many periods ahead.
spec fn Layer.lane(self, digits: [i16], size: Int, ahead: Int) -> [i16] {
  if not (@ahead <= ahead < @ahead + @chunks * chunk_size) { return [] }
  column_of(digits, size, @first_chunk * chunk_size + ahead - @ahead)
}

spec fn stacked(layers: [Layer], digits: [i16], size: Int, place: Place) -> Int {
  layers.sum(layer => digit_in(layer.lane(digits, size, place.ahead), place.at) << layer.shift)
}

// What's still to be put in a layer.
spec fn remainder(rest: [i32], size: Int, from: Int, to: Int, place: Place) -> Int {
  if from <= place.ahead < to { tap_in(column_of(rest, size, place.ahead), place.at) } else { 0 }
}

proof fn stack_is_kept(
  layers: [Layer],
  before: [i16],
  after: [i16],
  size: Int,
  chunks: Int,
  place: Place,
) {
  require every layer in layers { layer.first_chunk + layer.chunks <= chunks }
  require every lane in 0..chunks * chunk_size {
    column_of(after, size, lane) == column_of(before, size, lane)
  }

  claim stacked(layers, after, size, place) == stacked(layers, before, size, place)

  if layers.size > 0 {
    stack_is_kept(layers[..layers.size - 1], before, after, size, chunks, place)
  }
}

proof fn layer_is_stacked(
  layer: Layer,
  digits: [i16],
  before: [i32],
  after: [i32],
  size: Int,
  to: Int,
  heavy_from: Int,
  heavy_to: Int,
  place: Place,
) {
  spec first_lane = layer.first_chunk * chunk_size

  require layer.ahead <= heavy_from <= heavy_to <= to <= layer.ahead + layer.chunks * chunk_size
  require every lane in first_lane + to - layer.ahead..first_lane + layer.chunks * chunk_size {
    is_blank(column_of(digits, size, lane))
  }

  require every ahead in layer.ahead..to {
    is_split(
      column_of(before, size, ahead),
      column_of(digits, size, first_lane + ahead - layer.ahead),
      column_of(after, size, ahead),
      heavy_from <= ahead < heavy_to,
    )
  }

  spec digit = digit_in(layer.lane(digits, size, place.ahead), place.at)
  spec whole = remainder(before, size, layer.ahead, to, place)
  spec higher = remainder(after, size, heavy_from, heavy_to, place)
  claim whole << layer.shift == (digit << layer.shift) + (higher << (layer.shift + digit_bits))
}

// Panels

spec fn pair_in(table: [[Pair; lanes]], rows: Int, lane: Int, number: Int) -> Pair {
  at = number * rows + lane / lanes
  if lane >= 0 and 0 <= at < table.size { table[at][lane % lanes] } else { 0 }
}

// True if a lane of the table has the first `pairs` pairs of these digits.
spec fn has_lane(table: [[Pair; lanes]], rows: Int, lane: Int, digits: [i16], pairs: Int) -> Bool {
  every i in 0..pairs {
    low(pair_in(table, rows, lane, i)) == digit_in(digits, 2 * i)
      and high(pair_in(table, rows, lane, i)) == digit_in(digits, 2 * i + 1)
  }
}

spec fn Panel.has(self, digits: [i16], size: Int) -> Bool {
  2 <= @rows <= 3 and @weights.size == size / 2 * @rows and every lane in 0..@rows * lanes {
    has_lane(
      @weights,
      @rows,
      lane,
      column_of(digits, size, @first_chunk * chunk_size + lane),
      size / 2,
    )
  }
}

// The chunk after the last panel.
spec fn end_of(panels: [Panel]) -> Int {
  if panels.last() is some(last) { last.first_chunk + 2 * last.rows } else { 0 }
}

spec fn are_in_a_row(panels: [Panel]) -> Bool {
  every i, panel in panels {
    panel.first_chunk == if i == 0 { 0 } else { panels[i - 1].first_chunk + 2 * panels[i - 1].rows }
  }
}

// True if the panels have the digits, and the layers of digits add up to the columns.
spec fn Stretch.is_sound(self) -> Bool {
  Source { size, columns, digits, chunks } = @source
  size >= 1
    and size % 2 == 0
    and (every panel in @panels { panel.has(digits, size) })
    and are_in_a_row(@panels)
    and end_of(@panels) >= chunks
    and (every layer in @layers { layer.first_chunk + layer.chunks <= chunks })
    and (every lane in 0..chunks * chunk_size { is_within_load(column_of(digits, size, lane)) })
    and every place: Place {
      stacked(@layers, digits, size, place)
        == tap_in(column_of(columns, size, place.ahead), place.at)
    }
}

// True if there are enough chunks for a stretch's sums, and enough totals for its layers.
spec fn Stretch.fits(self, chunks: Int, totals: Int) -> Bool {
  (every panel in @panels { panel.first_chunk + 2 * panel.rows <= chunks }) and @layers_fit(totals)
}

spec fn Stretch.layers_fit(self, totals: Int) -> Bool {
  every layer in @layers { layer.ahead + (layer.chunks + 1) * chunk_size <= totals }
}

// Stretches

spec data Plan { taps: [i32], spacing: Int, window_size: Int }

// The tap for a sample that's `age` before the end of its period, in an output that's further
// ahead.
spec fn tap_for(taps: [i32], spacing: Int, ahead: Int, age: Int) -> Int {
  if ahead >= 0 and age < spacing { tap_in(taps, ahead * spacing + age) } else { 0 }
}

spec fn Plan.gives(self, column: [i32], ahead: Int, first: Int, size: Int) -> Bool {
  every i in 0..size {
    tap_in(column, i) == tap_for(@taps, @spacing, ahead, @window_size - first - 1 - i)
  }
}

spec fn Stretch.is_laid_out(self, plan: Plan, number: Int) -> Bool {
  @is_sound()
    and @first == number * max_stretch
    and @source.size == min(plan.window_size - @first, max_stretch)
    and every place: Place {
      plan.gives(
        column_of(@source.columns, @source.size, place.ahead),
        place.ahead,
        @first,
        @source.size,
      )
    }
}

spec fn are_laid_out(stretches: [Stretch], plan: Plan) -> Bool {
  opaque

  claim if result { stretches.size * max_stretch >= plan.window_size }

  stretches.size * max_stretch >= plan.window_size
    and every number, stretch in stretches { stretch.is_laid_out(plan, number) }
}

proof fn stretch_is_laid_out(stretches: [Stretch], plan: Plan, number: Int) {
  require are_laid_out(stretches, plan), 0 <= number < stretches.size
  claim stretches[number].is_laid_out(plan, number)
}
