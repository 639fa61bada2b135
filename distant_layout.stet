// Lays taps out for distant.stet, once, as a stream starts.
//
// A period is cut into stretches. The taps that a stretch meets in one output are a column, and
// each column gets a lane. One that's too heavy is split into layers of digits, which get a lane
// each. The lanes are then grouped into panels, whose sums fit in the processor's registers.

part of distant

// A longer period is cut into stretches of this many samples, so that their digits are never too
// heavy. Samples are weighed in pairs, so it's even.
const max_stretch = max_digits / 2 * 2

// The totals are 64 bits wide, so a vector has room for this many.
const chunk_size = 8

// A layer's digits count `1 << shift` times. Its lanes are in these chunks, and are for the outputs
// from `ahead` periods on.
data Layer { first_chunk: Size, chunks: Size, ahead: Size, shift: Shift }

// Two or three rows of lanes, from this chunk on. It has their weights for each pair of samples in
// turn.
data Panel { first_chunk: Size, rows: Count, weights: List<[Pair; lanes]> }

// The samples from `first` in a period.
data Stretch { first: Size, panels: List<Panel>, layers: List<Layer>, source: ProofOnly<Source> }

// How many chunks the panels fill.
fn Stretch.chunks(self) -> Size {
  claim every panel in @panels { panel.first_chunk + 2 * panel.rows <= result }

  @panels.map(panel => panel.first_chunk + 2 * panel.rows).max() else 0
}

fn stretch_of(taps: Taps, spacing: Count, window_size: Count, number: Size) -> Stretch {
  proved require window_size % 2 == 0 and number * max_stretch < window_size
  spec plan = Plan { taps: taps.values, spacing, window_size }
  claim result.is_laid_out(plan, number)
  claim result.layers_fit(taps.values.size.ceil_div(spacing) + 2 * chunk_size)

  first = number * max_stretch
  size = min(window_size - first, max_stretch)
  under_way = taps.values.size.ceil_div(spacing)
  var columns = List.filled(under_way * size, i32(0))
  for ahead in 0..under_way {
    invariant every done in 0..ahead {
      plan.gives(column_of(columns, size, done), done, first, size)
    }

    spec before = columns
    fill_column(edit columns.chunk(ahead, size), taps, spacing, window_size - first, ahead)
    proof only_one_changes(before, columns, size, ahead)
  }

  stretch = Stretch.new(first, size, columns)
  stretch
}

// The taps that a stretch meets in the output that's `ahead` periods on. The period has `left`
// samples from the start of the stretch.
fn fill_column(edit column: [i32], taps: Taps, spacing: Count, left: Size, ahead: Size) {
  claim every i, tap in column { tap == tap_for(taps.values, spacing, ahead, left - 1 - i) }

  for i, edit tap in column {
    age = left - 1 - i
    tap = if age < spacing { taps.values.get(ahead * spacing + age) else 0 } else { 0 }
  }
}

// `columns` has `size` weights for each output that's under way. The outputs whose weights are too
// heavy for one lane are split, and get another lane in a higher layer.
fn Stretch.new(first: Size, size: Count, take columns: List<i32>) -> Stretch {
  proved require size % 2 == 0 and size <= max_stretch
  claim result.first == first and result.source.size == size and result.source.columns == columns
  claim result.is_sound() and result.layers_fit(columns.size / size + 2 * chunk_size)

  spec all = columns
  var rest = columns
  var from: Size = 0, to: Size = rest.size / size, shift: Shift = 0
  var digits = List<i16>(), layers = List<Layer>(), first_chunk: Size = 0
  while from < to {
    invariant rest.size == all.size and to * size <= rest.size and to <= all.size / size

    invariant every place: Place {
      stacked(layers, digits, size, place) + (remainder(rest, size, from, to, place) << shift)
        == tap_in(column_of(all, size, place.ahead), place.at)
    }

    (heavy_from, heavy_to) = heavy_columns(rest, size, from, to)
    layer = Layer { first_chunk, chunks: (to - from).ceil_div(chunk_size), ahead: from, shift }
    spec (last_rest, last_digits) = (rest, digits)
    split_layer(edit rest, edit digits, size, layer, to, heavy_from, heavy_to)
    prove every place: Place {
      stacked(layers + [layer], digits, size, place)
          + (remainder(rest, size, heavy_from, heavy_to, place) << (shift + digit_bits))
        == tap_in(column_of(all, size, place.ahead), place.at)
    } by {
      stack_is_kept(layers, last_digits, digits, size, first_chunk, place)
      layer_is_stacked(layer, digits, last_rest, rest, size, to, heavy_from, heavy_to, place)
    }

    layers.push(layer)
    (from, to, first_chunk) = (heavy_from, heavy_to, first_chunk + layer.chunks)
    if from < to { shift += digit_bits }
  }

  source: ProofOnly<Source> = proof_only(Source { size, columns: all, digits, chunks: first_chunk })
  Stretch { first, panels: panels_of(digits, size, first_chunk), layers, source }
}

// Narrows a range of columns to the first and the last that are too heavy for one lane.
fn heavy_columns(columns: [i32], size: Count, from: Size, to: Size) -> (Size, Size) {
  proved require from <= to
  claim from <= result.0 <= result.1 <= to
  claim every ahead in from..to {
    result.0 <= ahead < result.1 or load_of(column_of(columns, size, ahead)) <= max_load
  }

  var first = from, end = to
  while first < end and is_light(columns.chunk(first, size)) {
    invariant every ahead in from..first { load_of(column_of(columns, size, ahead)) <= max_load }

    first += 1
  }

  while first < end and is_light(columns.chunk(end - 1, size)) { end -= 1 }

  (first, end)
}

// Appends a layer's lanes to the digits, for the columns up to `to`. The heavy ones keep their
// higher digits.
fn split_layer(
  edit columns: [i32],
  edit digits: List<i16>,
  size: Count,
  layer: Layer,
  to: Size,
  heavy_from: Size,
  heavy_to: Size,
) {
  spec first_lane = layer.first_chunk * chunk_size
  spec end_lane = (layer.first_chunk + layer.chunks) * chunk_size
  proved require size <= max_stretch
    and to * size <= columns.size
    and digits.size == first_lane * size
  proved require layer.ahead <= to <= layer.ahead + layer.chunks * chunk_size
  proved require every ahead in layer.ahead..to {
    heavy_from <= ahead < heavy_to or load_of(column_of(columns, size, ahead)) <= max_load
  }

  claim digits.size == end_lane * size
  claim every lane in 0..first_lane {
    column_of(digits, size, lane) == column_of(old digits, size, lane)
  }

  claim every lane in first_lane..end_lane { is_within_load(column_of(digits, size, lane)) }
  claim every lane in first_lane + to - layer.ahead..end_lane {
    is_blank(column_of(digits, size, lane))
  }

  claim every ahead in layer.ahead..to {
    is_split(
      column_of(old columns, size, ahead),
      column_of(digits, size, first_lane + ahead - layer.ahead),
      column_of(columns, size, ahead),
      heavy_from <= ahead < heavy_to,
    )
  }

  digits.grow_by(layer.chunks * chunk_size * size, 0)
  proof lanes_are_added(old digits, digits, size, first_lane, end_lane)
  for ahead in layer.ahead..to {
    invariant every lane in first_lane..end_lane { is_within_load(column_of(digits, size, lane)) }
    invariant every later in ahead..to {
      column_of(columns, size, later) == column_of(old columns, size, later)
    }

    invariant every done in layer.ahead..ahead {
      is_split(
        column_of(old columns, size, done),
        column_of(digits, size, first_lane + done - layer.ahead),
        column_of(columns, size, done),
        heavy_from <= done < heavy_to,
      )
    }

    lane = layer.first_chunk * chunk_size + ahead - layer.ahead
    proof column_is_chunk(columns, size, ahead)

    split_column(
      edit columns.chunk(ahead, size),
      edit digits.chunk(lane, size),
      heavy_from <= ahead < heavy_to,
    )
  }
}

fn split_column(edit column: [i32], edit digits: [i16], is_heavy: Bool) {
  proved require digits.size == column.size and column.size <= max_stretch
  proved require is_heavy or load_of(column) <= max_load
  claim is_split(old column, digits, column, is_heavy) and is_within_load(digits)

  for i, edit tap in column {
    digits[i] = if is_heavy { lowest_digit(tap) } else { i16(tap) }
    tap = if is_heavy { i32(higher_digits(tap)) } else { 0 }
  }

  proof split_is_light(old column, digits, is_heavy)
}

// `digits` has `size` weights for each lane of these chunks.
fn panels_of(digits: [i16], size: Count, chunks: Size) -> List<Panel> {
  proved require size % 2 == 0 and digits.size == chunks * chunk_size * size
  claim every panel in result { panel.has(digits, size) }
  claim are_in_a_row(result) and end_of(result) >= chunks

  var panels = List<Panel>(), first_chunk: Size = 0
  while first_chunk < chunks {
    invariant are_in_a_row(panels) and end_of(panels) == first_chunk

    // Three rows share each load of samples best. But four are better as two and two, since three
    // would leave one, and its panel would have to weigh a blank row too.
    rows_left = (chunks - first_chunk).ceil_div(2)
    rows = if rows_left <= 2 or rows_left == 4 { 2 } else { 3 }
    panels.push(Panel.new(digits, size, first_chunk, rows))
    first_chunk += 2 * rows
  }

  panels
}

fn Panel.new(digits: [i16], size: Count, first_chunk: Size, rows: Count) -> Panel {
  proved require size % 2 == 0 and 2 <= rows <= 3
  claim result.first_chunk == first_chunk and result.rows == rows and result.has(digits, size)

  var table = List.filled(size / 2 * rows, [Pair(0); lanes])
  for lane in 0..rows * lanes {
    invariant every other in 0..rows * lanes {
      has_lane(
        table,
        rows,
        other,
        if other < lane { column_of(digits, size, first_chunk * chunk_size + other) } else { [] },
        size / 2,
      )
    }

    number = first_chunk * chunk_size + lane
    if (number + 1) * size <= digits.size {
      set_lane(edit table, rows, lane, digits.chunk(number, size))
    }
  }

  Panel { first_chunk, rows, weights: table }
}

fn set_lane(edit table: [[Pair; lanes]], rows: Count, lane: Size, column: [i16]) {
  proved require 2 <= rows <= 3 and lane < rows * lanes and table.size == column.size / 2 * rows
  claim has_lane(table, rows, lane, column, column.size / 2)
  claim every other in 0..rows * lanes {
    every i in 0..column.size / 2 {
      other == lane or pair_in(table, rows, other, i) == pair_in(old table, rows, other, i)
    }
  }

  for i in 0..column.size / 2 {
    table[i * rows + lane / lanes][lane % lanes] = pair(column[2 * i], column[2 * i + 1])
  }
}
