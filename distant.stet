// Works out integer outputs that are far apart, with neighboring outputs in neighboring lanes.
//
// The samples from one output to the next are a period. Every output that's under way has a lane,
// which weighs a period's samples and adds the result to that output's total. A lane is for the
// output that's a fixed number of periods ahead, so its weights never change, and several periods
// can share one load of them. Only the current period's samples are stored.

import ./taps { FractionBits, Taps }
import ./weights { Pair, Shift, add_products, keeps_outputs_in_range, lanes, pair }
import ./window { Count }

// No sample is beyond 2^15 in size, so weights whose sizes add up to this keep a sum below 2^31.
const max_load = 65_535

// A longer period is cut into stretches of this many samples, so that 8-bit digits are never too
// heavy.
const max_stretch = 510

// The totals are 64 bits wide, so a vector has room for this many.
const chunk_size = 8

const max_periods = 6

// The sums in half of a row, for each period that's being weighed.
type Chunk = [[i32; chunk_size]; max_periods]

// A layer of digits, which count `1 << shift` times. Its lanes are in these chunks, and are for the
// outputs from `ahead` periods on.
data Band { first_chunk: Size, chunks: Size, ahead: Size, shift: Shift }

// Two or three rows of lanes. It has their weights for each pair of samples in turn.
data Panel { rows: Count, weights: List<[Pair; lanes]> }

// The samples from `first` in a period.
data Stretch { first: Size, panels: List<Panel>, bands: List<Band> }

internal type Distant {
  // How many of a period's latest samples have weights. It's even.
  pub readonly window_size: Count,
  spacing: Count,
  fraction_bits: FractionBits,
  stretches: List<Stretch>,
  // The totals for the next output and those after it. The last `max_periods` are always 0.
  totals: List<Int>,
  // Working space.
  sums: List<Chunk>,
}

internal fn Distant.new(taps: Taps, spacing: Count) -> Distant {
  require keeps_outputs_in_range(taps)

  window_size = min(spacing, taps.values.size).round_up(2)
  under_way = taps.values.size.ceil_div(spacing)
  stretches = List.filled_by(window_size.ceil_div(max_stretch), number => {
    first = number * max_stretch
    size = min(window_size - first, max_stretch)
    var columns = List.filled(under_way * size, i32(0))
    for ahead in 0..under_way {
      for i, edit tap in columns.chunk(ahead, size) {
        age = window_size - 1 - (first + i)
        if age < spacing { tap = taps.values.get(ahead * spacing + age) else 0 }
      }
    }

    Stretch.new(first, size, columns)
  })

  rows = stretches.map(stretch => stretch.panels.sum(panel => panel.rows)).max() else 0
  Distant {
    window_size,
    spacing,
    fraction_bits: taps.fraction_bits,
    stretches,
    totals: List.filled(under_way + 2 * chunk_size + max_periods, 0),
    sums: List.filled(2 * rows, [[i32(0); chunk_size]; max_periods]),
  }
}

// `columns` has `size` weights for each output that's under way. The outputs whose weights are too
// heavy for one lane are split, and get another lane in a higher band.
fn Stretch.new(first: Size, size: Count, take columns: List<i32>) -> Stretch {
  var rest = columns
  var from: Size = 0, to: Size = rest.size / size, shift: Shift = 0
  var digits = List<i16>(), bands = List<Band>()
  while from < to {
    var next_from = from, next_to = to
    while next_from < next_to and is_light(rest.chunk(next_from, size)) { next_from += 1 }
    while next_from < next_to and is_light(rest.chunk(next_to - 1, size)) { next_to -= 1 }

    (done, chunks) = (digits.size, (to - from).ceil_div(chunk_size))
    bands.push(Band { first_chunk: done / size / chunk_size, chunks, ahead: from, shift })
    digits.grow_by(chunks * chunk_size * size, 0)
    for column in from..to {
      for i, edit tap in rest.chunk(column, size) {
        higher = if next_from <= column < next_to { (Int(tap) + 128) >> 8 } else { 0 }
        digits[done + (column - from) * size + i] = i16(tap - (higher << 8))
        tap = i32(higher)
      }
    }

    (from, to) = (next_from, next_to)
    if from < to { shift += 8 }
  }

  Stretch { first, panels: panels_of(digits, size), bands }
}

fn is_light(column: [i32]) -> Bool {
  column.sum(tap => Int(tap).abs()) <= max_load and column.all(tap => i16.of(tap) is not none)
}

// `digits` has `size` weights for each lane.
fn panels_of(digits: [i16], size: Count) -> List<Panel> {
  require digits.chunks(size).all(lane => lane.sum(digit => Int(digit).abs()) <= max_load)

  var panels = List<Panel>(), done: Size = 0
  while done < digits.size {
    left = (digits.size - done).ceil_div(lanes * size)
    rows = if left <= 2 or left == 4 { 2 } else { 3 }
    var table = List.filled(size / 2 * rows, [Pair(0); lanes])
    for lane, column in digits[done..].first_items(rows * lanes * size).chunks(size).list() {
      for i in 0..size / 2 {
        table[i * rows + lane / lanes][lane % lanes] = pair(column[2 * i], column[2 * i + 1])
      }
    }

    panels.push(Panel { rows, weights: table })
    done += rows * lanes * size
  }

  panels
}

// Appends an output for each of `count` periods, whose windows begin at samples 0, spacing,
// 2 * spacing and so on.
internal fn Distant.filter(edit self, samples: [i16], count: Size, edit out: List<i32>) {
  var done: Size = 0
  while done < count {
    left = count - done
    periods = if left <= max_periods { left } else { min(left / 2, max_periods) }
    from = samples[done * @spacing..]
    match periods {
      1 => @add_periods<1>(from, edit out)
      2 => @add_periods<2>(from, edit out)
      3 => @add_periods<3>(from, edit out)
      4 => @add_periods<4>(from, edit out)
      5 => @add_periods<5>(from, edit out)
      else => @add_periods<6>(from, edit out)
    }

    done += periods
  }
}

simd fn Distant.add_periods<periods>(edit self, samples: [i16], edit out: List<i32>) {
  for stretch in @stretches {
    var done: Size = 0
    for panel in stretch.panels {
      if panel.rows == 2 {
        weigh<2, periods>(panel.weights, samples[stretch.first..], @spacing, edit @sums[done..])
      } else {
        weigh<3, periods>(panel.weights, samples[stretch.first..], @spacing, edit @sums[done..])
      }

      done += 2 * panel.rows
    }

    for band in stretch.bands {
      add_band<periods>(
        @sums[band.first_chunk..][..band.chunks],
        band.shift,
        edit @totals[band.ahead..],
      )
    }
  }

  var outputs = [i32(0); periods]
  for period, total in @totals[..periods] {
    outputs[period] = i32((total + (1 << (@fraction_bits - 1))) >> @fraction_bits)
  }

  out.extend(outputs)
  @totals.copy_items(periods, 0, @totals.size - periods)
}

inline fn weigh<rows, periods>(
  weights: [[Pair; lanes]],
  samples: [i16],
  spacing: Count,
  edit out: [Chunk],
) {
  require out.size >= 2 * rows

  pairs = weights.size / rows
  near = samples[..(periods - 1) * spacing + 2 * pairs]
  var sums = [[i32(0); lanes]; periods * rows]
  for i in 0..pairs {
    for period in 0..periods {
      (first, second) = (near[period * spacing + 2 * i], near[period * spacing + 2 * i + 1])
      for row in 0..rows {
        at = period * rows + row
        for lane in 0..lanes {
          sums[at][lane] =
            add_products(sums[at][lane], weights[i * rows + row][lane], first, second)
        }
      }
    }
  }

  for period in 0..periods {
    for half in 0..2 * rows {
      for lane in 0..chunk_size {
        out[half][period][lane] = sums[period * rows + half / 2][half % 2 * chunk_size + lane]
      }
    }
  }
}

// A lane of period p is for the output p further on, so each period's sums are moved up p lanes.
// Nothing here really wraps, as the limit on the taps keeps a total far within an Int.
inline fn add_band<periods>(chunks: [Chunk], shift: Shift, edit totals: [Int]) {
  var before = [[0; chunk_size]; periods]
  for number in 0..=chunks.size {
    var sums = [[0; chunk_size]; periods], moved = [0; chunk_size]
    if number < chunks.size {
      for period in 0..periods {
        for lane in 0..chunk_size { sums[period][lane] = Int(chunks[number][period][lane]) }
      }
    }

    for period in 0..periods {
      for lane in 0..chunk_size {
        moved[lane] = moved[lane]
          +% if lane >= period {
            sums[period][lane - period]
          } else {
            before[period][lane + chunk_size - period]
          }
      }
    }

    edit to = totals.chunk(number, chunk_size)
    for lane in 0..chunk_size { to[lane] = to[lane] +% (moved[lane] <<% shift) }
    before = sums
  }
}
