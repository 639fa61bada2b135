// Works out integer outputs from their windows, with neighboring outputs in neighboring lanes.
//
// A row holds `across` outputs. Each has several lanes, which share its taps out among them. A few
// samples are repeated along the row, and each output's lanes have the weights that those samples
// get in its own window. So samples are read as they lie, by small loads, which cost far less than
// a whole vector that straddles two cache lines. Many rows share each load of weights.

import ./taps { FractionBits, Taps }
import ./weights { Shape, Steps, add_products, lanes }
import ./window { Count }

type Row = [i32; lanes]

// Eight outputs to a row, for when every sample is kept. A step's second half is for the samples a
// row further on, so that each load of samples serves two rows.
internal type Eights { steps: Steps }

// Four outputs to a row, for outputs that are a short way apart.
internal type Fours { steps: Steps, spacing: Count }

// One output to a row, for when it has no neighbor that's near enough or that's ready.
internal type Single { steps: Steps }

// How many samples may be read after the last window. They don't affect its output.
internal fn overrun(spacing: Count) -> Size { lanes * spacing + 4 * lanes }

internal fn Eights.new(taps: Taps) -> Eights {
  Eights { steps: Steps.of(taps, Shape { across: 8, spacing: 1, gap: 8 }) }
}

internal fn Fours.new(taps: Taps, spacing: Count) -> Fours {
  Fours { steps: Steps.of(taps, Shape { across: 4, spacing: spacing, gap: 8 }), spacing }
}

internal fn Single.new(taps: Taps) -> Single {
  Single { steps: Steps.of(taps, Shape { across: 1, spacing: 1, gap: 32 }) }
}

// Appends the outputs for `count` windows, which begin at samples 0, 1, 2 and so on.
internal fn Eights.filter(self, samples: [i16], count: Size, edit out: List<i32>) {
  end = out.size + count
  for at in 0..count by 8 * lanes {
    match (count - at).ceil_div(lanes) {
      1 => @append<2>(samples[at..], edit out)
      2 => @append<4>(samples[at..], edit out)
      3 => @append<6>(samples[at..], edit out)
      4 => @append<8>(samples[at..], edit out)
      5 => @append<10>(samples[at..], edit out)
      6 => @append<12>(samples[at..], edit out)
      7 => @append<14>(samples[at..], edit out)
      else => @append<16>(samples[at..], edit out)
    }
  }

  out.truncate(end)
}

simd fn Eights.append<rows>(self, samples: [i16], edit out: List<i32>) {
  var wholes = [[i32(0); lanes]; rows], sums = [[i32(0); lanes]; rows]
  bits = sum_rows<8, rows>(@steps, samples, 8, 8, edit wholes, edit sums)

  var outputs = [i32(0); 8 * rows]
  for part in 0..rows / 2 {
    whole = add_neighbors(wholes[2 * part], wholes[2 * part + 1])
    (a, b) = (
      every_other<0>(sums[2 * part], sums[2 * part + 1]),
      every_other<1>(sums[2 * part], sums[2 * part + 1]),
    )
    for lane in 0..lanes {
      // This is half of a + b, rounded down. The whole of it might not fit.
      mean = (a[lane] & b[lane]) +% ((a[lane] ^ b[lane]) >> 1)
      outputs[lanes * part + lane] = whole[lane] +% (mean >> (bits - 1))
    }
  }

  out.extend(outputs)
}

// Appends the outputs for `count` windows, which begin at samples 0, spacing, 2 * spacing and so
// on.
internal fn Fours.filter(self, samples: [i16], count: Size, edit out: List<i32>) {
  end = out.size + count
  for at in 0..count by 3 * lanes {
    match (count - at).ceil_div(lanes) {
      1 => @append<4>(samples[at * @spacing..], edit out)
      2 => @append<8>(samples[at * @spacing..], edit out)
      else => @append<12>(samples[at * @spacing..], edit out)
    }
  }

  out.truncate(end)
}

simd fn Fours.append<rows>(self, samples: [i16], edit out: List<i32>) {
  var wholes = [[i32(0); lanes]; rows], sums = [[i32(0); lanes]; rows]
  bits = sum_rows<4, rows>(@steps, samples, 4 * @spacing, 8, edit wholes, edit sums)
  carry<rows>(bits, edit wholes, edit sums)

  var outputs = [i32(0); 4 * rows]
  for part in 0..rows / 4 {
    at = 4 * part
    whole = add_fours(wholes[at], wholes[at + 1], wholes[at + 2], wholes[at + 3])
    fraction = add_fours(sums[at], sums[at + 1], sums[at + 2], sums[at + 3])

    // Four fractions add up to less than 2^32.
    for lane in 0..lanes {
      outputs[lanes * part + lane] = whole[lane] +% i32.wrap(u32.wrap(fraction[lane]) >> bits)
    }
  }

  out.extend(outputs)
}

// Like `Fours.filter`, for any spacing.
internal simd fn Single.filter(
  self,
  samples: [i16],
  spacing: Count,
  count: Size,
  edit out: List<i32>,
) {
  for n in 0..count {
    var wholes = [[i32(0); lanes]; 1], sums = [[i32(0); lanes]; 1]
    bits = sum_rows<1, 1>(@steps, samples[n * spacing..], 0, 32, edit wholes, edit sums)
    var total = 0
    for lane in 0..lanes {
      total = total +% (Int(wholes[0][lane]) << bits) +% Int(sums[0][lane])
    }

    out.push(i32.wrap(total >> bits))
  }
}

// Works out each lane's share of its output as a whole number, plus a sum whose number of fraction
// bits is returned. Rows are `stride` samples apart, and the halves of a step are `gap` apart.
inline fn sum_rows<across, rows>(
  steps: Steps,
  samples: [i16],
  stride: Size,
  gap: Size,
  edit wholes: [Row; rows],
  edit sums: [Row; rows],
) -> FractionBits {
  share = lanes / across

  // Starting one lane of each output from a half makes it round to the nearest.
  var bits = steps.runs[0].fraction_bits
  for row in 0..rows {
    for lane in 0..lanes { sums[row][lane] = i32(Int(lane % share == 0)) << (bits - 1) }
  }

  for number, run in steps.runs {
    if number > 0 { carry<rows>(bits, edit wholes, edit sums) }
    if run.fraction_bits > bits {
      for row in 0..rows {
        for lane in 0..lanes {
          sums[row][lane] = sums[row][lane] <<% (run.fraction_bits - bits)
        }
      }

      bits = run.fraction_bits
    }

    // With few rows, each multiply would wait for the one before, so the halves are summed apart.
    is_narrow = rows < 12
    var others = [[i32(0); lanes]; rows]
    offsets = steps.offsets[run.first..run.end]
    for step, weights in steps.weights[run.first..run.end] {
      near = samples[offsets[step]..offsets[step] + (rows - 1) * stride + gap + 2 * share]
      for half in 0..2 {
        for row in 0..rows {
          repeated = near[row * stride + half * gap..][..2 * share]
          for lane in 0..lanes {
            (first, second) = (repeated[lane % share * 2], repeated[lane % share * 2 + 1])
            if half == 1 and is_narrow {
              others[row][lane] =
                add_products(others[row][lane], weights[half][lane], first, second)
            } else {
              sums[row][lane] = add_products(sums[row][lane], weights[half][lane], first, second)
            }
          }
        }
      }
    }

    for row in 0..rows {
      for lane in 0..lanes { sums[row][lane] = sums[row][lane] +% others[row][lane] }
    }
  }

  bits
}

// Moves the whole part of each sum out of it. The limit on the taps keeps an output within an i32,
// so if a lane's whole part wraps on the way, it wraps back.
inline fn carry<rows>(bits: FractionBits, edit wholes: [Row; rows], edit sums: [Row; rows]) {
  for row in 0..rows {
    for lane in 0..lanes {
      wholes[row][lane] = wholes[row][lane] +% (sums[row][lane] >> bits)
      sums[row][lane] &= (i32(1) << bits) - 1
    }
  }
}

// The even or the odd lanes of one row, and then those of another.
inline fn every_other<parity>(a: Row, b: Row) -> Row {
  var picked = [i32(0); lanes]
  for lane in 0..lanes {
    at = 2 * lane + parity
    picked[lane] = if at < lanes { a[at] } else { b[at - lanes] }
  }

  picked
}

inline fn add_neighbors(a: Row, b: Row) -> Row {
  var sums = every_other<0>(a, b)
  odds = every_other<1>(a, b)
  for lane in 0..lanes { sums[lane] = sums[lane] +% odds[lane] }
  sums
}

inline fn add_fours(a: Row, b: Row, c: Row, d: Row) -> Row {
  add_neighbors(add_neighbors(a, b), add_neighbors(c, d))
}
