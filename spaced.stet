// Works out integer outputs that are any short distance apart, a few to a vector.
//
// A row holds `across` neighboring outputs, and each has several lanes, which share its taps out
// among them. A few samples are repeated along the row, and each output's lanes have the weights
// that those samples get in its own window. So the samples are read as they lie.

import ./taps { FractionBits, Taps }
import ./weights { Steps, add_products, fraction_of, lanes }
import ./window { Count }

// Four outputs to a row.
internal type Fours { steps: Steps<lanes>, spacing: Count }

// One output to a row, for when it has no neighbor that's near enough or that's ready.
internal type Single { steps: Steps<lanes> }

internal fn Fours.new(taps: Taps, spacing: Count) -> Fours {
  Fours { steps: steps_for(taps, 4, spacing), spacing }
}

internal fn Single.new(taps: Taps) -> Single { Single { steps: steps_for(taps, 1, 1) } }

fn steps_for(taps: Taps, across: Count, spacing: Count) -> Steps<lanes> {
  share = lanes / across
  Steps<lanes>.of(
    taps,
    layer => {
      size = layer.digits.size + (across - 1) * spacing
      List.filled_by(size.ceil_div(4 * share), step => Size(layer.first + 4 * share * step))
    },
    (half, lane) => 2 * (half * share + lane % share) - lane / share * spacing,
  )
}

// Fills `out` from the windows that begin at samples 0, spacing, 2 * spacing and so on.
internal fn Fours.filter(self, samples: [i16], edit out: [i32]) {
  require out.size % lanes == 0

  var at: Size = 0
  while at + 2 * lanes <= out.size {
    sum_fours<8>(@steps, samples[at * @spacing..], @spacing, edit out[at..])
    at += 2 * lanes
  }

  if at < out.size {
    sum_fours<4>(@steps, samples[at * @spacing..], @spacing, edit out[at..])
  }
}

internal simd fn Single.output(self, samples: [i16]) -> i32 {
  var wholes = [[i32(0); lanes]; 1], fractions = [[i32(0); lanes]; 1]
  bits = sum_rows<1, 1>(@steps, samples, 0, edit wholes, edit fractions)
  var total = 0
  for lane in 0..lanes {
    total = total +% (Int(wholes[0][lane]) << bits) +% Int(fractions[0][lane])
  }

  i32.wrap(total >> bits)
}

simd fn sum_fours<rows>(steps: Steps<lanes>, samples: [i16], spacing: Count, edit out: [i32]) {
  require out.size >= 4 * rows

  var wholes = [[i32(0); lanes]; rows], fractions = [[i32(0); lanes]; rows]
  bits = sum_rows<4, rows>(steps, samples, 4 * spacing, edit wholes, edit fractions)
  for part in 0..rows / 4 {
    whole = add_neighbors(
      add_neighbors(wholes[4 * part], wholes[4 * part + 1]),
      add_neighbors(wholes[4 * part + 2], wholes[4 * part + 3]),
    )
    fraction = add_neighbors(
      add_neighbors(fractions[4 * part], fractions[4 * part + 1]),
      add_neighbors(fractions[4 * part + 2], fractions[4 * part + 3]),
    )

    // Four fractions add up to less than 2^32.
    for lane in 0..lanes {
      out[lanes * part + lane] = whole[lane] +% i32.wrap(u32.wrap(fraction[lane]) >> bits)
    }
  }
}

// Adds up each two neighboring lanes of one row, and then of another.
inline fn add_neighbors(a: [i32; lanes], b: [i32; lanes]) -> [i32; lanes] {
  var evens = [i32(0); lanes], odds = [i32(0); lanes]
  for lane in 0..lanes {
    evens[lane] = if 2 * lane < lanes { a[2 * lane] } else { b[2 * lane - lanes] }
    odds[lane] = if 2 * lane < lanes { a[2 * lane + 1] } else { b[2 * lane + 1 - lanes] }
  }

  for lane in 0..lanes { evens[lane] = evens[lane] +% odds[lane] }
  evens
}

// Works out each lane's sum as a whole number and a fraction, and returns the fraction's bits.
inline fn sum_rows<across, rows>(
  steps: Steps<lanes>,
  samples: [i16],
  stride: Size,
  edit wholes: [[i32; lanes]; rows],
  edit fractions: [[i32; lanes]; rows],
) -> FractionBits {
  share = lanes / across

  // Starting one lane of each output from a half makes it round to the nearest.
  var bits = steps.runs[0].fraction_bits
  for row in 0..rows {
    for lane in 0..lanes {
      fractions[row][lane] = i32(Int(lane % share == 0)) << (bits - 1)
    }
  }

  for run in steps.runs {
    // A step's two halves have separate sums, so that neither waits for the other.
    var sums = [[i32(0); lanes]; 2 * rows]
    for row in 0..rows {
      for lane in 0..lanes {
        sums[2 * row][lane] = fractions[row][lane] <<% ((run.fraction_bits - bits) & 31)
      }
    }

    weights = steps.weights[run.first..run.end]
    for step, offset in steps.offsets[run.first..run.end] {
      near = samples[offset..offset + (rows - 1) * stride + 4 * share]
      for row in 0..2 * rows {
        repeated = near[row / 2 * stride + row % 2 * 2 * share..][..2 * share]
        for lane in 0..lanes {
          at = 2 * (lane % share)
          sums[row][lane] = add_products(
            sums[row][lane],
            weights[step][row % 2][lane],
            repeated[at],
            repeated[at + 1],
          )
        }
      }
    }

    bits = run.fraction_bits
    for row in 0..rows {
      for lane in 0..lanes {
        sum = sums[2 * row][lane] +% sums[2 * row + 1][lane]
        wholes[row][lane] = wholes[row][lane] +% (sum >> bits)
        fractions[row][lane] = fraction_of(sum, bits, bits)
      }
    }
  }

  bits
}
