// Works out integer outputs from their windows, with neighboring outputs in neighboring lanes.
//
// A row holds `across` outputs. Each has several lanes, which share its taps out among them. A few
// samples are repeated along the row, and each output's lanes have the weights that those samples
// get in its own window. So samples are read as they lie, by small loads, which cost far less than
// a whole vector that straddles two cache lines. Many rows share each load of weights.

part proofs/rows

import ./digits { Shift }
import ./model { output }
import ./output_range { is_in_range, output_is_in_range }
import ./pairs { Pair, add_products, lanes, pair_sum, wraps_to }
import ./taps { FractionBits, Taps }
import ./row_layout { Probe, Run, Shape, Step, Steps }
import ./window { Count }

type Row = [i32; lanes]

const eights = Shape { across: 8, spacing: 1, gap: 8 }
const single = Shape { across: 1, spacing: 1, gap: 32 }

fn fours(spacing: Count) -> Shape { Shape { across: 4, spacing, gap: 8 } }

// Eight outputs to a row, for when every sample is kept. A step's second half is for the samples a
// row further on, so that each load of samples serves two rows.
internal type Eights { steps: Steps, pub readonly taps: ProofOnly<Taps> }
  claim @steps.are_for(@taps, eights)

// Four outputs to a row, for outputs that are a short way apart.
internal type Fours {
  steps: Steps,
  pub readonly spacing: Count,
  pub readonly taps: ProofOnly<Taps>,
}
  claim @steps.are_for(@taps, fours(@spacing))

// One output to a row, for when it has no neighbor that's near enough or that's ready.
internal type Single { steps: Steps, pub readonly taps: ProofOnly<Taps> }
  claim @steps.are_for(@taps, single)

// How many samples `Single` may read after its last window. They don't affect its output. No other
// shape's steps read as far.
internal const single_overrun = single.overrun()

// The same for `Eights` and `Fours`. They work in batches of `lanes` outputs, and all but one of
// the last batch's windows may be beyond the last that's wanted.
internal fn batch_overrun(spacing: Count) -> Size { (lanes - 1) * spacing + single_overrun }

internal fn Eights.new(taps: Taps) -> Eights {
  proved require is_in_range(taps)
  claim result.taps == taps

  Eights { steps: Steps.of(taps, eights), taps: proof_only(taps) }
}

internal fn Fours.new(taps: Taps, spacing: Count) -> Fours {
  proved require is_in_range(taps)
  claim result.taps == taps and result.spacing == spacing

  Fours { steps: Steps.of(taps, fours(spacing)), spacing, taps: proof_only(taps) }
}

internal fn Single.new(taps: Taps) -> Single {
  proved require is_in_range(taps)
  claim result.taps == taps

  Single { steps: Steps.of(taps, single), taps: proof_only(taps) }
}

// True if there are samples for `count` windows that are `spacing` apart, and some to spare.
internal spec fn has_room(
  samples: [i16],
  taps: Taps,
  spacing: Int,
  count: Int,
  spare: Int,
) -> Bool {
  samples.size >= (count - 1) * spacing + taps.values.size + spare
}

// True if `out` is `before`, and then the outputs for `count` windows that are `spacing` apart.
internal spec fn has_outputs(
  out: [i32],
  before: [i32],
  taps: Taps,
  samples: [i16],
  spacing: Int,
  count: Int,
) -> Bool {
  out.size == before.size + count
    and before.is_prefix_of(out)
    and every i in before.size..out.size {
      out[i] == window_output(taps, samples, spacing, i - before.size)
    }
}

internal spec fn window_output(taps: Taps, samples: [i16], spacing: Int, number: Int) -> Int {
  opaque
  output(taps, samples, number * spacing + taps.values.size - 1)
}

// Appends the outputs for `count` windows, which begin at samples 0, 1, 2 and so on.
internal fn Eights.filter(self, samples: [i16], count: Size, edit out: List<i32>) {
  proved require has_room(samples, @taps, 1, count, batch_overrun(1))
  claim has_outputs(out, old out, @taps, samples, 1, count)

  end = out.size + count
  var at: Size = 0
  while at < count {
    spec before = out
    batches = min((count - at).ceil_div(lanes), 8)
    match batches {
      1 => @append<2>(samples[at..], edit out)
      2 => @append<4>(samples[at..], edit out)
      3 => @append<6>(samples[at..], edit out)
      4 => @append<8>(samples[at..], edit out)
      5 => @append<10>(samples[at..], edit out)
      6 => @append<12>(samples[at..], edit out)
      7 => @append<14>(samples[at..], edit out)
      else => @append<16>(samples[at..], edit out)
    }

    proof outputs_join(out, before, old out, @taps, samples, 1, at, batches * lanes)
    at += batches * lanes
  }

  out.truncate(end)
}

simd fn Eights.append<rows>(self, samples: [i16], edit out: List<i32>) {
  proved require rows % 2 == 0 and has_room(samples, @taps, 1, 8 * rows, eights.overrun())
  claim has_outputs(out, old out, @taps, samples, 1, 8 * rows)

  var wholes = [[i32(0); lanes]; rows], sums = [[i32(0); lanes]; rows]
  bits = sum_rows<8, rows>(@steps, proof_only(eights), samples, 8, 8, edit wholes, edit sums)

  var outputs = [i32(0); 8 * rows]
  for part in 0..rows / 2 {
    whole = add_neighbors(wholes[2 * part], wholes[2 * part + 1])
    (a, b) = (
      every_other<0>(sums[2 * part], sums[2 * part + 1]),
      every_other<1>(sums[2 * part], sums[2 * part + 1]),
    )
    for lane in 0..lanes {
      invariant every n in 0..lanes * part + lane {
        outputs[n] == window_output(@taps, samples, 1, n)
      }

      spec row = 2 * part + lane / 8
      proof two_lanes_join(self, samples, row, lane % 8, wholes[row], sums[row])
      outputs[lanes * part + lane] = whole[lane] +% (mean(a[lane], b[lane]) >> (bits - 1))
    }
  }

  out.extend(outputs)
}

// Half of a + b, rounded down. The whole of it might not fit.
inline fn mean(a: i32, b: i32) -> i32 {
  claim result == (Int(a) + Int(b)) >> 1

  (a & b) +% ((a ^ b) >> 1)
}

// Appends the outputs for `count` windows, which begin at samples 0, spacing, 2 * spacing and so
// on.
internal fn Fours.filter(self, samples: [i16], count: Size, edit out: List<i32>) {
  proved require has_room(samples, @taps, @spacing, count, batch_overrun(@spacing))
  claim has_outputs(out, old out, @taps, samples, @spacing, count)

  end = out.size + count
  var at: Size = 0
  while at < count {
    spec before = out
    batches = min((count - at).ceil_div(lanes), 3)
    proof mul_monotonic(at + (batches - 1) * lanes, count - 1, @spacing)
    match batches {
      1 => @append<4>(samples[at * @spacing..], edit out)
      2 => @append<8>(samples[at * @spacing..], edit out)
      else => @append<12>(samples[at * @spacing..], edit out)
    }

    proof outputs_join(out, before, old out, @taps, samples, @spacing, at, batches * lanes)
    at += batches * lanes
  }

  out.truncate(end)
}

simd fn Fours.append<rows>(self, samples: [i16], edit out: List<i32>) {
  proved require rows % 4 == 0
    and has_room(samples, @taps, @spacing, 4 * rows, fours(@spacing).overrun())
  claim has_outputs(out, old out, @taps, samples, @spacing, 4 * rows)

  var wholes = [[i32(0); lanes]; rows], sums = [[i32(0); lanes]; rows]
  bits = sum_rows<4, rows>(
    @steps,
    proof_only(fours(@spacing)),
    samples,
    4 * @spacing,
    8,
    edit wholes,
    edit sums,
  )
  spec (last_wholes, last_sums) = (wholes, sums)
  carry<rows>(bits, edit wholes, edit sums)

  var outputs = [i32(0); 4 * rows]
  for part in 0..rows / 4 {
    invariant every n in 0..lanes * part {
      outputs[n] == window_output(@taps, samples, @spacing, n)
    }

    at = 4 * part
    whole = add_fours(wholes[at], wholes[at + 1], wholes[at + 2], wholes[at + 3])
    fraction = add_fours(sums[at], sums[at + 1], sums[at + 2], sums[at + 3])

    // Four fractions add up to less than 2^32.
    for lane in 0..lanes {
      invariant every n in 0..lanes * part + lane {
        outputs[n] == window_output(@taps, samples, @spacing, n)
      }

      spec row = at + lane / 4
      prove whole[lane] == four_of(wholes[row], lane % 4)
        and fraction[lane] == four_of(sums[row], lane % 4)
      proof four_lanes_join(
        self,
        samples,
        row,
        lane % 4,
        last_wholes[row],
        last_sums[row],
        wholes[row],
        sums[row],
      )
      outputs[lanes * part + lane] = whole[lane] +% i32.wrap(u32.wrap(fraction[lane]) >> bits)
    }
  }

  out.extend(outputs)
}

// Like `Fours.filter`, for any spacing.
internal simd fn Single.filter(
  self,
  samples: [i16],
  spacing: Count,
  count: Size,
  edit out: List<i32>,
) {
  proved require has_room(samples, @taps, spacing, count, single_overrun)
  claim has_outputs(out, old out, @taps, samples, spacing, count)

  for n in 0..count {
    var wholes = [[i32(0); lanes]; 1], sums = [[i32(0); lanes]; 1]
    window = samples[n * spacing..]
    bits = sum_rows<1, 1>(@steps, proof_only(single), window, 0, 32, edit wholes, edit sums)
    spec probe = Probe { samples: window, start: 0, output: 0 }
    var whole: i32 = 0, sum = 0
    for lane in 0..lanes {
      invariant joined(@steps.runs, single, probe, lane).sum == sum
      invariant wraps_to(joined(@steps.runs, single, probe, lane).whole, whole)

      whole = whole +% wholes[0][lane]
      sum += Int(sums[0][lane])
    }

    proof lanes_give_output(@steps, @taps, single, probe)
    proof window_moves(@taps, samples, spacing, n, 0)
    prove whole +% i32.wrap(sum >> bits) == window_output(@taps, samples, spacing, n)

    out.push(whole +% i32.wrap(sum >> bits))
  }
}

// Works out each lane's share of its output as a whole number, plus a sum whose number of fraction
// bits is returned. Rows are `stride` samples apart, and the halves of a step are `gap` apart.
inline fn sum_rows<across, rows>(
  steps: Steps,
  shape: ProofOnly<Shape>,
  samples: [i16],
  stride: Size,
  gap: Size,
  edit wholes: [Row; rows],
  edit sums: [Row; rows],
) -> FractionBits {
  proved require shape.across == across and shape.gap == gap and steps.runs.size >= 1
  proved require steps.start_before(
    samples.size + 1 - (rows - 1) * stride - gap - 2 * (lanes / across)
  )
  proved require every row in 0..rows {
    every lane in 0..lanes { wholes[row][lane] == 0 }
  }

  claim result == steps.runs[steps.runs.size - 1].fraction_bits
  claim every row in 0..rows {
    every lane in 0..lanes {
      Lane { shape, samples, start: row * stride, lane }.after(steps.runs, steps.runs.size - 1)
        .is_in(wholes[row][lane], sums[row][lane])
    }
  }

  var bits = steps.runs[0].fraction_bits
  start_from_half<across, rows>(bits, edit sums)
  for number, run in steps.runs {
    invariant bits == steps.runs[max(number - 1, 0)].fraction_bits
    invariant every row in 0..rows {
      every lane in 0..lanes {
        each = Lane { shape, samples, start: row * stride, lane }
        tally = if number == 0 {
          each.before(steps.runs, 0)
        } else {
          each.after(steps.runs, number - 1)
        }

        tally.is_in(wholes[row][lane], sums[row][lane])
      }
    }

    spec (last_wholes, last_sums) = (wholes, sums)
    spec var carried = sums
    if number > 0 {
      carry<rows>(bits, edit wholes, edit sums)
      spec carried = sums
      if run.fraction_bits > bits { widen<rows>(run.fraction_bits - bits, edit sums) }
      bits = run.fraction_bits
    }

    spec started = sums
    add_run<across, rows>(steps, run, shape, samples, stride, gap, edit sums)
    prove every row in 0..rows {
      every lane in 0..lanes {
        Lane { shape, samples, start: row * stride, lane }.after(steps.runs, number)
          .is_in(wholes[row][lane], sums[row][lane])
      }
    } by {
      each = Lane { shape, samples, start: row * stride, lane }
      if number > 0 {
        carry_is_exact(
          each,
          steps.runs,
          number,
          last_wholes[row][lane],
          last_sums[row][lane],
          wholes[row][lane],
          carried[row][lane],
          started[row][lane],
        )
      }

      run_is_exact(each, steps, number, wholes[row][lane], started[row][lane], sums[row][lane])
    }
  }

  bits
}

// Starting one lane of each output from a half makes it round to the nearest.
inline fn start_from_half<across, rows>(bits: FractionBits, edit sums: [Row; rows]) {
  claim every row in 0..rows {
    every lane in 0..lanes {
      sums[row][lane] == if lane % (lanes / across) == 0 { 1 << (bits - 1) } else { 0 }
    }
  }

  share = lanes / across
  for row in 0..rows {
    for lane in 0..lanes { sums[row][lane] = i32(Int(lane % share == 0)) << (bits - 1) }
  }
}

// Moves the whole part of each sum out of it. The limit on the taps keeps an output within an i32,
// so if a lane's whole part wraps on the way, it wraps back.
inline fn carry<rows>(bits: FractionBits, edit wholes: [Row; rows], edit sums: [Row; rows]) {
  claim every row in 0..rows {
    every lane in 0..lanes {
      wholes[row][lane] == (old wholes)[row][lane] +% ((old sums)[row][lane] >> bits)
        and sums[row][lane] == fraction_of((old sums)[row][lane], bits)
    }
  }

  for row in 0..rows {
    for lane in 0..lanes {
      wholes[row][lane] = wholes[row][lane] +% (sums[row][lane] >> bits)
      sums[row][lane] = fraction_of(sums[row][lane], bits)
    }
  }
}

inline fn fraction_of(sum: i32, bits: FractionBits) -> i32 { sum & ((i32(1) << bits) - 1) }

// Gives each sum more fraction bits.
inline fn widen<rows>(by_bits: Shift, edit sums: [Row; rows]) {
  claim every row in 0..rows {
    every lane in 0..lanes { sums[row][lane] == (old sums)[row][lane] <<% by_bits }
  }

  for row in 0..rows {
    for lane in 0..lanes { sums[row][lane] = sums[row][lane] <<% by_bits }
  }
}

inline fn add_run<across, rows>(
  steps: Steps,
  run: Run,
  shape: ProofOnly<Shape>,
  samples: [i16],
  stride: Size,
  gap: Size,
  edit sums: [Row; rows],
) {
  proved require shape.across == across and shape.gap == gap
  proved require steps.start_before(
    samples.size + 1 - (rows - 1) * stride - gap - 2 * (lanes / across)
  )
  proved require row_layout.holds(steps.offsets, steps.weights, run.first, run.steps)
  claim every row in 0..rows {
    every lane in 0..lanes {
      wraps_to(
        (old sums)[row][lane] + Lane { shape, samples, start: row * stride, lane }.sum(run.steps),
        sums[row][lane],
      )
    }
  }

  // With few rows, each multiply would wait for the one before, so the halves are summed apart.
  is_narrow = rows < 12
  var others = [[i32(0); lanes]; rows]
  offsets = steps.offsets[run.first..run.end]
  for step, halves in steps.weights[run.first..run.end] {
    near = samples[offsets[step]..offsets[step] + (rows - 1) * stride + gap + 2 * (lanes / across)]
    add_half<across, rows>(halves[0], near, 0, stride, edit sums)
    if is_narrow {
      add_half<across, rows>(halves[1], near, gap, stride, edit others)
    } else {
      add_half<across, rows>(halves[1], near, gap, stride, edit sums)
    }

    prove every row in 0..rows {
      every lane in 0..lanes {
        wraps_to(
          (old sums)[row][lane]
            + Lane { shape, samples, start: row * stride, lane }.sum(run.steps[..step + 1]),
          sums[row][lane] +% others[row][lane],
        )
      }
    } by {
      step_is_added(Lane { shape, samples, start: row * stride, lane }, run.steps, step, near)
    }
  }

  add_rows<rows>(others, edit sums)
}

// Adds the products of a row of weights with the samples from `first`, and likewise for each row.
inline fn add_half<across, rows>(
  pairs: [Pair; lanes],
  near: [i16],
  first: Size,
  stride: Size,
  edit sums: [Row; rows],
) {
  proved require (rows - 1) * stride + first + 2 * (lanes / across) <= near.size
  claim every row in 0..rows {
    every lane in 0..lanes {
      at = row * stride + first + lane % (lanes / across) * 2
      wraps_to((old sums)[row][lane] + pair_sum(pairs[lane], near, at), sums[row][lane])
    }
  }

  share = lanes / across
  for row in 0..rows {
    proof mul_monotonic(row, rows - 1, stride)
    repeated = near[row * stride + first..][..2 * share]
    for lane in 0..lanes {
      (older, newer) = (repeated[lane % share * 2], repeated[lane % share * 2 + 1])
      sums[row][lane] = add_products(sums[row][lane], pairs[lane], older, newer)
    }
  }
}

inline fn add_rows<rows>(others: [Row; rows], edit sums: [Row; rows]) {
  claim every row in 0..rows {
    every lane in 0..lanes {
      sums[row][lane] == (old sums)[row][lane] +% others[row][lane]
    }
  }

  for row in 0..rows {
    for lane in 0..lanes { sums[row][lane] = sums[row][lane] +% others[row][lane] }
  }
}

// The even or the odd lanes of one row, and then those of another.
inline fn every_other<parity>(a: Row, b: Row) -> Row {
  claim every lane in 0..lanes {
    result[lane] == if lane < 8 { a[2 * lane + parity] } else { b[2 * lane + parity - lanes] }
  }

  var picked = [i32(0); lanes]
  for lane in 0..lanes {
    at = 2 * lane + parity
    picked[lane] = if at < lanes { a[at] } else { b[at - lanes] }
  }

  picked
}

inline fn add_neighbors(a: Row, b: Row) -> Row {
  claim every lane in 0..lanes {
    result[lane] == if lane < 8 { two_of(a, lane) } else { two_of(b, lane - 8) }
  }

  var sums = every_other<0>(a, b)
  odds = every_other<1>(a, b)
  for lane in 0..lanes { sums[lane] = sums[lane] +% odds[lane] }
  sums
}

inline fn add_fours(a: Row, b: Row, c: Row, d: Row) -> Row {
  claim every lane in 0..lanes { result[lane] == four_of([a, b, c, d][lane / 4], lane % 4) }

  add_neighbors(add_neighbors(a, b), add_neighbors(c, d))
}
