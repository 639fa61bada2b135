// Works out float outputs when only every nth sample is kept, with neighboring outputs in
// neighboring lanes.
//
// No samples are stored. Every output that's under way has a lane with its sum so far, and each
// sample is added to all of them as it comes. The samples from one output to the next are a period.
// When one ends, the sums move up a lane, and the one that leaves the last lane is the output. So a
// lane always has the same weights, one for each phase of the period.

part proofs/float_spaced

import ./float_model { Cursor, appends, output, sample_at, shows, sum_of, zero_products_stay_zero }
import ./model { kept_count }
import ./window { Count }

const lanes = 8

// This many rows of sums stay in registers while the samples go by.
const max_rows = 8

type Row = [F64; lanes]

// Some rows of lanes. The sums that leave one stage enter the next.
type Stage {
  sums: List<Row>,
  // The rows' weights for each phase, from the first that has any.
  weights: List<Row>,
  // An output starts in the last of these lanes. There are none after the first stage.
  starting_lanes: Size,
  // How many periods the output in the first lane has had. It's negative for a spare lane.
  first_age: ProofOnly<Int>,
}

// The phases of a period. Those before `first` are in no output's window, and a window begins at
// `start`.
data Period { size: Count, first: Size, start: Size }

internal type FloatSpaced {
  stages: List<Stage>,
  period: Period,
  phase: Size,
  pub readonly weights: ProofOnly<List<F64>>,
}
  claim @phase < @period.size and are_laid_out(@stages, Plan { weights: @weights, period: @period })

internal spec fn FloatSpaced.spacing(self) -> Count { @period.size }

// True if the next sample is number `now`, and each lane has its sum of the samples before that.
internal spec fn FloatSpaced.is_at(self, signal: [F64], now: Int) -> Bool {
  opaque
  plan = Plan { weights: @weights, period: @period }
  now + @period.size - 1 - @phase == kept_count(now, @period.size) * @period.size
    and every stage in @stages {
      plan.has_sums(stage.sums, stage.first_age, @phase, Cursor { signal, now })
    }
}

internal fn FloatSpaced.new(weights: [F64], spacing: Count) -> FloatSpaced {
  proved require weights.size >= 1
  claim identical(result.weights, weights) and result.spacing() == spacing and result.is_at([], 0)

  if not keeps_silence(weights) { panic("taps are finite") }
  under_way = weights.size.ceil_div(spacing)
  rows = under_way.ceil_div(lanes)
  period = Period {
    size: spacing,
    first: max(spacing - weights.size, 0),
    start: under_way * spacing - weights.size,
  }

  // Stages of nearly equal size leave none so small that its multiplies wait for each other.
  count = rows.ceil_div(max_rows)
  spare_lanes = rows * lanes - under_way
  spec plan = Plan { weights, period }
  stages = List.filled_by(count, number => {
    (first_row, end_row) = (number * rows / count, (number + 1) * rows / count)
    Stage.new(weights, period, first_row * lanes - spare_lanes, end_row - first_row)
  })

  proof stages_are_laid_out(stages, plan, rows, under_way)

  // The first sample ends a period.
  method = FloatSpaced { stages, period, phase: spacing - 1, weights: proof_only(weights) }
  proof starts_in_silence(method)
  method
}

// True if the silence before a signal leaves every sum at 0, which is where they start.
simd fn keeps_silence(weights: [F64]) -> Bool {
  claim if result { zero_products_stay_zero(weights) }

  weights.all(weight => (0.0).mul_add(weight, 0.0).bits() == 0)
}

fn Stage.new(weights: [F64], period: Period, first_age: Int, rows: Size) -> Stage {
  proved require period.first <= period.size
  spec plan = Plan { weights, period }
  claim result.first_age == first_age and result.sums.size == rows
  claim result.has_weights(plan) and result.is_clear()

  var table = List<Row>()
  table.reserve_exact((period.size - period.first) * rows)
  for phase in period.first..period.size {
    invariant table.size == (phase - period.first) * rows

    spec before = table
    for row in 0..rows {
      invariant every done in 0..row {
        plan.has_row(table[before.size + done], first_age + done * lanes, phase)
      }

      table.push(row_of(weights, period, first_age + row * lanes, phase))
    }
  }

  Stage {
    sums: List.filled(rows, [0.0; lanes]),
    weights: table,
    starting_lanes: max(1 - first_age, 0),
    first_age: proof_only(first_age),
  }
}

fn row_of(weights: [F64], period: Period, first_age: Int, phase: Size) -> Row {
  claim Plan { weights, period }.has_row(result, first_age, phase)

  var row = [0.0; lanes]
  for lane in 0..lanes {
    row[lane] = weights.get((first_age + lane) * period.size + phase - period.start) else 0.0
  }

  row
}

// Takes the samples from `next` on, and appends an output for each period that they end.
internal fn FloatSpaced.push(
  edit self,
  piece: [F64],
  edit out: List<F64>,
  next: ProofOnly<Cursor>,
) {
  spec spacing = old @spacing()
  spec first = kept_count(next.now, spacing)
  proved require @is_at(next.signal, next.now) and shows(piece, next.signal, next.now)
  claim identical(@weights, old @weights) and @spacing() == spacing
  claim @is_at(next.signal, next.now + piece.size)
  claim appends(
    out,
    old out,
    @weights,
    next.signal,
    first * spacing,
    spacing,
    kept_count(next.now + piece.size, spacing) - first,
  )

  spec before = self
  spec plan = Plan { weights: @weights, period: @period }

  done = out.size
  count = (@phase + piece.size) / @period.size
  phase = @phase + piece.size - count * @period.size
  spec end = Cursor { signal: next.signal, now: next.now + piece.size }
  out.grow_by(count, 0.0)
  edit passed = out[done..]
  for number, edit stage in @stages {
    invariant @stages.size == before.stages.size and passed.size == count
    invariant every i in number..@stages.size { identical(@stages[i], before.stages[i]) }
    invariant every i in 0..number {
      @stages[i].is_like(before.stages[i])
        and plan.has_sums(@stages[i].sums, @stages[i].first_age, phase, end)
    }

    invariant plan.are_passed(passed, age_after(before.stages, number), @phase, next)

    context: ProofOnly<Piece> = proof_only(Piece { weights: plan.weights, next })
    match stage.sums.size {
      1 => add_samples<1>(edit stage, @period, @phase, piece, edit passed, context)
      2 => add_samples<2>(edit stage, @period, @phase, piece, edit passed, context)
      3 => add_samples<3>(edit stage, @period, @phase, piece, edit passed, context)
      4 => add_samples<4>(edit stage, @period, @phase, piece, edit passed, context)
      5 => add_samples<5>(edit stage, @period, @phase, piece, edit passed, context)
      6 => add_samples<6>(edit stage, @period, @phase, piece, edit passed, context)
      7 => add_samples<7>(edit stage, @period, @phase, piece, edit passed, context)
      else => add_samples<8>(edit stage, @period, @phase, piece, edit passed, context)
    }
  }

  prove every n, sum in passed {
    identical(sum, output(@weights, next.signal, first * spacing + n * spacing))
  }

  @phase = phase
  proof model.kept_count_is_unique(end.now, spacing, first + count)
}

// `passed` has the sum that enters at the end of each period, and is given the one that leaves.
simd fn add_samples<rows>(
  edit stage: Stage,
  period: Period,
  first_phase: Size,
  piece: [F64],
  edit passed: [F64],
  context: ProofOnly<Piece>,
) {
  spec plan = Plan { weights: context.weights, period }
  spec next = context.next
  spec age = old stage.first_age
  spec last_phase = first_phase + piece.size - old passed.size * period.size
  require stage.sums.size == rows
  proved require stage.is_laid_out(plan)
    and first_phase < period.size
    and 0 <= last_phase < period.size
  proved require shows(piece, next.signal, next.now)
  proved require plan.has_sums(stage.sums, age, first_phase, next)
    and plan.are_passed(passed, age, first_phase, next)
  claim stage.is_like(old stage)
    and plan.has_sums(stage.sums, age, last_phase, next.after(piece.size))
  claim plan.are_passed(passed, age + rows * lanes, first_phase, next)

  var sums = [[0.0; lanes]; rows]
  for row in 0..rows {
    for lane in 0..lanes { sums[row][lane] = stage.sums[row][lane] }
  }

  // The piece begins partway through one period, and ends partway through another.
  head = min(piece.size, period.size - first_phase)
  add_period<rows>(stage, period, first_phase, piece[..head], edit sums, context)
  for number in 0..passed.size {
    invariant head == period.size - first_phase or passed.size == 0
    invariant if number == 0 {
      plan.has_sums(sums, age, first_phase + head, next.after(head))
    } else {
      plan.has_sums(sums, age, 0, next.after(head + (number - 1) * period.size))
    }

    invariant every n, sum in passed {
      plan.has_sum(
        sum,
        if n < number { age + rows * lanes } else { age },
        0,
        next.after((n + 1) * period.size - first_phase),
      )
    }

    if number > 0 {
      add_period<rows>(
        stage,
        period,
        0,
        piece[head..].chunk(number - 1, period.size),
        edit sums,
        proof_only(context.after(head + (number - 1) * period.size)),
      )
    }

    spec (entering, before) = (passed[number], sums)
    prove plan.has_sums(sums, age, period.size, next.after(head + number * period.size))
    move_up<rows>(edit passed[number], edit sums)
    proof period_ends(plan, age, next.after(head + number * period.size), entering, before, sums)
  }

  if passed.size > 0 {
    add_period<rows>(
      stage,
      period,
      0,
      piece[head + (passed.size - 1) * period.size..],
      edit sums,
      proof_only(context.after(head + (passed.size - 1) * period.size)),
    )
  }

  prove plan.has_sums(sums, age, last_phase, next.after(piece.size))
  for row in 0..rows {
    for lane in 0..lanes { stage.sums[row][lane] = sums[row][lane] }
  }
}

// Adds samples that are all in one period, from a phase on.
inline fn add_period<rows>(
  stage: Stage,
  period: Period,
  phase: Size,
  samples: [F64],
  edit sums: [Row; rows],
  context: ProofOnly<Piece>,
) {
  spec plan = Plan { weights: context.weights, period }
  spec next = context.next
  proved require stage.is_laid_out(plan)
    and stage.sums.size == rows
    and phase + samples.size <= period.size
  proved require shows(samples, next.signal, next.now)
    and plan.has_sums(sums, stage.first_age, phase, next)
  claim plan.has_sums(sums, stage.first_age, phase + samples.size, next.after(samples.size))

  // These are the samples before the newest output's window, and those in it.
  (early, late) = (
    samples.first_items(max(period.start - phase, 0)),
    samples.last_items(max(phase + samples.size - period.start, 0)),
  )
  spec (age, before, middle) = (stage.first_age, sums, phase + early.size)
  if period.first == 0 {
    add_phases<rows>(early, stage.weights[phase * rows..], edit sums)
    proof early_is_added(plan, stage, phase, next, early, before, sums)
  } else {
    proof early_is_unused(plan, stage, middle, next.after(early.size), sums)
  }

  prove plan.has_sums(sums, age, middle, next.after(early.size))
  if late.is_empty() { return }

  // Weights of 0 don't keep a lane clear, since a sample may not be finite.
  spec uncleared = sums
  if phase <= period.start { clear<rows>(stage.starting_lanes, edit sums) }
  spec cleared = sums
  add_phases<rows>(late, stage.weights[(phase + early.size - period.first) * rows..], edit sums)
  proof late_is_added(plan, stage, middle, next.after(early.size), late, uncleared, cleared, sums)
}

// Clears the first few lanes of the first row.
inline fn clear<rows>(count: Size, edit sums: [Row; rows]) {
  claim every row in 0..rows {
    every lane in 0..lanes {
      identical(
        sums[row][lane],
        if row == 0 and lane < count { 0.0 } else { (old sums)[row][lane] },
      )
    }
  }

  for lane in 0..lanes {
    sums[0][lane] = if lane < count { 0.0 } else { sums[0][lane] }
  }
}

// Moves each sum up a lane. `passed` goes into the first lane, and gets what was in the last.
inline fn move_up<rows>(edit passed: F64, edit sums: [Row; rows]) {
  claim identical(passed, (old sums)[rows - 1][lanes - 1])
    and are_moved_up(old passed, old sums, sums)

  (entering, before) = (passed, sums)
  passed = before[rows - 1][lanes - 1]
  for row in 0..rows {
    for lane in 0..lanes {
      sums[row][lane] = if lane > 0 {
        before[row][lane - 1]
      } else if row > 0 {
        before[row - 1][lanes - 1]
      } else {
        entering
      }
    }
  }
}

inline fn add_phases<rows>(samples: [F64], weights: [Row], edit sums: [Row; rows]) {
  require weights.size >= samples.size * rows
  claim are_added(old sums, sums, samples, weights, samples.size)

  for phase, sample in samples { add_phase<rows>(sample, weights, phase, edit sums) }
}

inline fn add_phase<rows>(sample: F64, weights: [Row], phase: Size, edit sums: [Row; rows]) {
  require weights.size >= (phase + 1) * rows
  claim every row in 0..rows {
    every lane in 0..lanes {
      identical(
        sums[row][lane],
        sample.mul_add(weights[phase * rows + row][lane], (old sums)[row][lane]),
      )
    }
  }

  for row in 0..rows {
    for lane in 0..lanes {
      sums[row][lane] = sample.mul_add(weights[phase * rows + row][lane], sums[row][lane])
    }
  }
}
