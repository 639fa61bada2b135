// Why the sum that leaves the last lane is the plain one.

part of float_spaced

// The weights that a stream uses, and where its next samples are.
spec data Piece { weights: [F64], next: Cursor }

spec fn Piece.after(self, count: Int) -> Piece {
  Piece { weights: @weights, next: @next.after(count) }
}

spec data Plan { weights: [F64], period: Period }

// How many samples an output has had by a phase, if it has had `age` periods. It's not above 0 if
// the output hasn't started.
spec fn Plan.count(self, age: Int, phase: Int) -> Int { age * @period.size + phase - @period.start }

// A lane that has no output yet may hold anything.
spec fn Plan.has_sum(self, sum: F64, age: Int, phase: Int, next: Cursor) -> Bool {
  count = @count(age, phase)
  count <= 0 or identical(sum, sum_of(@weights, next.signal, next.now - count, count))
}

spec fn Plan.has_sums(self, sums: [Row], first_age: Int, phase: Int, next: Cursor) -> Bool {
  every row in 0..sums.size {
    every lane in 0..lanes {
      @has_sum(sums[row][lane], first_age + row * lanes + lane, phase, next)
    }
  }
}

// True if these are the sums that reach an age, at the end of each period after `next`.
spec fn Plan.are_passed(self, passed: [F64], age: Int, phase: Int, next: Cursor) -> Bool {
  every n, sum in passed {
    @has_sum(sum, age, 0, next.after((n + 1) * @period.size - phase))
  }
}

spec fn Plan.has_row(self, row: Row, first_age: Int, phase: Int) -> Bool {
  every lane in 0..lanes {
    identical(row[lane], sample_at(@weights, @count(first_age + lane, phase)))
  }
}

spec fn Plan.has_phase(self, table: [Row], rows: Int, first_age: Int, phase: Int) -> Bool {
  at = (phase - @period.first) * rows
  0 <= at
    and at + rows <= table.size
    and every row in 0..rows { @has_row(table[at + row], first_age + row * lanes, phase) }
}

spec fn Stage.has_weights(self, plan: Plan) -> Bool {
  @starting_lanes == max(1 - @first_age, 0) and every phase in plan.period.first..plan.period.size {
    plan.has_phase(@weights, @sums.size, @first_age, phase)
  }
}

spec fn Stage.is_clear(self) -> Bool {
  every row in @sums {
    every lane in 0..lanes { identical(row[lane], 0.0) }
  }
}

// Outputs start in the first row. If some phases have no weights, only one output is under way.
spec fn Stage.is_laid_out(self, plan: Plan) -> Bool {
  Period { size, first, start } = plan.period
  @has_weights(plan)
    and @first_age > -lanes
    and start < size
    and 1 <= @sums.size <= max_rows
    and plan.count(@first_age + @sums.size * lanes, 0) <= plan.weights.size
    and (first == 0 or first == start and @first_age + @sums.size * lanes <= 1)
}

// True if only the sums differ.
spec fn Stage.is_like(self, other: Stage) -> Bool {
  @sums.size == other.sums.size
    and identical(@weights, other.weights)
    and @starting_lanes == other.starting_lanes
    and @first_age == other.first_age
}

// The age of a sum that has been through this many stages. One that's about to enter hasn't
// started.
spec fn age_after(stages: [Stage], count: Int) -> Int {
  if stages.size == 0 { return 0 }
  if 1 <= count <= stages.size {
    stages[count - 1].first_age + stages[count - 1].sums.size * lanes
  } else {
    stages[0].first_age
  }
}

spec fn are_laid_out(stages: [Stage], plan: Plan) -> Bool {
  opaque
  age_after(stages, 0) <= 0
    and plan.count(age_after(stages, stages.size), 0) == plan.weights.size
    and plan.weights.size >= 1
    and every number, stage in stages {
      stage.is_laid_out(plan) and stage.first_age == age_after(stages, number)
    }
}

proof fn rows_are_shared(rows: Int, count: Int, number: Int) {
  require 0 <= number < count <= rows <= count * max_rows
  claim (number + 1) * rows / count - number * rows / count <= max_rows
  claim 0 <= number * rows / count < (number + 1) * rows / count <= rows
  claim count * rows / count == rows
}

proof fn stages_are_laid_out(stages: [Stage], plan: Plan, rows: Int, under_way: Int) {
  spec count = stages.size
  spec size = plan.weights.size
  spec spacing = plan.period.size

  require size >= 1, (under_way - 1) * spacing < size <= under_way * spacing
  require (rows - 1) * lanes < under_way <= rows * lanes, 1 <= count <= rows <= count * max_rows
  require plan.period.first == max(spacing - size, 0),
    plan.period.start == under_way * spacing - size
  require every number, stage in stages {
    stage.has_weights(plan)
      and stage.first_age == number * rows / count * lanes - (rows * lanes - under_way)
      and stage.sums.size == (number + 1) * rows / count - number * rows / count
  }

  claim are_laid_out(stages, plan)

  prove every number, stage in stages {
    stage.is_laid_out(plan) and stage.first_age == age_after(stages, number)
  } by {
    rows_are_shared(rows, count, number)
  }
}

proof fn starts_in_silence(method: FloatSpaced) {
  require zero_products_stay_zero(method.weights), method.phase == method.period.size - 1
  require every stage in method.stages { stage.is_clear() }
  claim method.is_at([], 0)

  plan = Plan { weights: method.weights, period: method.period }
  unfold are_laid_out(method.stages, plan)
  prove every stage in method.stages {
    plan.has_sums(stage.sums, stage.first_age, method.phase, Cursor { signal: [], now: 0 })
  } by {
    prove every row in 0..stage.sums.size {
      every lane in 0..lanes {
        plan.has_sum(
          stage.sums[row][lane],
          stage.first_age + row * lanes + lane,
          method.phase,
          Cursor { signal: [], now: 0 },
        )
      }
    } by {
      age = stage.first_age + row * lanes + lane
      float_model.silence_sums_to_nothing(
        method.weights,
        -plan.count(age, method.phase),
        plan.count(age, method.phase),
      )
    }
  }
}

// The sums depend only on the samples that have come.
internal proof fn FloatSpaced.stays_at(self, signal: [F64], longer: [F64], now: Int) {
  require @is_at(signal, now), float_model.agree(signal, longer, now)
  claim @is_at(longer, now)

  plan = Plan { weights: @weights, period: @period }
  prove every stage in @stages {
    plan.has_sums(stage.sums, stage.first_age, @phase, Cursor { signal: longer, now })
  } by {
    prove every row in 0..stage.sums.size {
      every lane in 0..lanes {
        plan.has_sum(stage.sums[row][lane], stage.first_age + row * lanes + lane, @phase, Cursor {
          signal: longer,
          now,
        })
      }
    } by {
      count = plan.count(stage.first_age + row * lanes + lane, @phase)
      float_model.same_sum(@weights, signal, longer, now - count, count, now)
    }
  }
}

// What one lane holds after the first `count` samples.
spec fn added(
  sum: F64,
  samples: [F64],
  weights: [Row],
  rows: Int,
  row: Int,
  lane: Int,
  count: Int,
) -> F64 {
  at = (count - 1) * rows + row
  if count <= 0 or not (0 <= at < weights.size and 0 <= lane < lanes) { return sum }
  sample_at(samples, count - 1)
    .mul_add(weights[at][lane], added(sum, samples, weights, rows, row, lane, count - 1))
}

spec fn are_added(before: [Row], after: [Row], samples: [F64], weights: [Row], count: Int) -> Bool {
  before.size == after.size and every row in 0..after.size {
    every lane in 0..lanes {
      identical(
        after[row][lane],
        added(before[row][lane], samples, weights, after.size, row, lane, count),
      )
    }
  }
}

// The stage's weights from a phase on.
spec fn Stage.weights_from(self, plan: Plan, phase: Int) -> [Row] {
  at = (phase - plan.period.first) * @sums.size
  if 0 <= at <= @weights.size { @weights[at..] } else { [] }
}

proof fn lane_goes_on(
  plan: Plan,
  stage: Stage,
  phase: Int,
  next: Cursor,
  samples: [F64],
  row: Int,
  lane: Int,
  more: Int,
) {
  spec count = plan.count(stage.first_age + row * lanes + lane, phase)
  spec sum = sum_of(plan.weights, next.signal, next.now - count, count)

  require stage.has_weights(plan), 0 <= row < stage.sums.size, 0 <= lane < lanes, count >= 0
  require plan.period.first <= phase, phase + samples.size <= plan.period.size
  require shows(samples, next.signal, next.now), 0 <= more <= samples.size

  claim identical(
    added(sum, samples, stage.weights_from(plan, phase), stage.sums.size, row, lane, more),
    sum_of(plan.weights, next.signal, next.now - count, count + more),
  )

  if more == 0 { return }
  lane_goes_on(plan, stage, phase, next, samples, row, lane, more - 1)
  (rows, last) = (stage.sums.size, phase + more - 1)
  prove plan.has_phase(stage.weights, rows, stage.first_age, last)
}

proof fn early_is_added(
  plan: Plan,
  stage: Stage,
  phase: Int,
  next: Cursor,
  samples: [F64],
  before: [Row],
  after: [Row],
) {
  require stage.is_laid_out(plan), plan.period.first == 0, phase >= 0, after.size == stage.sums.size
  require samples.size == 0 or phase + samples.size <= plan.period.start
  require shows(samples, next.signal, next.now), plan.has_sums(before, stage.first_age, phase, next)
  require are_added(before, after, samples, stage.weights_from(plan, phase), samples.size)
  claim plan.has_sums(after, stage.first_age, phase + samples.size, next.after(samples.size))

  prove every row in 0..after.size {
    every lane in 0..lanes {
      plan.has_sum(
        after[row][lane],
        stage.first_age + row * lanes + lane,
        phase + samples.size,
        next.after(samples.size),
      )
    }
  } by {
    age = stage.first_age + row * lanes + lane
    if age >= 1 and samples.size > 0 {
      lane_goes_on(plan, stage, phase, next, samples, row, lane, samples.size)
    }
  }
}

proof fn early_is_unused(plan: Plan, stage: Stage, phase: Int, next: Cursor, sums: [Row]) {
  require stage.is_laid_out(plan), plan.period.first > 0, sums.size == stage.sums.size
  claim if phase <= plan.period.start { plan.has_sums(sums, stage.first_age, phase, next) }
}

proof fn late_is_added(
  plan: Plan,
  stage: Stage,
  phase: Int,
  next: Cursor,
  samples: [F64],
  uncleared: [Row],
  before: [Row],
  after: [Row],
) {
  require stage.is_laid_out(plan), after.size == stage.sums.size, uncleared.size == after.size
  require plan.period.start <= phase, phase + samples.size <= plan.period.size
  require shows(samples, next.signal, next.now),
    plan.has_sums(uncleared, stage.first_age, phase, next)
  require are_added(before, after, samples, stage.weights_from(plan, phase), samples.size)
  require every row in 0..after.size {
    every lane in 0..lanes {
      is_cleared = phase == plan.period.start and row == 0 and lane < stage.starting_lanes
      identical(before[row][lane], if is_cleared { 0.0 } else { uncleared[row][lane] })
    }
  }

  claim plan.has_sums(after, stage.first_age, phase + samples.size, next.after(samples.size))

  prove every row in 0..after.size {
    every lane in 0..lanes {
      plan.has_sum(
        after[row][lane],
        stage.first_age + row * lanes + lane,
        phase + samples.size,
        next.after(samples.size),
      )
    }
  } by {
    age = stage.first_age + row * lanes + lane
    if age >= 0 {
      lane_goes_on(plan, stage, phase, next, samples, row, lane, samples.size)
    }
  }
}

spec fn are_moved_up(entering: F64, before: [Row], after: [Row]) -> Bool {
  before.size == after.size and every row in 0..after.size {
    every lane in 0..lanes {
      identical(
        after[row][lane],
        if lane > 0 {
          before[row][lane - 1]
        } else if row > 0 {
          before[row - 1][lanes - 1]
        } else {
          entering
        },
      )
    }
  }
}

// The end of one period is the start of the next, for an output that's a period older.
proof fn period_ends(
  plan: Plan,
  age: Int,
  next: Cursor,
  entering: F64,
  before: [Row],
  after: [Row],
) {
  require before.size >= 1, are_moved_up(entering, before, after)
  require plan.has_sum(entering, age, 0, next), plan.has_sums(before, age, plan.period.size, next)
  claim plan.has_sums(after, age, 0, next)
  claim plan.has_sum(before[before.size - 1][lanes - 1], age + before.size * lanes, 0, next)
}
