// Works out float outputs when only every nth sample is kept, with neighboring outputs in
// neighboring lanes.
//
// No samples are stored. Every output that's under way has a lane with its sum so far, and each
// sample is added to all of them as it comes. The samples from one output to the next are a period.
// When one ends, the sums move up a lane, and the one that leaves the last lane is the output. So a
// lane always has the same weights, one for each phase of the period.

import ./window { Count }

const lanes = 8

// This many rows of sums stay in registers while the samples go by.
const max_rows = 8

type Row = [F64; lanes]

// Some rows of lanes. The sums that leave one stage enter the next.
type Stage {
  sums: List<Row>,
  // The rows' weights for each phase, from the first that has any.
  weights: List<Row>,
  // An output starts in the last of these lanes. There are none after the first stage.
  starting_lanes: Size,
}

// The phases of a period. Those before `first` are in no output's window, and a window begins at
// `start`.
data Period { size: Count, first: Size, start: Size }

internal type FloatSpaced { stages: List<Stage>, period: Period, phase: Size }

internal fn FloatSpaced.new(weights: [F64], spacing: Count) -> FloatSpaced {
  under_way = weights.size.ceil_div(spacing)
  rows = under_way.ceil_div(lanes)
  period = Period {
    size: spacing,
    first: max(spacing - weights.size, 0),
    start: under_way * spacing - weights.size,
  }

  // Stages of nearly equal size leave none so small that its multiplies wait for each other.
  count = rows.ceil_div(max_rows)
  spare_lanes = rows * lanes - under_way
  stages = List.filled_by(count, number => {
    (first_row, end_row) = (number * rows / count, (number + 1) * rows / count)
    var table = List<Row>()
    table.reserve_exact((spacing - period.first) * (end_row - first_row))
    for phase in period.first..spacing {
      for row in first_row..end_row {
        var next = [0.0; lanes]
        for lane in 0..lanes {
          periods = row * lanes + lane - spare_lanes
          next[lane] = weights.get(periods * spacing + phase - period.start) else 0.0
        }

        table.push(next)
      }
    }

    Stage {
      sums: List.filled(end_row - first_row, [0.0; lanes]),
      weights: table,
      starting_lanes: if number == 0 { spare_lanes + 1 } else { 0 },
    }
  })

  // The first sample ends a period.
  FloatSpaced { stages, period, phase: spacing - 1 }
}

// Takes the next samples, and appends an output for each period that they end.
internal fn FloatSpaced.push(edit self, piece: [F64], edit out: List<F64>) {
  done = out.size
  count = (@phase + piece.size) / @period.size
  out.grow_by(count, 0.0)
  edit passed = out[done..]
  for edit stage in @stages {
    match stage.sums.size {
      1 => add_samples<1>(edit stage, @period, @phase, piece, edit passed)
      2 => add_samples<2>(edit stage, @period, @phase, piece, edit passed)
      3 => add_samples<3>(edit stage, @period, @phase, piece, edit passed)
      4 => add_samples<4>(edit stage, @period, @phase, piece, edit passed)
      5 => add_samples<5>(edit stage, @period, @phase, piece, edit passed)
      6 => add_samples<6>(edit stage, @period, @phase, piece, edit passed)
      7 => add_samples<7>(edit stage, @period, @phase, piece, edit passed)
      else => add_samples<8>(edit stage, @period, @phase, piece, edit passed)
    }
  }

  @phase = @phase + piece.size - count * @period.size
}

// `passed` has the sum that enters at the end of each period, and is given the one that leaves.
simd fn add_samples<rows>(
  edit stage: Stage,
  period: Period,
  first_phase: Size,
  piece: [F64],
  edit passed: [F64],
) {
  require stage.sums.size == rows

  var sums = [[0.0; lanes]; rows]
  for row in 0..rows {
    for lane in 0..lanes { sums[row][lane] = stage.sums[row][lane] }
  }

  // The piece begins partway through one period, and ends partway through another.
  head = min(piece.size, period.size - first_phase)
  add_period<rows>(stage, period, first_phase, piece[..head], edit sums)
  for number in 0..passed.size {
    if number > 0 {
      add_period<rows>(stage, period, 0, piece[head..].chunk(number - 1, period.size), edit sums)
    }

    move_up<rows>(edit passed[number], edit sums)
  }

  if passed.size > 0 {
    add_period<rows>(stage, period, 0, piece[head + (passed.size - 1) * period.size..], edit sums)
  }

  for row in 0..rows {
    for lane in 0..lanes { stage.sums[row][lane] = sums[row][lane] }
  }
}

// Adds samples that are all in one period, from a phase on.
inline fn add_period<rows>(
  stage: Stage,
  period: Period,
  phase: Size,
  samples: [F64],
  edit sums: [Row; rows],
) {
  // These are the samples before the newest output's window, and those in it.
  (early, late) = (
    samples.first_items(max(period.start - phase, 0)),
    samples.last_items(max(phase + samples.size - period.start, 0)),
  )
  if period.first == 0 {
    add_phases<rows>(early, stage.weights[phase * rows..], edit sums)
  }

  if late.is_empty() { return }

  // Weights of 0 don't keep a lane clear, since a sample may not be finite.
  if phase <= period.start {
    for lane in 0..lanes {
      sums[0][lane] = if lane < stage.starting_lanes { 0.0 } else { sums[0][lane] }
    }
  }

  add_phases<rows>(late, stage.weights[(phase + early.size - period.first) * rows..], edit sums)
}

// Moves each sum up a lane. `passed` goes into the first lane, and gets what was in the last.
inline fn move_up<rows>(edit passed: F64, edit sums: [Row; rows]) {
  (entering, before) = (passed, sums)
  passed = before[rows - 1][lanes - 1]
  for row in 0..rows {
    for lane in 0..lanes {
      sums[row][lane] = if lane > 0 {
        before[row][lane - 1]
      } else if row > 0 {
        before[row - 1][lanes - 1]
      } else {
        entering
      }
    }
  }
}

inline fn add_phases<rows>(samples: [F64], weights: [Row], edit sums: [Row; rows]) {
  require weights.size >= samples.size * rows

  for phase, sample in samples {
    for row in 0..rows {
      for lane in 0..lanes {
        sums[row][lane] = sample.mul_add(weights[phase * rows + row][lane], sums[row][lane])
      }
    }
  }
}
