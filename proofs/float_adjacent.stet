// Why a block's sums are the plain ones, however its samples came.

part of float_adjacent

spec fn are_grouped(groups: [[F64; lanes]], unused: Int, weights: [F64]) -> Bool {
  0 <= unused < lanes
    and weights.size >= 1
    and groups.size * lanes == unused + weights.size
    and every group in 0..groups.size {
      every i in 0..lanes {
        group * lanes + i < unused
          or identical(groups[group][i], sample_at(weights, group * lanes + i - unused))
      }
    }
}

spec fn cell(planes: [F64], room: Int, plane: Int, column: Int) -> F64 {
  sample_at(planes, plane * room + column)
}

// True if the planes have the samples from number `origin` up to `end`, as far as they have room.
spec fn are_dealt(planes: [F64], room: Int, origin: Int, end: Cursor) -> Bool {
  every plane in 0..lanes {
    every column in 0..room {
      position = origin + column * lanes + plane
      position >= end.now
        or identical(cell(planes, room, plane, column), sample_at(end.signal, position))
    }
  }
}

// The number of the sample at the start of the planes, if the next one is number `now`.
spec fn FloatAdjacent.origin(self, now: Int) -> Int {
  now - @filled - (@column + @groups.size) * lanes
}

// A block whose first output is number `start`. The samples before `end` have come.
spec data Progress { signal: [F64], start: Int, end: Int }

// The sample that the first tap meets, for one of the block's outputs.
spec fn Progress.oldest(self, weights: [F64], number: Int) -> Int {
  @start + number + 1 - weights.size
}

// True if each output has its sum over this many taps, unless it needs a sample that hasn't come.
spec fn Progress.has_sums(self, sums: Block, weights: [F64], taps: Int) -> Bool {
  every row in 0..lanes {
    every lane in 0..lanes {
      oldest = @oldest(weights, lanes * lane + row)
      oldest + taps > @end or identical(sums[row][lane], sum_of(weights, @signal, oldest, taps))
    }
  }
}

// True if this is the sample that a tap meets in a lane of the first row, or that hasn't come.
spec fn Progress.is_sample(self, sample: F64, weights: [F64], tap: Int, lane: Int) -> Bool {
  position = @oldest(weights, lanes * lane) + tap
  position >= @end or identical(sample, sample_at(@signal, position))
}

spec fn Progress.has_row(self, row: [F64; lanes], weights: [F64], tap: Int) -> Bool {
  every lane in 0..lanes { @is_sample(row[lane], weights, tap, lane) }
}

// True if the planes begin with the rows for eight taps.
spec fn Progress.has_planes(
  self,
  planes: [F64],
  room: Int,
  weights: [F64],
  first_tap: Int,
) -> Bool {
  every plane in 0..lanes {
    every lane in 0..lanes {
      @is_sample(cell(planes, room, plane, lane), weights, first_tap + plane, lane)
    }
  }
}

spec data Group { block: Progress, weights: [F64], first_tap: Int }

// Like `is_at`, but the planes may be full.
spec fn FloatAdjacent.has_come_to(self, next: Cursor) -> Bool {
  block = Progress { signal: next.signal, start: next.now - @filled, end: next.now }
  @column % lanes == 0
    and @filled < block_size
    and @column * lanes + @filled <= blocks_per_move * block_size
    and are_dealt(@planes, @room(), @origin(next.now), next)
    and (every i in 0..@filled {
      identical(@samples[i], sample_at(next.signal, block.start + i))
    })
    and (@settled == 0
      or @filled > 0
        and @settled * lanes + block_size <= @groups.size * lanes + @filled
        and block.has_sums(@sums, @weights, @settled * lanes - @unused))
}

// What's stored depends only on the samples that have come.
internal proof fn FloatAdjacent.stays_at(self, signal: [F64], longer: [F64], now: Int) {
  require @is_at(signal, now), float_model.agree(signal, longer, now)
  claim @is_at(longer, now)

  (block, taps) =
    (Progress { signal: longer, start: now - @filled, end: now }, @settled * lanes - @unused)
  prove every row in 0..lanes {
    every lane in 0..lanes {
      oldest = block.oldest(@weights, lanes * lane + row)
      oldest + taps > now
        or identical(sum_of(@weights, signal, oldest, taps), sum_of(@weights, longer, oldest, taps))
    }
  }
}

proof fn one_is_dealt(
  before: [F64],
  after: [F64],
  room: Int,
  origin: Int,
  next: Cursor,
  row: Int,
  at: Int,
) {
  require 0 <= row < lanes,
    0 <= at < room,
    row * room + at < before.size,
    next.now == origin + at * lanes + row
  require identical(after, before.with_item_at(row * room + at, sample_at(next.signal, next.now)))
  require are_dealt(before, room, origin, next)
  claim are_dealt(after, room, origin, next.after(1))
}

// True if the first `count` of a block's samples have been written, a plane at a time.
spec fn are_written(before: [F64], after: [F64], room: Int, samples: [F64], count: Int) -> Bool {
  before.size == after.size and every plane in 0..lanes {
    every column in 0..room {
      is_written = column < lanes and plane * lanes + column < count
      identical(
        cell(after, room, plane, column),
        if is_written {
          sample_at(samples, lanes * column + plane)
        } else {
          cell(before, room, plane, column)
        },
      )
    }
  }
}

proof fn one_is_written(
  before: [F64],
  last: [F64],
  after: [F64],
  room: Int,
  samples: [F64],
  row: Int,
  at: Int,
) {
  require 0 <= row < lanes, 0 <= at < lanes, room >= lanes, row * room + at < last.size
  require identical(after, last.with_item_at(row * room + at, sample_at(samples, lanes * at + row)))
  require are_written(before, last, room, samples, row * lanes + at)
  claim are_written(before, after, room, samples, row * lanes + at + 1)
}

proof fn block_is_dealt(
  before: [F64],
  after: [F64],
  room: Int,
  first: Int,
  samples: [F64],
  start: Cursor,
  count: Int,
) {
  spec end = first + (lanes - 1) * room + lanes
  spec origin = start.now - first * lanes

  require 0 <= first, first + lanes <= room, before.size == lanes * room, after.size == before.size
  require identical(after[..first], before[..first])
  require are_written(before[first..end], after[first..end], room, samples, block_size)
  require 0 <= count <= block_size,
    samples.size == block_size,
    shows(samples[..count], start.signal, start.now)
  require are_dealt(before, room, origin, start)

  claim are_dealt(after, room, origin, start.after(count))

  (old_part, new_part) = (before[first..end], after[first..end])
  prove every plane in 0..lanes {
    every column in 0..first {
      identical(cell(after, room, plane, column), cell(before, room, plane, column))
    }
  } by {
    if plane > 0 {
      prove identical(
        cell(new_part, room, plane - 1, room + column - first),
        cell(old_part, room, plane - 1, room + column - first),
      )
    }
  }
}

// True if `planes` runs from the block's column far enough for the rows in `column`.
spec fn FloatAdjacent.lends(self, block: Progress, planes: [F64], column: Int) -> Bool {
  origin = block.start - (@column + @groups.size) * lanes
  0 <= column
    and @column + column + lanes <= @room()
    and (lanes - 1) * @room() + column + lanes <= planes.size
    and @column + planes.size <= @planes.size
    and identical(planes, @planes[@column..@column + planes.size])
    and are_dealt(@planes, @room(), origin, Cursor { signal: block.signal, now: block.end })
}

proof fn group_is_dealt(method: FloatAdjacent, block: Progress, planes: [F64], column: Int) {
  spec tap = column * lanes - 1 - method.unused

  require method.lends(block, planes, column)

  claim block.has_planes(planes[column..], method.room(), method.weights, tap)
}

proof fn row_is_dealt(
  method: FloatAdjacent,
  block: Progress,
  planes: [F64],
  column: Int,
  plane: Int,
  row: [F64; lanes],
) {
  require method.lends(block, planes, column), 0 <= plane < lanes
  require every lane in 0..lanes {
    identical(row[lane], cell(planes[column..], method.room(), plane, lane))
  }

  claim block.has_row(row, method.weights, column * lanes + plane - 1 - method.unused)

  group_is_dealt(method, block, planes, column)
}

proof fn tap_is_added(
  block: Progress,
  weights: [F64],
  first_tap: Int,
  i: Int,
  near: Near,
  before: Block,
  after: Block,
) {
  spec tap = first_tap + i

  require 0 <= i < lanes, tap >= 0, block.has_sums(before, weights, tap)
  require every row in 0..lanes + i { block.has_row(near[row], weights, first_tap + row) }
  require every row in 0..lanes {
    every lane in 0..lanes {
      identical(
        after[row][lane],
        near[i + row][lane].mul_add(sample_at(weights, tap), before[row][lane]),
      )
    }
  }

  claim block.has_sums(after, weights, tap + 1)
}
