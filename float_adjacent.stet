// Works out float outputs when every sample is kept, in blocks of 64 neighboring ones.
//
// Output 8 * lane + row of a block is in that lane of that row. Each row then needs, for one tap,
// the samples that the next row needed for the tap before, so a tap costs one load of samples. To
// make that a plain load, the samples are dealt into eight planes:
//
//     0  8 16 ...
//     1  9 17 ...
//
// A piece seldom ends with a block. The block's sums are then kept as far as the samples that have
// come can settle them, and only its last few taps are gone through again for the next piece.

part proofs/float_adjacent

import ./float_model { Cursor, appends, output, sample_at, shows, sum_of }

const lanes = 8
const block_size = lanes * lanes

// How many blocks arrive between two moves of the older samples to the start of their planes.
const blocks_per_move = 8

type Block = [[F64; lanes]; lanes]

// The rows of samples that a group of taps meets. Row r of a block gets `i + r` for tap i.
type Near = [[F64; lanes]; 2 * lanes - 1]

internal type FloatAdjacent {
  // The weights in groups of eight, oldest first. The first group begins with `unused` spare ones.
  groups: List<[F64; lanes]>,
  unused: Size,
  // The planes, one after another, and the place in each where the current block's windows begin.
  planes: List<F64>,
  column: Size = 0,
  // The current block's samples, of which `filled` have come.
  samples: [F64; block_size] = [0.0; block_size],
  filled: Size = 0,
  // Its sums over the first `settled` groups of weights.
  sums: Block = [[0.0; lanes]; lanes],
  settled: Size = 0,
  // For claims: the weights as a plain list.
  pub readonly weights: ProofOnly<List<F64>>,
}
  claim are_grouped(@groups, @unused, @weights)
  claim @planes.size == lanes * (@groups.size + blocks_per_move * lanes)

// True if the next sample is number `now`, and all that's stored is right for the ones before it.
internal spec fn FloatAdjacent.is_at(self, signal: [F64], now: Int) -> Bool {
  @column < blocks_per_move * lanes and @has_come_to(Cursor { signal, now })
}

internal fn FloatAdjacent.new(weights: [F64]) -> FloatAdjacent {
  proved require weights.size >= 1
  claim identical(result.weights, weights) and result.is_at([], 0)

  count = weights.size.ceil_div(lanes)
  unused = count * lanes - weights.size
  var groups = List.filled(count, [0.0; lanes])
  for tap, weight in weights {
    invariant every done in 0..tap {
      identical(groups[(unused + done) / lanes][(unused + done) % lanes], weights[done])
    }

    groups[(unused + tap) / lanes][(unused + tap) % lanes] = weight
  }

  planes = List.filled(lanes * (count + blocks_per_move * lanes), 0.0)
  FloatAdjacent { groups, unused, planes, weights: proof_only(weights) }
}

// Takes the samples from `first` on, and appends an output for each.
internal fn FloatAdjacent.push(
  edit self,
  piece: [F64],
  edit out: List<F64>,
  first: ProofOnly<Cursor>,
) {
  proved require @is_at(first.signal, first.now) and shows(piece, first.signal, first.now)
  claim identical(@weights, old @weights) and @is_at(first.signal, first.now + piece.size)
  claim appends(out, old out, @weights, first.signal, first.now, 1, piece.size)

  var at: Size = 0
  while at < piece.size {
    invariant at <= piece.size
      and identical(@weights, old @weights)
      and @is_at(first.signal, first.now + at)

    left = piece.size - at
    next: ProofOnly<Cursor> = proof_only(first.after(at))
    if @filled == 0 and left >= block_size {
      blocks = min(left / block_size, blocks_per_move - @column / lanes)
      @whole_blocks(piece[at..][..blocks * block_size], edit out, next)
      at += blocks * block_size
    } else if piece.size <= 2 and @groups.size - @settled <= lanes {
      out.push(@one_sample(piece[at], next))
      at += 1
    } else {
      count = min(left, block_size - @filled)
      @part_of_block(piece[at..][..count], edit out, next)
      at += count
    }

    if @column == blocks_per_move * lanes { @move_back(proof_only(first.after(at))) }
  }
}

// Moves the samples that are still needed to the start of their planes.
inline fn FloatAdjacent.move_back(edit self, next: ProofOnly<Cursor>) {
  proved require @column == blocks_per_move * lanes and @has_come_to(next)
  claim identical(@weights, old @weights) and @is_at(next.signal, next.now)

  room = @room()
  for plane in 0..lanes {
    invariant every i in plane * room..@planes.size { identical(@planes[i], (old @planes)[i]) }
    invariant every done in 0..plane {
      every column in 0..@groups.size {
        identical(
          cell(@planes, room, done, column),
          cell(old @planes, room, done, @column + column),
        )
      }
    }

    @planes.copy_items(plane * room + @column, plane * room, @groups.size)
  }

  @column = 0
}

fn FloatAdjacent.room(self) -> Size { @planes.size / lanes }

simd fn FloatAdjacent.whole_blocks(
  edit self,
  samples: [F64],
  edit out: List<F64>,
  next: ProofOnly<Cursor>,
) {
  proved require @is_at(next.signal, next.now) and shows(samples, next.signal, next.now)
  proved require @filled == 0 and samples.size % block_size == 0
  proved require @column + samples.size / lanes <= blocks_per_move * lanes
  claim identical(@weights, old @weights) and @has_come_to(next.after(samples.size))
  claim appends(out, old out, @weights, next.signal, next.now, 1, samples.size)

  blocks = samples.size / block_size
  for block in 0..blocks {
    @deal(
      samples.chunk(block, block_size),
      @column + block * lanes,
      proof_only(next.after(block * block_size)),
      proof_only(block_size),
    )
  }

  for block in 0..blocks {
    var sums = [[0.0; lanes]; lanes]
    @add_groups(
      0,
      @groups.size,
      edit sums,
      proof_only(
        Progress {
          signal: next.signal,
          start: next.now + block * block_size,
          end: next.now + samples.size,
        }
      ),
    )
    out.extend(in_order(sums))
    @column += lanes
  }
}

simd fn FloatAdjacent.part_of_block(
  edit self,
  samples: [F64],
  edit out: List<F64>,
  next: ProofOnly<Cursor>,
) {
  proved require @is_at(next.signal, next.now) and shows(samples, next.signal, next.now)
  proved require 1 <= samples.size <= block_size - @filled
  claim identical(@weights, old @weights) and @has_come_to(next.after(samples.size))
  claim appends(out, old out, @weights, next.signal, next.now, 1, samples.size)

  filled = @filled + samples.size
  block: ProofOnly<Progress> = proof_only(
    Progress { signal: next.signal, start: next.now - @filled, end: next.now + samples.size }
  )
  @samples[@filled..filled].copy_from(samples)
  @deal(@samples, @column, proof_only(next.after(-@filled)), proof_only(filled))

  var sums = [[0.0; lanes]; lanes]
  if @settled > 0 { sums = copy @sums }
  settled = max(@groups.size - (block_size - filled).ceil_div(lanes), 0)
  @add_groups(@settled, settled, edit sums, block)
  @sums = sums

  // The outputs from `filled` on come from stale samples, and mean nothing.
  @add_groups(settled, @groups.size, edit sums, block)
  out.extend(in_order(sums)[@filled..filled])
  @settled = settled
  @advance(samples.size)
}

// Finishes one output by itself, which is quicker than the whole block if few taps are left. This
// has no lanes, but `simd` lets it use the processor's fused multiply-add.
simd fn FloatAdjacent.one_sample(edit self, sample: F64, next: ProofOnly<Cursor>) -> F64 {
  proved require @is_at(next.signal, next.now)
    and identical(sample, sample_at(next.signal, next.now))
  claim identical(@weights, old @weights) and @has_come_to(next.after(1))
  claim identical(result, output(@weights, next.signal, next.now))

  (lane, row, room) = (@filled / lanes, @filled % lanes, @room())
  spec origin = @origin(next.now)
  spec start = next.now + 1 - @weights.size
  @samples[@filled] = sample
  @planes[row * room + @column + @groups.size + lane] = sample
  proof one_is_dealt(old @planes, @planes, room, origin, next, row, @column + @groups.size + lane)

  var sum = if @settled > 0 { @sums[row][lane] } else { 0.0 }
  for group in @settled..@groups.size {
    invariant identical(sum, sum_of(@weights, next.signal, start, group * lanes - @unused))

    for i in 0..lanes {
      invariant identical(sum, sum_of(@weights, next.signal, start, group * lanes + i - @unused))

      if group == 0 and i < @unused { continue }
      at = (row + i + 1) % lanes * room + @column + group + lane + (row + i + 1) / lanes
      prove identical(
        cell(@planes, room, (row + i + 1) % lanes, @column + group + lane + (row + i + 1) / lanes),
        sample_at(next.signal, start + group * lanes + i - @unused),
      )
      sum = @planes[at].mul_add(@groups[group][i], sum)
    }
  }

  @advance(1)
  sum
}

inline fn FloatAdjacent.advance(edit self, count: Size) {
  @filled += count
  if @filled == block_size { (@filled, @settled, @column) = (0, 0, @column + lanes) }
}

// Puts a block's samples in the planes, after the older ones from `column` on. Only the first
// `count` have come.
inline fn FloatAdjacent.deal(
  edit self,
  samples: [F64],
  column: Size,
  start: ProofOnly<Cursor>,
  count: ProofOnly<Int>,
) {
  spec origin = start.now - (column + old @groups.size) * lanes
  require samples.size == block_size
  proved require 0 <= count <= block_size and column + lanes <= blocks_per_move * lanes
  proved require are_dealt(@planes, @room(), origin, start)
    and shows(samples[..count], start.signal, start.now)
  claim identical(self, FloatAdjacent { ..old self, planes: @planes })
    and @planes.size == (old @planes).size
  claim are_dealt(@planes, @room(), origin, start.after(count))

  var rows = [[0.0; lanes]; lanes]
  for row in 0..lanes {
    for lane in 0..lanes { rows[row][lane] = samples[lanes * row + lane] }
  }

  (room, first) = (@room(), column + @groups.size)
  edit to = @planes[first..][..(lanes - 1) * room + lanes]
  spec before = to
  for plane in 0..lanes {
    for lane in 0..lanes {
      invariant are_written(before, to, room, samples, plane * lanes + lane)

      spec last = to
      to[plane * room + lane] = rows[lane][plane]
      proof one_is_written(before, last, to, room, samples, plane, lane)
    }
  }

  proof block_is_dealt(old @planes, @planes, room, first, samples, start, count)
}

// Adds the current block's products with these groups of weights.
inline fn FloatAdjacent.add_groups(
  self,
  first: Size,
  end: Size,
  edit sums: Block,
  block: ProofOnly<Progress>,
) {
  spec origin = block.start - (@column + @groups.size) * lanes
  proved require first <= end <= @groups.size and @column + lanes <= blocks_per_move * lanes
  proved require are_dealt(@planes, @room(), origin, Cursor {
    signal: block.signal,
    now: block.end,
  })

  proved require block.has_sums(sums, @weights, first * lanes - @unused)
  claim block.has_sums(sums, @weights, end * lanes - @unused)

  if first >= end { return }

  room = @room()
  planes = @planes[@column..][..(lanes - 1) * room + end + lanes]
  groups = @groups[..end]
  var near = [[0.0; lanes]; 2 * lanes - 1]
  for i in 1..lanes {
    for lane in 0..lanes { near[lanes - 1 + i][lane] = planes[i * room + first + lane] }
  }

  prove every i in 1..lanes {
    block.has_row(near[lanes - 1 + i], @weights, first * lanes + i - 1 - @unused)
  } by {
    row_is_dealt(self, block, planes, first, i, near[lanes - 1 + i])
  }

  if first == 0 {
    add_group(
      planes[1..],
      room,
      groups[0],
      @unused,
      edit near,
      edit sums,
      proof_only(Group { block, weights: @weights, first_tap: -@unused }),
    )
  }

  for group in max(first, 1)..end {
    // The sums have had the earlier groups, and `near` has the first seven rows for this one.
    invariant block.has_sums(sums, @weights, group * lanes - @unused)
    invariant every i in 1..lanes {
      block.has_row(near[lanes - 1 + i], @weights, group * lanes + i - 1 - @unused)
    }

    proof group_is_dealt(self, block, planes, group + 1)
    add_group(
      planes[group + 1..],
      room,
      groups[group],
      0,
      edit near,
      edit sums,
      proof_only(Group { block, weights: @weights, first_tap: group * lanes - @unused }),
    )
  }
}

inline fn add_group(
  planes: [F64],
  room: Size,
  group_weights: [F64],
  unused: Size,
  edit near: Near,
  edit sums: Block,
  group: ProofOnly<Group>,
) {
  spec block = group.block
  spec weights = group.weights
  spec tap = group.first_tap
  proved require unused == max(-tap, 0) and group_weights.size == lanes
  proved require every i in unused..lanes {
    identical(group_weights[i], sample_at(weights, tap + i))
  }

  proved require block.has_planes(planes, room, weights, tap + lanes - 1)
  proved require block.has_sums(sums, weights, tap)
  proved require every i in 1..lanes { block.has_row(near[lanes - 1 + i], weights, tap + i - 1) }
  claim block.has_sums(sums, weights, tap + lanes)
  claim every i in 1..lanes {
    block.has_row(near[lanes - 1 + i], weights, tap + lanes + i - 1)
  }

  move_near(edit near)
  for i in 0..lanes {
    invariant every row in 0..lanes - 1 + i { block.has_row(near[row], weights, tap + row) }

    for lane in 0..lanes { near[lanes - 1 + i][lane] = planes[i * room + lane] }
    prove block.has_row(near[lanes - 1 + i], weights, tap + lanes - 1 + i)

    // A weight of 0 wouldn't do for an unused one, as it would let in a sample that isn't finite.
    if i < unused { continue }
    spec before = sums
    add_tap(near, i, group_weights[i], edit sums)
    proof tap_is_added(block, weights, tap, i, near, before, sums)
  }
}

// The last seven rows for one group are the first seven for the next.
inline fn move_near(edit near: Near) {
  claim every i in 0..lanes - 1 {
    every lane in 0..lanes { identical(near[i][lane], (old near)[lanes + i][lane]) }
  }

  for i in 0..lanes - 1 {
    for lane in 0..lanes { near[i][lane] = near[lanes + i][lane] }
  }
}

inline fn add_tap(near: Near, i: Size, weight: F64, edit sums: Block) {
  require i < lanes
  claim every row in 0..lanes {
    every lane in 0..lanes {
      identical(sums[row][lane], near[i + row][lane].mul_add(weight, (old sums)[row][lane]))
    }
  }

  for row in 0..lanes {
    for lane in 0..lanes {
      sums[row][lane] = near[i + row][lane].mul_add(weight, sums[row][lane])
    }
  }
}

inline fn in_order(sums: Block) -> [F64; block_size] {
  claim every n in 0..block_size { identical(result[n], sums[n % lanes][n / lanes]) }

  var outputs = [0.0; block_size]
  for row in 0..lanes {
    for lane in 0..lanes { outputs[lanes * row + lane] = sums[lane][row] }
  }

  outputs
}
