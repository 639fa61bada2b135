// Works out float outputs when every sample is kept, in blocks of 64 neighboring ones.
//
// Output 8 * lane + row of a block is in that lane of that row. Each row then needs, for one tap,
// the samples that the next row needed for the tap before, so a tap costs one load of samples. To
// make that a plain load, the samples are dealt into eight planes:
//
//     0  8 16 ...
//     1  9 17 ...
//
// A piece seldom ends with a block. The block's sums are then kept as far as the samples that have
// come can settle them, and only its last few taps are gone through again for the next piece.

const lanes = 8
const block_size = lanes * lanes

// How many blocks arrive between two moves of the older samples to the start of their planes.
const blocks_per_move = 8

type Block = [[F64; lanes]; lanes]

// The rows of samples that a group of taps meets. Row r of a block gets `i + r` for tap i.
type Near = [[F64; lanes]; 2 * lanes - 1]

internal type FloatAdjacent {
  // The weights in groups of eight, oldest first. The first group begins with `unused` spare ones.
  weights: List<[F64; lanes]>,
  unused: Size,
  // The planes, one after another, and the place in each where the current block's windows begin.
  planes: List<F64>,
  column: Size = 0,
  // The current block's samples, of which `filled` have come.
  samples: [F64; block_size] = [0.0; block_size],
  filled: Size = 0,
  // Its sums over the first `settled` groups of weights.
  sums: Block = [[0.0; lanes]; lanes],
  settled: Size = 0,
}

internal fn FloatAdjacent.new(weights: [F64]) -> FloatAdjacent {
  groups = weights.size.ceil_div(lanes)
  unused = groups * lanes - weights.size
  var grouped = List.filled(groups, [0.0; lanes])
  for tap, weight in weights {
    grouped[(unused + tap) / lanes][(unused + tap) % lanes] = weight
  }

  planes = List.filled(lanes * (groups + blocks_per_move * lanes), 0.0)
  FloatAdjacent { weights: grouped, unused, planes }
}

// Takes the next samples, and appends an output for each.
internal fn FloatAdjacent.push(edit self, piece: [F64], edit out: List<F64>) {
  var at: Size = 0
  while at < piece.size {
    left = piece.size - at
    if @filled == 0 and left >= block_size {
      blocks = min(left / block_size, blocks_per_move - @column / lanes)
      @whole_blocks(piece[at..][..blocks * block_size], edit out)
      at += blocks * block_size
    } else if piece.size <= 2 and @weights.size - @settled <= lanes {
      out.push(@one_sample(piece[at]))
      at += 1
    } else {
      count = min(left, block_size - @filled)
      @part_of_block(piece[at..][..count], edit out)
      at += count
    }

    if @column == blocks_per_move * lanes {
      room = @room()
      for plane in 0..lanes {
        @planes.copy_items(plane * room + @column, plane * room, @weights.size)
      }

      @column = 0
    }
  }
}

fn FloatAdjacent.room(self) -> Size { @planes.size / lanes }

simd fn FloatAdjacent.whole_blocks(edit self, samples: [F64], edit out: List<F64>) {
  blocks = samples.size / block_size
  for block in 0..blocks {
    @deal(samples.chunk(block, block_size), @column + block * lanes)
  }

  for _ in 0..blocks {
    var sums = [[0.0; lanes]; lanes]
    @add_groups(0, @weights.size, edit sums)
    out.extend(in_order(sums))
    @column += lanes
  }
}

simd fn FloatAdjacent.part_of_block(edit self, samples: [F64], edit out: List<F64>) {
  filled = @filled + samples.size
  @samples[@filled..filled].copy_from(samples)
  @deal(@samples, @column)

  var sums = [[0.0; lanes]; lanes]
  if @settled > 0 { sums = copy @sums }
  settled = max(@weights.size - (block_size - filled).ceil_div(lanes), 0)
  @add_groups(@settled, settled, edit sums)
  @sums = sums

  // The outputs from `filled` on come from stale samples, and mean nothing.
  @add_groups(settled, @weights.size, edit sums)
  out.extend(in_order(sums)[@filled..filled])
  @settled = settled
  @advance(samples.size)
}

// Finishes one output by itself, which is quicker than the whole block if few taps are left. This
// has no lanes, but `simd` lets it use the processor's fused multiply-add.
simd fn FloatAdjacent.one_sample(edit self, sample: F64) -> F64 {
  (lane, row, room) = (@filled / lanes, @filled % lanes, @room())
  @samples[@filled] = sample
  @planes[row * room + @column + @weights.size + lane] = sample

  var sum = if @settled > 0 { @sums[row][lane] } else { 0.0 }
  for group in @settled..@weights.size {
    for i in 0..lanes {
      if group == 0 and i < @unused { continue }
      at = (row + i + 1) % lanes * room + @column + group + lane + (row + i + 1) / lanes
      sum = @planes[at].mul_add(@weights[group][i], sum)
    }
  }

  @advance(1)
  sum
}

inline fn FloatAdjacent.advance(edit self, count: Size) {
  @filled += count
  if @filled == block_size { (@filled, @settled, @column) = (0, 0, @column + lanes) }
}

// Puts a block's samples in the planes, after the older ones from `column` on.
inline fn FloatAdjacent.deal(edit self, samples: [F64], column: Size) {
  require samples.size == block_size

  var rows = [[0.0; lanes]; lanes]
  for row in 0..lanes {
    for lane in 0..lanes { rows[row][lane] = samples[lanes * row + lane] }
  }

  room = @room()
  edit to = @planes[column + @weights.size..][..(lanes - 1) * room + lanes]
  for plane in 0..lanes {
    for lane in 0..lanes { to[plane * room + lane] = rows[lane][plane] }
  }
}

// Adds the current block's products with these groups of weights.
inline fn FloatAdjacent.add_groups(self, first: Size, end: Size, edit sums: Block) {
  if first >= end { return }

  room = @room()
  planes = @planes[@column..][..(lanes - 1) * room + end + lanes]
  weights = @weights[..end]
  var near = [[0.0; lanes]; 2 * lanes - 1]
  for i in 1..lanes {
    for lane in 0..lanes { near[lanes - 1 + i][lane] = planes[i * room + first + lane] }
  }

  if first == 0 {
    add_group(planes[1..], room, weights[0], @unused, edit near, edit sums)
  }

  for group in max(first, 1)..end {
    add_group(planes[group + 1..], room, weights[group], 0, edit near, edit sums)
  }
}

inline fn add_group(
  planes: [F64],
  room: Size,
  weights: [F64],
  unused: Size,
  edit near: Near,
  edit sums: Block,
) {
  for i in 0..lanes - 1 {
    for lane in 0..lanes { near[i][lane] = near[lanes + i][lane] }
  }

  for i in 0..lanes {
    for lane in 0..lanes { near[lanes - 1 + i][lane] = planes[i * room + lane] }

    // A weight of 0 wouldn't do for an unused one, as it would let in a sample that isn't finite.
    if i < unused { continue }
    weight = weights[i]
    for row in 0..lanes {
      for lane in 0..lanes {
        sums[row][lane] = near[i + row][lane].mul_add(weight, sums[row][lane])
      }
    }
  }
}

inline fn in_order(sums: Block) -> [F64; block_size] {
  var outputs = [0.0; block_size]
  for row in 0..lanes {
    for lane in 0..lanes { outputs[lanes * row + lane] = sums[lane][row] }
  }

  outputs
}
