// Works out integer outputs that are far apart, with neighboring outputs in neighboring lanes.
//
// The samples from one output to the next are a period. Every output that's under way has a lane,
// which weighs a period's samples and adds the result to that output's total. A lane is for the
// output that's a fixed number of periods ahead, so its weights never change, and several periods
// can share one load of them. Only the current period's samples are stored.
//
// This file runs the lanes, and distant_layout.stet gives them their weights.

part distant_layout, proofs/distant, proofs/distant_layout

import ./digits {
  Shift, digit_bits, higher_digits, is_light, load_of, lowest_digit, max_digits, max_load,
}
import ./model { Cursor, output, sample_at, sum_from }
import ./output_range { is_in_range, output_is_in_range }
import ./pairs { Pair, add_products, high, lanes, low, pair, pair_sum, wraps_to, wraps_to_int }
import ./taps { FractionBits, Taps }
import ./window { Count }

const max_periods = 6

// The sums in half of a row, for each period that's being weighed.
type Chunk = [[i32; chunk_size]; max_periods]

internal type Distant {
  // How many of a period's latest samples have weights. It's even.
  pub readonly window_size: Count,
  pub readonly spacing: Count,
  pub readonly taps: ProofOnly<Taps>,
  fraction_bits: FractionBits,
  stretches: List<Stretch>,
  // The totals for the next output and those after it. The last `max_periods` are always 0.
  totals: List<Int>,
  // Working space.
  sums: List<Chunk>,
}
  claim @fraction_bits == @taps.fraction_bits and is_in_range(@taps)
  claim are_laid_out(@stretches, Plan {
    taps: @taps.values,
    spacing: @spacing,
    window_size: @window_size,
  })
  claim every stretch in @stretches { stretch.fits(@sums.size, @totals.size) }
  claim @window_size >= min(@spacing, @taps.values.size)
  claim (@totals.size - 2 * max_periods) * @spacing >= @taps.values.size

// True if the next output is the one for sample `now`, and each total has all that the periods
// before that one add to its output.
internal spec fn Distant.is_at(self, signal: [i16], now: Int) -> Bool {
  opaque
  every ahead, total in @totals {
    wraps_to_int(
      sum_from(@taps.values, signal, now + ahead * @spacing, (ahead + 1) * @spacing),
      total,
    )
  }
}

internal fn Distant.new(taps: Taps, spacing: Count) -> Distant {
  proved require is_in_range(taps)
  claim result.taps == taps and result.spacing == spacing and result.is_at([], 0)

  window_size = min(spacing, taps.values.size).round_up(2)
  under_way = taps.values.size.ceil_div(spacing)
  stretches = List.filled_by(window_size.ceil_div(max_stretch), number => {
    stretch_of(taps, spacing, window_size, number)
  })

  chunks = stretches.map(stretch => stretch.chunks()).max() else 0
  distant = Distant {
    window_size,
    spacing,
    taps: proof_only(taps),
    fraction_bits: taps.fraction_bits,
    stretches,
    totals: List.filled(under_way + 2 * chunk_size + max_periods, 0),
    sums: List.filled(chunks, [[i32(0); chunk_size]; max_periods]),
  }

  proof starts_in_silence(distant)
  distant
}

// Appends an output for each of `count` periods, whose windows begin at samples 0, spacing,
// 2 * spacing and so on. The first is the output for sample `now` of the signal.
internal fn Distant.filter(
  edit self,
  samples: [i16],
  count: Size,
  edit out: List<i32>,
  next: ProofOnly<Cursor>,
) {
  proved require @is_at(next.signal, next.now)
    and samples.size >= (count - 1) * @spacing + @window_size
  proved require model.shows(
    samples,
    next.signal,
    next.now + 1 - @window_size,
    (count - 1) * @spacing + @window_size,
  )
  claim @taps == old @taps and @spacing == old @spacing and @window_size == old @window_size
  claim @is_at(next.signal, next.now + count * @spacing)
  claim model.appends(out, old out, @taps, next.signal, next.now, @spacing, count)

  var done: Size = 0
  while done < count {
    // Each batch of periods leaves the totals ready for the next.
    invariant @is_at(next.signal, next.now + done * @spacing)

    // Halving makes the last two batches about equal. A full one could leave a batch so small that
    // it had too few sums to keep the multiplier busy.
    left = count - done
    periods = if left <= max_periods { left } else { min(left / 2, max_periods) }
    from = samples[done * @spacing..]
    first: ProofOnly<Cursor> =
      proof_only(Cursor { signal: next.signal, now: next.now + done * @spacing })
    proof mul_monotonic(done + periods, count, @spacing)
    prove model.shows(
      from,
      first.signal,
      first.now + 1 - @window_size,
      (periods - 1) * @spacing + @window_size,
    )
    match periods {
      1 => @add_periods<1>(from, edit out, first)
      2 => @add_periods<2>(from, edit out, first)
      3 => @add_periods<3>(from, edit out, first)
      4 => @add_periods<4>(from, edit out, first)
      5 => @add_periods<5>(from, edit out, first)
      else => @add_periods<6>(from, edit out, first)
    }

    done += periods
  }
}

simd fn Distant.add_periods<periods>(
  edit self,
  samples: [i16],
  edit out: List<i32>,
  next: ProofOnly<Cursor>,
) {
  proved require 1 <= periods <= max_periods and @is_at(next.signal, next.now)
  proved require samples.size >= (periods - 1) * @spacing + @window_size
  proved require model.shows(
    samples,
    next.signal,
    next.now + 1 - @window_size,
    (periods - 1) * @spacing + @window_size,
  )
  claim @taps == old @taps and @spacing == old @spacing and @window_size == old @window_size
  claim @is_at(next.signal, next.now + periods * @spacing)
  claim model.appends(out, old out, @taps, next.signal, next.now, @spacing, periods)

  spec plan = Plan { taps: @taps.values, spacing: @spacing, window_size: @window_size }
  spec before = self
  for number, stretch in @stretches {
    // Each total has gained its products with the stretches so far, in all of these periods.
    invariant every ahead, total in @totals {
      wraps_to_int(
        before.totals[ahead]
          + plan.progress(next, ahead, periods, number * max_stretch)
          - plan.progress(next, ahead, periods, 0),
        total,
      )
    }

    spec batch = Batch {
      signal: next.signal,
      start: next.now + 1 - @window_size + stretch.first,
      spacing: @spacing,
    }

    proof stretch_is_laid_out(@stretches, plan, number)
    from = samples[stretch.first..]
    stretch.weigh<periods>(from, @spacing, edit @sums, proof_only(batch))
    stretch.add_layers<periods>(@sums, edit @totals, proof_only(batch))
    prove every ahead, total in @totals {
      wraps_to_int(
        before.totals[ahead]
          + plan.progress(next, ahead, periods, (number + 1) * max_stretch)
          - plan.progress(next, ahead, periods, 0),
        total,
      )
    } by {
      stretch_makes_progress(stretch, plan, number, next, ahead, periods)
    }
  }

  spec summed = @totals
  prove every ahead, total in summed {
    wraps_to_int(plan.settled(next, ahead, periods), total)
  } by {
    periods_are_added(before, next, ahead, periods, total)
  }

  var outputs = [i32(0); periods]
  for period, total in @totals[..periods] {
    invariant every done in 0..period {
      outputs[done] == output(@taps, next.signal, next.now + done * @spacing)
    }

    proof total_is_exact(@taps, next.signal, next.now + period * @spacing, total)
    proof output_is_in_range(@taps, next.signal, next.now + period * @spacing)
    outputs[period] = i32.wrap((total +% (1 << (@fraction_bits - 1))) >> @fraction_bits)
  }

  out.extend(outputs)
  @totals.copy_items(periods, 0, @totals.size - periods)
  proof totals_move_on(self, summed, next, periods)
}

// Works out every lane's sum for each period.
inline fn Stretch.weigh<periods>(
  self,
  samples: [i16],
  spacing: Count,
  edit sums: [Chunk],
  batch: ProofOnly<Batch>,
) {
  proved require 1 <= periods <= max_periods and @is_sound() and batch.spacing == spacing
  proved require samples.size >= (periods - 1) * spacing + @source.size
  proved require every panel in @panels { panel.first_chunk + 2 * panel.rows <= sums.size }
  proved require model.shows(
    samples,
    batch.signal,
    batch.start,
    (periods - 1) * spacing + @source.size,
  )
  claim @source.chunks <= sums.size
  claim every chunk in 0..@source.chunks { batch.gives(sums[chunk], @source, chunk, periods) }

  for number, panel in @panels {
    invariant every chunk in 0..end_of(@panels[..number]) {
      batch.gives(sums[chunk], @source, chunk, periods)
    }

    if panel.rows == 2 {
      panel.weigh<2, periods>(samples, spacing, edit sums[panel.first_chunk..], @source, batch)
    } else {
      panel.weigh<3, periods>(samples, spacing, edit sums[panel.first_chunk..], @source, batch)
    }
  }
}

inline fn Panel.weigh<rows, periods>(
  self,
  samples: [i16],
  spacing: Count,
  edit out: [Chunk],
  source: ProofOnly<Source>,
  batch: ProofOnly<Batch>,
) {
  require out.size >= 2 * rows
  proved require 1 <= periods <= max_periods and @rows == rows and batch.spacing == spacing
  proved require samples.size >= (periods - 1) * spacing + source.size
  proved require source.size % 2 == 0 and @has(source.digits, source.size)
  proved require model.shows(
    samples,
    batch.signal,
    batch.start,
    (periods - 1) * spacing + source.size,
  )
  claim every half in 0..2 * rows { batch.gives(out[half], source, @first_chunk + half, periods) }

  pairs = @weights.size / rows
  near = samples[..(periods - 1) * spacing + 2 * pairs]
  var sums = [[i32(0); lanes]; periods * rows]
  for i in 0..pairs {
    invariant every at in 0..periods * rows {
      every lane in 0..lanes {
        wraps_to(
          batch.sum(
            source.lane(@first_chunk * chunk_size + at % rows * lanes + lane),
            at / rows,
            2 * i,
          ),
          sums[at][lane],
        )
      }
    }

    spec before = sums
    add_pair<rows, periods>(@weights, i, near, spacing, edit sums)
    prove every at in 0..periods * rows {
      every lane in 0..lanes {
        wraps_to(
          batch.sum(
            source.lane(@first_chunk * chunk_size + at % rows * lanes + lane),
            at / rows,
            2 * (i + 1),
          ),
          sums[at][lane],
        )
      }
    } by {
      mul_monotonic(at / rows, periods - 1, spacing)
      pair_is_added(self, source, batch, near, at % rows, lane, at / rows, i)
    }
  }

  store<rows, periods>(sums, edit out)
}

// Adds the products with pair number `i` of each period's samples.
inline fn add_pair<rows, periods>(
  weights: [[Pair; lanes]],
  i: Size,
  near: [i16],
  spacing: Count,
  edit sums: [[i32; lanes]; periods * rows],
) {
  claim every at in 0..periods * rows {
    every lane in 0..lanes {
      wraps_to(
        (old sums)[at][lane] + pair_sum(
          pair_in(weights, rows, at % rows * lanes + lane, i),
          near,
          at / rows * spacing + 2 * i,
        ),
        sums[at][lane],
      )
    }
  }

  for at in 0..periods * rows {
    (period, row) = (at / rows, at % rows)
    (first, second) = (near[period * spacing + 2 * i], near[period * spacing + 2 * i + 1])
    for lane in 0..lanes {
      sums[at][lane] = add_products(sums[at][lane], weights[i * rows + row][lane], first, second)
    }
  }
}

inline fn store<rows, periods>(sums: [[i32; lanes]; periods * rows], edit out: [Chunk]) {
  require out.size >= 2 * rows
  claim every half in 0..2 * rows {
    every period in 0..periods {
      every lane in 0..chunk_size {
        out[half][period][lane] == sums[period * rows + half / 2][half % 2 * chunk_size + lane]
      }
    }
  }

  for period in 0..periods {
    for half in 0..2 * rows {
      for lane in 0..chunk_size {
        out[half][period][lane] = sums[period * rows + half / 2][half % 2 * chunk_size + lane]
      }
    }
  }
}

inline fn Stretch.add_layers<periods>(
  self,
  sums: [Chunk],
  edit totals: [Int],
  batch: ProofOnly<Batch>,
) {
  proved require 1 <= periods <= max_periods and @is_sound() and @source.chunks <= sums.size
  proved require @layers_fit(totals.size)
  proved require every chunk in 0..@source.chunks {
    batch.gives(sums[chunk], @source, chunk, periods)
  }

  claim every ahead, total in totals {
    wraps_to_int((old totals)[ahead] + batch.gain(@layers, @source, ahead, periods), total)
  }

  for number, layer in @layers {
    chunks = sums[layer.first_chunk..][..layer.chunks]
    add_layer<periods>(chunks, layer.shift, edit totals[layer.ahead..])
    prove every ahead, total in totals {
      wraps_to_int(
        (old totals)[ahead] + batch.gain(@layers[..number + 1], @source, ahead, periods),
        total,
      )
    } by {
      layer_is_weighed(self, number, sums, batch, ahead, periods, periods)
      if ahead < layer.ahead { nothing_moves_in(chunks, ahead - layer.ahead, periods) }
    }
  }
}

// A lane of period p is for the output p further on, so each period's sums are moved up p lanes.
// The limit on the taps keeps an output's sum within an Int, so if a total wraps, it wraps back.
inline fn add_layer<periods>(chunks: [Chunk], shift: Shift, edit totals: [Int]) {
  proved require 1 <= periods <= max_periods and (chunks.size + 1) * chunk_size <= totals.size
  claim every ahead, total in totals {
    wraps_to_int((old totals)[ahead] + (moved_in(chunks, ahead, periods) << shift), total)
  }

  var before = [[0; chunk_size]; periods]
  for number in 0..chunks.size + 1 {
    invariant are_sums_of(before, chunks, number - 1)
    invariant every ahead, total in totals {
      if ahead < number * chunk_size {
        wraps_to_int((old totals)[ahead] + (moved_in(chunks, ahead, periods) << shift), total)
      } else {
        total == (old totals)[ahead]
      }
    }

    sums = widened<periods>(chunks, number)
    var moved = [0; chunk_size]
    for period in 0..periods {
      invariant every lane in 0..chunk_size {
        moved[lane] == moved_in(chunks, number * chunk_size + lane, period)
      }

      add_moved(edit moved, before[period], sums[period], period)
    }

    add_shifted(edit totals.chunk(number, chunk_size), moved, shift)
    before = sums
  }

  prove every ahead in (chunks.size + 1) * chunk_size..totals.size {
    moved_in(chunks, ahead, periods) == 0
  }
}

// The sums of a chunk, or zeros after the last one.
inline fn widened<periods>(chunks: [Chunk], number: Size) -> [[Int; chunk_size]; periods] {
  proved require periods <= max_periods
  claim are_sums_of(result, chunks, number)

  var sums = [[0; chunk_size]; periods]
  if number < chunks.size {
    for period in 0..periods {
      for lane in 0..chunk_size { sums[period][lane] = Int(chunks[number][period][lane]) }
    }
  }

  sums
}

inline fn add_moved(
  edit moved: [Int; chunk_size],
  before: [Int; chunk_size],
  sums: [Int; chunk_size],
  up: Size,
) {
  proved require up < chunk_size
  claim every lane in 0..chunk_size {
    moved[lane]
      == (old moved)[lane]
        +% if lane >= up { sums[lane - up] } else { before[lane + chunk_size - up] }
  }

  for lane in 0..chunk_size {
    moved[lane] = moved[lane]
      +% if lane >= up { sums[lane - up] } else { before[lane + chunk_size - up] }
  }
}

inline fn add_shifted(edit totals: [Int], moved: [Int; chunk_size], shift: Shift) {
  require totals.size == chunk_size
  claim every lane in 0..chunk_size {
    wraps_to_int((old totals)[lane] + (moved[lane] << shift), totals[lane])
  }

  for lane in 0..chunk_size { totals[lane] = totals[lane] +% (moved[lane] <<% shift) }
}
