// Measures how far off taps leave a steady reading, both in steps of an integer, for exactness, and
// in decibels, for a rate change's ripple. It also levels taps, so that the reading isn't moved.
//
// An output's readings meet one tap in `up`, and those taps are its phase. A steady reading is
// multiplied by their sum, so each phase has to add up to `1 / up`, or to 0 to remove the reading.
// As in `Taps.mirrored`, a half is the middle tap and the ones that follow it.

part proofs/steady

import ./model { rounded }
import ./response { unevenness }
import ./taps { FractionBits, Taps, finest_bits }
import ./window { Count }

internal type Gain = Int where 0 <= it <= 1

// What a steady reading has to be multiplied by. A filter's `up` is 1.
internal data Steady { gain: Gain, up: Count }

// The most by which any steady 16-bit reading comes out wrong, at any output's moment.
internal fn Steady.error(self, taps: Taps) -> Size {
  claim (result == 0) == @is_met_by(taps)

  var worst: Size = 0
  for phase, sum in phase_sums(taps, @up) {
    invariant (worst == 0) == every done in 0..phase {
      @is_exact(phase_sum(taps.values, @up, done), taps.fraction_bits)
    }

    worst = max(worst, @error_of_sum(sum, taps.fraction_bits))
  }

  worst
}

// The most decibels by which a rate change moves a steady reading, at any output's moment. It's
// infinite if the reading is lost, or turned upside down.
internal fn error_db(taps: Taps, up: Count) -> F64 {
  claim every ripple_db: F64 {
    if ripple_db >= 0.0 { (result <= ripple_db) == is_within(taps, up, ripple_db) }
  }

  claim result >= 0.0

  scale = taps.scale(up)
  var worst = 0.0
  for phase, sum in phase_sums(taps, up) {
    invariant worst >= 0.0
    invariant every ripple_db: F64 {
      if ripple_db >= 0.0 {
        (worst <= ripple_db) == every done in 0..phase {
          is_sum_within(phase_sum(taps.values, up, done), scale, ripple_db)
        }
      }
    }

    error = unevenness(F64(sum) * scale)
    if error > worst { worst = error }
  }

  worst
}

// The phases that have no taps are all alike, so the first stands for them.
fn phase_sums(taps: Taps, up: Count) -> List<Int> {
  claim result.size == min(up, taps.values.size + 1)
  claim every phase, sum in result { sum == phase_sum(taps.values, up, phase) }

  var sums = List<Int>()
  for phase in 0..min(up, taps.values.size + 1) {
    var sum = 0, tap = phase
    while tap < taps.values.size {
      invariant tap >= 0
        and sum + phase_sum(taps.values, up, tap) == phase_sum(taps.values, up, phase)

      sum += taps.values[tap]
      tap += up
    }

    sums.push(sum)
  }

  sums
}

// The error grows with the reading, so it's worst at one end of the range.
fn Steady.error_of_sum(self, sum: Int, bits: FractionBits) -> Size {
  claim (result == 0) == @is_exact(sum, bits)

  excess = sum * @up - (@gain << bits)
  lowest = (-32_768 * excess + (1 << (bits - 1))) >> bits
  highest = (32_767 * excess + (1 << (bits - 1))) >> bits
  max(lowest.abs(), highest.abs())
}

// Unless `up` is a power of two, a sum can only come near `1 / up`. It takes up to 16 more bits
// than `up` has for rounding to hide the difference.
internal fn Steady.can_be_met_with(self, bits: FractionBits) -> Bool {
  @error_of_sum(@best_sum(bits), bits) == 0
}

// The `error` of the best taps that there could be, however many.
internal fn Steady.least_error(self) -> Size {
  claim @has_least_error(result)
  claim if result > 0 {
    every taps: Taps { not @is_met_by(taps) }
  }

  best = @best_sum(finest_bits)
  error = @error_of_sum(best, finest_bits)
  prove every taps: Taps {
    @is_sum_off_by(phase_sum(taps.values, @up, paired_phase(taps, @up)), taps.fraction_bits, error)
  } by {
    sum = phase_sum(taps.values, @up, paired_phase(taps, @up))
    paired_sum_is_even(taps, @up)
    @coarser_is_no_better(sum, taps.fraction_bits, error)
    @best_is_least_off(best, sum << (30 - taps.fraction_bits), error)
  }

  error
}

// Shares out what each phase's sum lacks in proportion to the window's `fades`. That's so smooth
// that the response hardly moves, except beside 0 Hz and its images.
internal fn Steady.level(self, edit half: [F64], fades: [F64]) {
  for offsets in @phases(half.size) {
    sum = offsets.sum(offset => F64(@copies(offset)) * half[offset])
    shares = offsets.sum(offset => F64(@copies(offset)) * fades[offset])
    lack = F64(@gain) / F64(@up) - sum
    for offset in offsets { half[offset] += lack * fades[offset] / shares }
  }
}

// Takes the `values` that a leveled half was rounded to, and restores each phase's sum. The taps
// that were nearest to rounding the other way do so, which adds the least error.
internal fn Steady.balance(self, edit values: [i32], half: [F64], bits: FractionBits) {
  for offsets in @phases(half.size) {
    var lack = @best_sum(bits) - offsets.sum(offset => @copies(offset) * values[offset])
    step = lack.sign()
    nearest_first =
      offsets.sorted_by(offset => F64(step) * (F64(values[offset]) - half[offset].ldexp(bits)))
    for offset in nearest_first {
      if lack.abs() < @copies(offset) { break }
      values[offset] += i32(step)
      lack -= step * @copies(offset)
    }

    // The innermost tap takes the rest, such as an odd step that no pair could.
    values[offsets[0]] += i32(lack / @copies(offsets[0]))
  }
}

// The sum nearest to the ideal that every phase can have. If `up` is even, one phase is made of
// mirrored pairs, so the sum has to be even too.
fn Steady.best_sum(self, bits: FractionBits) -> Int {
  unit = if @up % 2 == 0 { 2 } else { 1 }
  ((@gain << bits) + unit * @up / 2) / (unit * @up) * unit
}

// Where each phase's taps are in a half of this size. Two phases that mirror each other have the
// same offsets, and are listed once.
fn Steady.phases(self, size: Size) -> List<List<Int>> {
  var phases = List.filled(min(@up / 2 + 1, size), List<Int>())
  for offset in 0..size { phases[min(offset % @up, @up - offset % @up)].push(offset) }
  phases
}

// A tap counts twice in its phase's sum if its mirror image is in the same phase.
fn Steady.copies(self, offset: Int) -> Int {
  if offset > 0 and 2 * offset % @up == 0 { 2 } else { 1 }
}

// What it is to be within a ripple, and to be exact, for claims.

// True if no phase of a rate change multiplies a steady reading by more or less than this allows.
internal spec fn is_within(taps: Taps, up: Count, ripple_db: F64) -> Bool {
  every phase in 0..up {
    is_sum_within(phase_sum(taps.values, up, phase), taps.scale(up), ripple_db)
  }
}

internal spec fn is_sum_within(sum: Int, scale: F64, ripple_db: F64) -> Bool {
  Int.min_value() <= sum <= Int.max_value() and not (unevenness(F64(sum) * scale) > ripple_db)
}

internal spec fn Steady.is_met_by(self, taps: Taps) -> Bool {
  every phase in 0..@up {
    @is_exact(phase_sum(taps.values, @up, phase), taps.fraction_bits)
  }
}

// Adds up tap number `tap` and every `up`th one after it.
internal spec fn phase_sum(taps: [i32], up: Count, tap: Int) -> Int {
  decreases taps.size - tap

  if 0 <= tap < taps.size { phase_sum(taps, up, tap + up) + taps[tap] } else { 0 }
}

// True if taps with this sum give the lowest and the highest reading exactly.
spec fn Steady.is_exact(self, sum: Int, bits: FractionBits) -> Bool {
  rounded(sum * -32_768 * @up, bits) == @gain * -32_768
    and rounded(sum * 32_767 * @up, bits) == @gain * 32_767
}

// Then they give every reading between those exactly too.
internal proof fn Steady.gives_exactly(self, taps: Taps, phase: Int, reading: i16) {
  require @is_met_by(taps), 0 <= phase < @up
  claim rounded(phase_sum(taps.values, @up, phase) * reading * @up, taps.fraction_bits)
    == @gain * reading
}

// True if any taps at all leave some phase this far off, and there's a sum of the finest taps that
// every phase could have, and that's no further off.
internal spec fn Steady.has_least_error(self, error: Int) -> Bool {
  (every taps: Taps {
    any phase in 0..@up {
      @is_sum_off_by(phase_sum(taps.values, @up, phase), taps.fraction_bits, error)
    }
  })
    and any sum: Int {
      (@up % 2 == 1 or sum % 2 == 0) and not @is_sum_off_by(sum, 30, error + 1)
    }
}

// True if taps with this sum leave the lowest or the highest reading off by at least this much.
spec fn Steady.is_sum_off_by(self, sum: Int, bits: FractionBits, error: Int) -> Bool {
  (rounded(sum * -32_768 * @up, bits) - @gain * -32_768).abs() >= error
    or (rounded(sum * 32_767 * @up, bits) - @gain * 32_767).abs() >= error
}
