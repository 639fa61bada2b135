// Why no taps can leave a steady reading less far off than `least_error` says.

part of steady

// If `up` is even, this phase's taps lie in pairs on both sides of the middle one.
spec fn paired_phase(taps: Taps, up: Count) -> Int { (taps.delay + up / 2) % up }

proof fn paired_sum_is_even(taps: Taps, up: Count) {
  claim up % 2 == 1 or phase_sum(taps.values, up, paired_phase(taps, up)) % 2 == 0

  if up % 2 == 0 {
    pairs_are_even(taps, up, paired_phase(taps, up), (taps.delay + up / 2) / up)
  }
}

// The taps from number `tap` to its mirror image make this many pairs.
proof fn pairs_are_even(taps: Taps, up: Count, tap: Int, pairs: Int) {
  spec beyond = 2 * taps.delay - tap + up

  require tap >= 0, pairs >= 0, 2 * (tap + pairs * up) == 2 * taps.delay + up
  decreases pairs

  claim (phase_sum(taps.values, up, tap) - phase_sum(taps.values, up, beyond)) % 2 == 0

  if pairs > 0 {
    taps.mirror(tap)  // The outermost pair adds the same value twice.
    pairs_are_even(taps, up, tap + up, pairs - 1)
  }
}

// Any sum of coarse taps is also a sum of the finest.
proof fn Steady.coarser_is_no_better(self, sum: Int, bits: FractionBits, error: Int) {
  claim @is_sum_off_by(sum, bits, error) == @is_sum_off_by(sum << (30 - bits), 30, error)
}

// Of the sums that every phase could have, the nearest is the least far off.
proof fn Steady.best_is_least_off(self, best: Int, sum: Int, error: Int) {
  spec unit = 2 - @up % 2

  require best % unit == 0, sum % unit == 0
  require -unit * @up < 2 * (best * @up - (@gain << 30)) <= unit * @up
  require @is_sum_off_by(best, 30, error)

  claim @is_sum_off_by(sum, 30, error)

  prove sum == best or (sum - best) * @up >= unit * @up or (best - sum) * @up >= unit * @up
}
