import random
import ./plain
import ./rate_request { Ratio }

test "the stated error is the worst that a steady reading has in the plain version" (seed: u32) {
  var rng = random.new(seed)
  taps = plain.any_taps(edit rng)
  steady = Steady { gain: rng.below(2), up: plain.any_ratio(edit rng).up }
  errors = [i16(-32_768), 32_767, i16.wrap(rng.next())].flat_map(reading => {
    out = plain.change_rate(taps, Ratio { up: steady.up, down: 1 }, :held, [reading])
    out.map(value => (value - steady.gain * reading).abs())
  })

  expect errors.max() == steady.error(taps)
}

test "a gain that's off by one part in 65,536 is exact only if it's high, as halves go up" {
  steady = Steady { gain: 1, up: 1 }
  errors = [i32(65_535), 65_536, 65_537, 65_538].map(tap => steady.error(Taps.mirrored([tap], 16)))
  expect errors == [1, 0, 0, 1]
}

test "the finest taps are fine enough for any `up` to 16,384" {
  for up in 1..=16_384 { expect Steady { gain: 1, up }.can_be_met_with(30) }
}
