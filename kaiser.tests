import random
import ./spectrum

test "the Bessel function agrees with the published tables" {
  expect bessel_i0(0.0) == 1.0
  expect bessel_i0(1.0).is_near(1.266065877752, 1e-11)
  expect bessel_i0(5.0).is_near(27.239871823604, 1e-10)
  expect bessel_i0(10.0).is_near(2815.716628466, 1e-7)
  expect bessel_i0(30.0).is_near(7.81672297823977e11, 0.1)
}

// This is the low-pass example in Oppenheim and Schafer's Discrete-Time Signal Processing.
test "60 dB over a transition of a tenth needs a shape of 5.653, and an order near 37" {
  expect window_shape(60.0).is_near(5.653, 0.001)
  expect (2.0 * delay_for(60.0, 0.1)).ceil() == 37.0
}

test "a proposal keeps its ideal band, and has half the gain at its edges" {
  taps = propose([Band { low: 0.1, high: 0.3 }], 0.05, 40)
  expect taps.values.size == 81
  expect taps.gain(each(0.125, 0.2, 0.275)).is_near(1.0, 0.001)
  expect taps.gain(each(0.1, 0.3)).is_near(0.5, 0.001)
  expect taps.gain(each(0.0, 0.075, 0.325, 0.5)).is_near(0.0, 0.001)
}

test "a proposal of one tap has the bands' share of all frequencies" {
  expect propose([Band { low: 0.0, high: 0.125 }], 0.05, 0).weights() == [0.25]
}

// Rounding errors add up when the weights change slowly, as they do for a narrow band, or nearly
// repeat, as they do for an edge near a simple fraction of the sample rate.
fn any_band(edit rng: random.Rng, transition: F64) -> Band {
  center = if rng.chance(0.25) { 0.5 * rng.float() } else { F64(rng.between(0, 10)) / 20.0 }
  reach = transition * (0.5 + 3.0 * rng.float())
  (low, high) = (max(center - reach, 0.0), min(center + reach, 0.5))
  match rng.below(3) {
    0 => Band { low: 0.0, high }
    1 => Band { low, high: 0.5 }
    else => Band { low, high }
  }
}

test "coarse taps add no more error than the window leaves, at any length" (seed: u32) {
  var rng = random.new(seed)
  delay = 1 + rng.below(if rng.chance(0.25) { 500 } else { 16_000 })
  attenuation_db = 10.0 + 100.0 * rng.float()
  transition = (attenuation_db - 7.95) / (28.72 * F64(delay))
  ideal = [any_band(edit rng, transition)]
  steady: Steady? = each(none, some(Steady { gain: Int(ideal[0].low == 0.0), up: 1 }))
  taps = propose(ideal, transition, delay, usual_bits, steady)
  finest = propose(ideal, transition, delay, finest_bits, steady)
  difference = List.filled_by(delay + 1, i => {
    finest.values[delay + i] - (taps.values[delay + i] << (finest_bits - taps.fraction_bits))
  })

  // The extra tenth is for the tops of ripples, which may be between the points that a design
  // tries.
  limit = 1.1 * (10.0).pow(-attenuation_db / 20.0)
  _ = spectrum.scan(Taps.mirrored(difference, finest_bits), comb => {
    for gain in comb.gains { expect gain.abs() <= limit }
  })
}

test "a steady proposal's phases all have one sum, as near to the ideal as can be" (seed: u32) {
  var rng = random.new(seed)
  steady = Steady { gain: rng.below(2), up: 1 + rng.below(1 << rng.below(7)) }
  delay = max(steady.up / 2, 1) + rng.below(1 << rng.below(10))
  transition = min(100.0 * rng.float() / (28.72 * F64(delay)), 0.5 / F64(steady.up))
  taps = propose([any_band(edit rng, transition)], transition, delay, rng.between(14, 30), steady)

  var sums = List.filled(steady.up, 0)
  for tap, value in taps.values { sums[tap % steady.up] += value }
  expect sums.all(sum => sum == sums[0])
  miss = (sums.sum() - (steady.gain << taps.fraction_bits)).abs()
  expect miss <= if steady.up % 2 == 0 { steady.up } else { steady.up / 2 }
}

test "making a proposal steady hardly moves its gain away from 0 Hz" {
  ideal = [Band { low: 0.0, high: 0.01 }]
  usual = propose(ideal, 0.01, 119, finest_bits)
  leveled = propose(ideal, 0.01, 119, finest_bits, Steady { gain: 1, up: 1 })
  expect usual.gain(0.0) < 0.991 and leveled.gain(0.0) == 1.0
  for step in 10..=500 {
    frequency = F64(step) / 1000.0
    expect leveled.gain(frequency).is_near(usual.gain(frequency), 0.001)
  }
}

test "a steady proposal of one tap passes everything or nothing" {
  gain = each(0, 1)
  taps = propose([Band { low: 0.0, high: 0.125 }], 0.05, 0, each(14, 30), Steady { gain, up: 1 })
  expect taps.weights() == [F64(gain)]
}
