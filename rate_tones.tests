// Tests that a rate change keeps the tones that it should, and makes only quiet false ones.

import math { tau }
import random
import ./helpers { changing, floats_changed, vibration_logger }
import ./plain
import ./tapped { RateChange, Ratio, design_rate_change }

fn sine(frequency: F64, rate: F64, size: Size) -> List<F64> {
  List.filled_by(size, k => 1000.0 * (tau * frequency * F64(k) / rate).sin())
}

// The samples have to hold a whole number of the frequency's cycles.
fn amplitude(samples: [F64], frequency: F64, rate: F64) -> F64 {
  var re = 0.0, im = 0.0
  for k, sample in samples {
    re += sample * (tau * frequency * F64(k) / rate).cos()
    im += sample * (tau * frequency * F64(k) / rate).sin()
  }

  2.0 * re.hypot(im) / F64(samples.size)
}

// How far each output is from a sine with this gain, leaving out those whose taps cover an end.
fn tone_errors(change: RateChange, frequency: F64, size: Size, gain: F64) -> List<F64> {
  out = floats_changed(change, sine(frequency, change.request.sample_rate, size))
  ideal = sine(frequency, change.output_rate(), out.size)
  margin = change.taps.delay / change.ratio.down + 2
  List.filled_by(out.size - 2 * margin, n => (out[margin + n] - gain * ideal[margin + n]).abs())
}

test "a kept tone comes out on time, and one that would fold onto it doesn't come out" {
  change = design_rate_change(vibration_logger())
  kept = floats_changed(change, sine(300.0, 25_600.0, 25_600))
  folded = floats_changed(change, sine(700.0, 25_600.0, 25_600))
  expected = sine(300.0, 1000.0, 1000)
  for n in 100..=899 {
    expect kept[n].is_near(expected[n], 12.0) and folded[n].abs() <= 0.5
  }
}

test "raising the rate shows no images" {
  out = floats_changed(
    design_rate_change(changing(100.0, 4, 1, 40.0, 60.0)),
    sine(30.0, 100.0, 1000),
  )
  expect out.size == 4000
  expect amplitude(out[1000..3000], 30.0, 400.0).is_near(1000.0, 12.0)
  for image in [70.0, 130.0, 170.0] { expect amplitude(out[1000..3000], image, 400.0) <= 1.0 }
}

// This looks only at what comes out. An odd tone keeps two false ones from landing together.
test "any tone makes no false one that's louder than was asked" (seed: u32) {
  var rng = random.new(seed)
  (up, down) = (rng.between(1, 6), rng.between(1, 6))
  rate = 240 * up / down
  db = 20.0 + 100.0 * rng.float()
  change = design_rate_change(changing(240.0, up, down, 0.3 * F64(min(240, rate)), db))
  frequency = 1 + 2 * rng.below(60)
  out = floats_changed(change, sine(F64(frequency), 240.0, 3 * 240))
  expect change.wait_seconds() < 1.0
  for other in 1..rate / 2 {
    if other == frequency { continue }
    expect amplitude(out[rate..2 * rate], F64(other), F64(rate)) <= 1000.0 * (10.0).pow(-db / 20.0)
  }
}

test "false tones add up, though each is quiet enough" {
  change = design_rate_change(changing(1.0, 1000, 1, 0.2, 80.0))
  errors = tone_errors(change, 0.07438, 200, 1.0)
  power = errors.sum(error => error * error) / F64(errors.size)
  expect change.taps.values.size == 17_255
  expect (10.0 * (power / 500_000.0).log10()).round() == -71.0
  expect errors.max().map(peak => (20.0 * (peak / 1000.0).log10()).round()) == -63.0
}

test "any tone's false tones are together at most `up` times as loud as one may be" (seed: u32) {
  var rng = random.new(seed)
  Ratio { up, down } = plain.any_ratio(edit rng)
  (edge, db) = (F64(min(up, down)) / 2.0, 40.0 + 80.0 * rng.float())
  change = design_rate_change(changing(F64(down), up, down, 0.6 * edge * rng.float(), db))
  frequency = F64(down) / 2.0 * rng.float()

  // From half of the lower rate upward, even the tone itself is false.
  gain = if frequency < edge {
    change.taps.gain(frequency / change.request.tap_rate())
  } else {
    0.0
  }

  size = change.taps.values.size / change.ratio.up + 10 * down
  limit = 1000.0 * F64(change.ratio.up) * (10.0).pow(-db / 20.0)
  expect tone_errors(change, frequency, size, gain).all(error => error <= limit)
}
