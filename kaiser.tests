test "the Bessel function agrees with the published tables" {
  expect bessel_i0(0.0) == 1.0
  expect bessel_i0(1.0).is_near(1.266065877752, 1e-11)
  expect bessel_i0(5.0).is_near(27.239871823604, 1e-10)
  expect bessel_i0(10.0).is_near(2815.716628466, 1e-7)
  expect bessel_i0(30.0).is_near(7.81672297823977e11, 0.1)
}

// This is the low-pass example in Oppenheim and Schafer's Discrete-Time Signal Processing.
test "60 dB over a transition of a tenth needs a shape of 5.653, and an order near 37" {
  expect window_shape(60.0).is_near(5.653, 0.001)
  expect (2.0 * delay_for(60.0, 0.1)).ceil() == 37.0
}

test "a proposal keeps its ideal band, and has half the gain at its edges" {
  taps = propose([Band { low: 0.1, high: 0.3 }], 0.05, 40)
  expect taps.values.size == 81
  expect taps.gain(each(0.125, 0.2, 0.275)).is_near(1.0, 0.001)
  expect taps.gain(each(0.1, 0.3)).is_near(0.5, 0.001)
  expect taps.gain(each(0.0, 0.075, 0.325, 0.5)).is_near(0.0, 0.001)
}

test "a proposal of one tap has the bands' share of all frequencies" {
  expect propose([Band { low: 0.0, high: 0.125 }], 0.05, 0).weights() == [0.25]
}
