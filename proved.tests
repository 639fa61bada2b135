import ./tapped { RateRequest, Request }

// The laws are about calls that return, so this shows that ordinary ones do.
test "a step settles at its height, through either kind of stream" {
  filter = tapped.design(Request {
    sample_rate: 1000.0,
    pass: :below(100.0),
    transition: 100.0,
    attenuation_db: 60.0,
  })

  keep_every = each(1, 4)
  expect filtered(filter, keep_every, [List.filled(100, i16(500))])[60 / keep_every] == 500
  expect floats_filtered(filter, keep_every, [List.filled(100, 500.0)])[60 / keep_every]
    .is_near(500.0, 0.5)
}

test "a held offset keeps its level, through either kind of rate change" {
  change = tapped.design_rate_change(RateRequest {
    sample_rate: 1000.0,
    up: 3,
    down: 2,
    highest_kept: 300.0,
    attenuation_db: 80.0,
  })

  expect changed(change, :held, [List.filled(10, i16(500))]) == List.filled(15, i32(500))
  floats = floats_changed(change, :held, [List.filled(10, 500.0)])
  expect floats.size == 15 and floats.all(value => value.is_near(500.0, 0.5))
}
