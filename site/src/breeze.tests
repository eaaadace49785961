const blowing = Breeze { at: vec2(1000.0, 0.0), strength: 1.0 }

test "the air is warmest under the nozzle, and isn't felt out of its range" {
  expect [1000.0, 4000.0, 7000.0].map(x => blowing.warmth_at(vec2(x, 0.0))) == [1.0, 0.5625, 0.0]
  expect calm.warmth_at(calm.at) == 0.0
}

test "the wind runs away from the nozzle" {
  expect blowing.wind_at(vec2(0.0, 0.0)).x < -0.5 and blowing.wind_at(vec2(1000.0, 900.0)).y > 0.5
}

test "a sweep drags the water along under it, and back on either side" {
  sweeping = Breeze { ..blowing, sweep: vec2(100.0, 0.0) }
  expect sweeping.drag_at(blowing.at).x > 20.0
  expect sweeping.drag_at(vec2(1000.0, each(-4500.0, 4500.0))).x < -10.0
}
