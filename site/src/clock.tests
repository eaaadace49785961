fn ticks_at(frames: [F64]) -> List<Int> {
  var clock = FrameClock(0.0), counts = List<Int>()
  for now in frames {
    _ = clock.advance(now)
    var count = 0
    while clock.take_tick() { count += 1 }
    counts.push(count)
  }

  counts
}

test "at 60 frames a second each has one tick, even if they come a little early or late" {
  expect ticks_at([15.0, 35.0, 49.0, 68.0]) == [1, 1, 1, 1]
}

test "quick frames share a tick, and slow ones have several" {
  expect ticks_at([8.0, 17.0, 25.0, 33.0, 67.0, 117.0]) == [0, 1, 0, 1, 2, 3]
}

test "a long pause is four ticks, and the frames after it are steady" {
  expect ticks_at([60_000.0, 60_015.0, 60_035.0]) == [4, 1, 1]
}

test "the gap between frames is rounded up, and a long pause counts as half a second" {
  var clock = FrameClock(100.0)
  expect clock.advance(116.2) == 17 and clock.advance(60_000.0) == 500
}
