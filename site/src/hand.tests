// The time of a tick, at 60 frames a second.
fn time_of(tick: Int) -> F64 { F64(tick) * 1000.0 / 60.0 }

fn pressed_for(ticks: Int) -> Hand {
  var hand = Hand()
  hand.move_to(vec2(3000.0, -200.0))
  hand.push(0.0)
  for tick in 1..=ticks { hand.tick(time_of(tick)) }
  hand
}

test "a tap asks for one drop where it began, even if it wobbles, and blows no air" {
  ticks = each(0, 15)
  var hand = pressed_for(ticks)
  hand.move_to(vec2(3200.0, -200.0))
  expect hand.air.strength == 0.0
  expect hand.let_go(time_of(ticks)) == Point { x: 3000, y: -200 }
  expect hand.let_go(time_of(ticks)) is none
}

test "a tap asks for its drop, even if a later frame came before its end was heard of" {
  var hand = pressed_for(0)
  hand.tick(600.0)
  expect hand.let_go(200.0) == Point { x: 3000, y: -200 }
}

test "holding blows air until it's let go, and asks for no drop" {
  var hand = pressed_for(40)
  expect hand.air == Breeze { at: vec2(3000.0, -200.0), strength: 1.0 }
  expect hand.let_go(time_of(40)) is none
  for tick in 41..=60 { hand.tick(time_of(tick)) }
  expect hand.air.strength == 0.0
}

test "a drag blows at once, and sweeps the air along no faster than its limit" {
  var hand = pressed_for(0)
  hand.move_to(vec2(23_000.0, -200.0))
  hand.tick(time_of(1))
  expect hand.air.strength > 0.0 and hand.air.sweep.x.is_near(400.0, 0.01)
  expect hand.let_go(time_of(1)) is none
}

test "a hold or a drag begins to blow just once, as its air first moves" {
  var hand = pressed_for(0), beginnings = 0
  if each(false, true) { hand.move_to(vec2(9000.0, 0.0)) }
  for tick in 1..=60 {
    was_calm = hand.air.strength == 0.0
    has_begun = hand.tick(time_of(tick))
    expect has_begun == (was_calm and hand.air.strength > 0.0)
    if has_begun { beginnings += 1 }
  }

  expect beginnings == 1
}

test "a press that's stopped leaves no air and asks for no drop" {
  ticks = each(0, 40)
  var hand = pressed_for(ticks)
  hand.stop()
  expect hand.air.strength == 0.0 and not hand.tick(time_of(ticks + 1)) and hand.air.strength == 0.0
  expect hand.let_go(time_of(ticks + 1)) is none
}
