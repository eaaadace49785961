fn pressed_for(steps: Int) -> Hand {
  var hand = Hand()
  hand.move_to(vec2(3000.0, -200.0))
  hand.push()
  for _ in 0..steps { hand.step() }
  hand
}

test "a tap asks for one drop where it began, even if it wobbles, and blows no air" {
  var hand = pressed_for(each(0, 15))
  hand.move_to(vec2(3200.0, -200.0))
  expect hand.air.strength == 0.0
  expect hand.let_go() == Point { x: 3000, y: -200 }
  expect hand.let_go() is none
}

test "holding blows air until it's let go, and asks for no drop" {
  var hand = pressed_for(40)
  expect hand.air == Breeze { at: vec2(3000.0, -200.0), strength: 1.0 }
  expect hand.let_go() is none
  for _ in 0..20 { hand.step() }
  expect hand.air.strength == 0.0
}

test "a drag blows at once, and sweeps the air along no faster than its limit" {
  var hand = pressed_for(0)
  hand.move_to(vec2(23_000.0, -200.0))
  hand.step()
  expect hand.air.strength > 0.0 and hand.air.sweep.x.is_near(400.0, 0.01)
  expect hand.let_go() is none
}

test "a hold or a drag begins to blow just once, as its air first moves" {
  var hand = pressed_for(0), beginnings = 0
  if each(false, true) { hand.move_to(vec2(9000.0, 0.0)) }
  for _ in 0..60 {
    was_calm = hand.air.strength == 0.0
    has_begun = hand.step()
    expect has_begun == (was_calm and hand.air.strength > 0.0)
    if has_begun { beginnings += 1 }
  }

  expect beginnings == 1
}

test "a press that's stopped leaves no air and asks for no drop" {
  var hand = pressed_for(each(0, 40))
  hand.stop()
  expect hand.air.strength == 0.0 and not hand.step() and hand.air.strength == 0.0
  expect hand.let_go() is none
}
