const here = Point { x: 500, y: -700 }

fn heap_of(count: Int) -> Stain {
  var stain = Stain()
  water = Water.round(here, 2000, 400)
  for _ in 0..count {
    stain.settle(Speck { pigment: :viridian, size: 50, at: here }, water)
  }

  stain
}

test "a deposit grips harder as it grows, but never without limit" {
  expect [0, 1, 5, 20, 1000].map(count => heap_of(count).grip_at(here)) == [0, 15, 45, 72, 89]
}

test "a deposit grips only an edge that's beside it" {
  stain = heap_of(5)
  expect stain.grip_at(Point { x: 560, y: -760 }) == 45
  expect stain.grip_at(Point { x: 760, y: -700 }) == 0
  expect stain.grip_at(Point { x: -700, y: 500 }) == 0
}

test "a deposit grips from the next cell on every side, and from no farther" {
  (across, down) = (each(-2..=2), each(-2..=2))
  grip = heap_of(5).grip_at(Point { x: here.x + across * 125, y: here.y + down * 125 })
  expect grip == if across.abs() <= 1 and down.abs() <= 1 { 45 } else { 0 }
}

test "a speck that's lifted takes its grip with it" {
  var stain = heap_of(3)
  expect stain.lift(0).at == here
  expect stain.specks.size == 2 and stain.pile_at(here) == 100 and stain.grip_at(here) == 25
}

test "the grip between two points is the hardest there, even if it only clips a cell's corner" {
  stain = heap_of(5)
  expect stain.grip_between(Point { x: 700, y: -460 }, Point { x: 770, y: -530 }) == 45
  expect stain.grip_between(Point { x: 760, y: -460 }, Point { x: 830, y: -530 }) == 0
}
