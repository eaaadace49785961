import vectors { vec2 }
import ./breeze { calm }
import ./speck { Speck }
import ./water { ray_count }

const middle = Point { x: 0, y: 0 }

fn drop_of(height: Size) -> Water { Water.round(middle, 4000, height) }

// A heavy deposit, just where the first ray of such a drop ends.
fn deposit() -> Stain {
  var stain = Stain()
  (speck, puddle) = (
    Speck { pigment: :viridian, size: 50, at: Point { x: 3990, y: 0 } },
    Water.round(middle, 8000, 800),
  )
  for _ in 0..24 { stain.settle(speck, puddle) }

  stain
}

test "the thinner the water, the harder it pulls" {
  expect [400, 300, 100].map(height => pull(drop_of(height), calm, 0)) == [0, 100, 300]
}

test "an edge that has no pull stays where it is" {
  expect next_reach(drop_of(400), Stain(), calm, each(0, 50, 127), each(false, true)) == 4000
}

test "a deposit pins the edge that touches it, while the far side retreats" {
  expect next_reach(drop_of(250), deposit(), calm, 0, false) == 4000
  expect next_reach(drop_of(250), deposit(), calm, 64, false) < 4000
}

test "a deposit stops an edge that's already sliding" {
  expect next_reach(drop_of(330), deposit(), calm, 0, true) == 4000
  expect next_reach(drop_of(330), deposit(), calm, 64, true) < 4000
}

test "a pinned edge tears free once the water is thin enough" {
  expect next_reach(drop_of(200), deposit(), calm, 0, false) < 4000
}

test "a pull that's too weak to start a slide keeps one going" {
  expect next_reach(drop_of(350), Stain(), calm, 0, false) == 4000
  expect next_reach(drop_of(350), Stain(), calm, 0, true) < 4000
}

test "steep water spreads, even over a deposit" {
  expect next_reach(drop_of(700), deposit(), calm, 0, false) > 4000
}

test "a part of the edge that's left behind is pulled harder than the rest" {
  var edge: List<Reach> = List.filled(ray_count, 4000)
  edge[10] = 4200
  water = Water(middle, edge, drop_of(300).volume)
  expect pull(water, calm, 10) > pull(water, calm, 70) + 200
}

test "wind drives back the edge that faces it, and not the far one" {
  air = Breeze { at: vec2(5500.0, 0.0), strength: 1.0 }
  expect next_reach(drop_of(400), Stain(), air, 0, false) < 4000
  expect next_reach(drop_of(400), Stain(), air, 64, false) == 4000
  expect next_reach(drop_of(400), deposit(), air, 0, false) == 4000
}

// Ten specks of 30 microns, whose grip is 49.
fn deposit_at(at: Point) -> Stain {
  var stain = Stain()
  for _ in 0..10 {
    stain.settle(Speck { pigment: :gold, size: 30, at }, Water.round(at, 900, 300))
  }

  stain
}

test "a deposit holds a wide puddle's edge, on a ray or to either side of it" {
  puddle = Water.round(middle, 20_000, 1820)
  at = Point.nearest(point.direction(each(0.0, 400.0, -400.0) / 20_000.0) * 20_000.0)
  stain = deposit_at(at)
  expect pull(puddle, calm, 0) == 40 and stain.grip_at(at) == 49
  expect next_reach(puddle, stain, calm, 0, true) == 20_000
  expect next_reach(puddle, stain, calm, 64, true) < 20_000
}
