import math { tau }
import vectors { vec2 }
import ./breeze { calm }
import ./speck { Speck }
import ./water { ray_count }

const middle = Point { x: 0, y: 0 }

fn drop_of(height: Size) -> Water { Water.round(middle, 4000, height) }

// A heavy deposit, just where the first ray of such a drop ends.
fn deposit() -> Stain {
  var stain = Stain()
  (speck, puddle) = (
    Speck { pigment: :viridian, size: 50, at: Point { x: 3990, y: 0 } },
    Water.round(middle, 8000, 800),
  )
  for _ in 0..24 { stain.settle(speck, puddle) }

  stain
}

test "the thinner the water, the harder it pulls" {
  expect [400, 300, 100].map(height => pull(drop_of(height), calm, 0)) == [0, 100, 300]
}

test "an edge that has no pull stays where it is" {
  expect next_reach(drop_of(400), Stain(), calm, each(0, 50, 127), each(false, true)) == 4000
}

test "a deposit pins the edge that touches it, while the far side retreats" {
  expect next_reach(drop_of(250), deposit(), calm, 0, false) == 4000
  expect next_reach(drop_of(250), deposit(), calm, 64, false) < 4000
}

test "a deposit stops an edge that's already sliding" {
  expect next_reach(drop_of(330), deposit(), calm, 0, true) == 4000
  expect next_reach(drop_of(330), deposit(), calm, 64, true) < 4000
}

test "a pinned edge tears free once the water is thin enough" {
  expect next_reach(drop_of(200), deposit(), calm, 0, false) < 4000
}

test "a pull that's too weak to start a slide keeps one going" {
  expect next_reach(drop_of(350), Stain(), calm, 0, false) == 4000
  expect next_reach(drop_of(350), Stain(), calm, 0, true) < 4000
}

test "steep water spreads, even over a deposit" {
  expect next_reach(drop_of(700), deposit(), calm, 0, false) > 4000
}

test "a part of the edge that's left behind is pulled harder than the rest" {
  var edge: List<Reach> = List.filled(ray_count, 4000)
  edge[10] = 4200
  water = Water(middle, edge, drop_of(300).volume)
  expect pull(water, calm, 10) > pull(water, calm, 70) + 200
}

test "wind drives back the edge that faces it, and not the far one" {
  air = Breeze { at: vec2(5500.0, 0.0), strength: 1.0 }
  expect next_reach(drop_of(400), Stain(), air, 0, false) < 4000
  expect next_reach(drop_of(400), Stain(), air, 64, false) == 4000
  expect next_reach(drop_of(400), deposit(), air, 0, false) == 4000
}

// Ten specks of 30 microns, whose grip is 49.
fn deposit_at(at: Point) -> Stain {
  var stain = Stain()
  for _ in 0..10 {
    stain.settle(Speck { pigment: :gold, size: 30, at }, Water.round(at, 900, 300))
  }

  stain
}

test "a deposit holds a wide puddle's edge, on a ray or to either side of it" {
  puddle = Water.round(middle, 20_000, 1820)
  at = Point.nearest(point.direction(each(0.0, 400.0, -400.0) / 20_000.0) * 20_000.0)
  stain = deposit_at(at)
  expect pull(puddle, calm, 0) == 40 and stain.grip_at(at) == 49
  expect next_reach(puddle, stain, calm, 0, true) == 20_000
  expect next_reach(puddle, stain, calm, 64, true) < 20_000
}

type Width = Int where 300 <= it <= 60_000

// How much farther each ray reaches than the last, in hundredths of this one's reach.
type Lean = Int where -12 <= it <= 12
type Nudge = Int where -300 <= it <= 300

// A puddle whose edge runs evenly through this ray, on the paper, with a pull of about 40 there.
fn leaning_puddle(ray: Ray, reach: Width, lean: Lean) -> Water {
  edge: List<Reach> = List.filled_by(ray_count, other => {
    apart = ((other - ray + 64).floor_mod(ray_count) - 64).clamp(-8, 8)
    (reach + apart * (reach * lean / 100)).clamp(least_reach, most_reach)
  })

  center = Point.nearest(directions[ray] * (F64(reach) * -0.5))
  mean_square = edge.sum(it => it * it) / ray_count
  for height in reach / 25..reach {
    water = Water(center, edge, height * mean_square)
    if pull(water, calm, ray) <= 45 { return water }
  }

  panic("steep water has no pull")
}

// A ray's stretch of the edge as it's drawn, worked out without the pieces that next_reach uses.
fn stretch_of(water: Water, ray: Ray) -> List<Point> {
  List.filled_by(1001, k => {
    aside = F64(k - 500) / 1000.0
    neighbor = water.reach_of(if aside < 0.0 { ray - 1 } else { ray + 1 })
    reach = F64(water.edge[ray]) + F64(neighbor - water.edge[ray]) * aside.abs()
    way = point.direction((F64(ray) + aside) * tau / F64(ray_count))
    Point.nearest(water.center.vector() + way * reach)
  })
}

test "a ray is held by a deposit that grips anywhere on its stretch, and not by one well away" (
  ray: Ray,
  reach: Width,
  lean: Lean,
  across: Nudge,
  down: Nudge,
) {
  set_time_limit(240s)
  water = leaning_puddle(ray, reach, lean)
  stretch = stretch_of(water, ray)
  for k in 0..=10 {
    at = Point.nearest(stretch[k * 100].vector() + vec2(F64(across), F64(down)))
    stain = deposit_at(at)
    is_held = next_reach(water, stain, calm, ray, true) == reach
    if stretch.any(on => stain.grip_at(on) >= pull(water, calm, ray)) { expect is_held }
  }

  for side in [-1, 1] {
    at = water.edge_point((ray + side).floor_mod(ray_count))
    if stretch.all(on => (on.vector() - at.vector()).length() > 420.0) {
      expect next_reach(water, deposit_at(at), calm, ray, true) < reach
    }
  }
}

test "however jagged the edge, all of a stretch lies between the ends of its short pieces" (
  ray: Ray,
  reaches: [Reach; 3],
) {
  edge: List<Reach> =
    List.filled_by(ray_count, other => reaches[(other - ray + 1).floor_mod(128) % 3])
  water = Water(Point.nearest(directions[ray] * (F64(reaches[1]) * -0.5)), edge, 9_000_000_000)
  pieces = water.pieces_beside(ray)
  for k, on in stretch_of(water, ray) {
    piece = min(k * 2 * pieces / 1000 - pieces, pieces - 1)
    (from, to) = (water.edge_beside(ray, piece), water.edge_beside(ray, piece + 1))
    expect min(from.x, to.x) - 1 <= on.x <= max(from.x, to.x) + 1
    expect min(from.y, to.y) - 1 <= on.y <= max(from.y, to.y) + 1
    expect (to.vector() - from.vector()).length() < 103.0
  }
}
