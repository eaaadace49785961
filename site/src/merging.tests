import ./pipette
import ./point
import ./helpers/measuring { area, area_of_both, retreat }

type Radius = Int where 200 <= it <= 7000
type Offset = Int where -7000 <= it <= 7000

fn drop_at(x: Int, y: Int, radius: Reach) -> Water { Water.round(Point { x, y }, radius, 400) }

test "drops touch if their edges cross or one is inside the other, and not if they're only near" {
  large = drop_at(0, 0, 4000)
  expect are_touching(large, drop_at(4900, 0, 1000))
  expect are_touching(large, drop_at(500, 0, 1000)) and are_touching(drop_at(500, 0, 1000), large)
  expect not are_touching(large, drop_at(5100, 0, 1000))
}

fn expect_no_retreat(one: Water, other: Water) {
  both = joined(one, other)
  expect retreat(one, both) < 1.0 and retreat(other, both) < 1.0
  for ray in 0..ray_count {
    for at in [one.edge_at(ray), other.edge_at(ray)] {
      offset = at - both.center.vector()
      expect offset.length() <= both.reach_at(bearing_of(offset.x, offset.y))
    }
  }
}

test "no edge retreats when drops join" (x: Offset, y: Offset, first: Radius, second: Radius) {
  expect_no_retreat(drop_at(0, 0, first), drop_at(x, y, second))
}

test "nor does one that overhangs the paper" {
  expect_no_retreat(drop_at(31_000, 0, 4000), drop_at(31_000, 5000, 3000))
}

// A drop whose edge jumps from each of these reaches to the next.
fn lobed_drop_at(x: Int, y: Int, lobes: [Radius]) -> Water {
  edge: List<Reach> = List.filled_by(ray_count, ray => lobes[ray * lobes.size / ray_count])
  Water(Point { x, y }, edge, 9_000_000_000)
}

test "nor an uneven one" (x: Offset, y: Offset, first: [Radius; 5], second: [Radius; 48]) {
  expect_no_retreat(lobed_drop_at(0, 0, first), lobed_drop_at(x, y, second))
}

test "nor one that has been joined before" (drops: [(Offset, Offset, Radius); 4]) {
  var puddle = drop_at(0, 0, 3000)
  for (x, y, radius) in drops {
    expect_no_retreat(puddle, drop_at(x, y, radius))
    puddle = joined(puddle, drop_at(x, y, radius))
  }
}

// The side of a lobe runs almost straight at the old center. From the new one, a short piece of it
// is seen to cross several rays.
test "nor does the side of a lobe, when the center moves to face it" {
  expect_no_retreat(lobed_drop_at(0, 0, [7000, 1000, 1000, 1000]), drop_at(3000, -1500, 2200))
}

test "two drops side by side join into a long shape with a narrow neck" {
  both = joined(drop_at(-1950, 0, 2000), drop_at(1950, 0, 2000))
  expect both.center == Point { x: 0, y: 0 }
  expect both.edge[0] == 3950 and both.edge[ray_count / 2] == 3950
  expect both.edge[ray_count / 4] < 700
}

// How many times as much paper two round drops wet once they've joined.
fn spread_by_join(first: Reach, second: Reach, offset: Vector) -> F64 {
  at = Point.nearest(offset)
  both = joined(drop_at(0, 0, first), drop_at(at.x, at.y, second))
  area(both) / area_of_both(F64(first), F64(second), at.vector().length())
}

test "the largest drop and the smallest wet little more paper when they join" {
  expect spread_by_join(6400, 1200, point.direction(0.0) * 7500.0) <= 1.1
}

// The most is wetted when drops barely touch, since the neck is then all new.
test "a join of any two sizes on the slider wets at most a tenth more paper" {
  set_time_limit(240s)
  for first in 1200..=6400 by 100 {
    for second in 1200..=6400 by 100 {
      offset = point.direction(F64(first + 7 * second)) * F64(first + second - 10)
      expect (first, second, spread_by_join(first, second, offset) <= 1.1) == (first, second, true)
    }
  }
}

type Percent = Int where 0 <= it <= 100
type Degrees = Int where 0 <= it < 360

test "so does one at any overlap, from any side" (
  first: pipette.Radius,
  second: pipette.Radius,
  apart: Percent,
  side: Degrees,
) {
  offset = point.direction(F64(side).to_radians()) * F64((first + second) * apart / 100)
  expect 0.999 < spread_by_join(first, second, offset) <= 1.1
}
