import ./measuring { retreat }

type Radius = Int where 200 <= it <= 7000
type Offset = Int where -7000 <= it <= 7000

fn drop_at(x: Int, y: Int, radius: Reach) -> Water { Water.round(Point { x, y }, radius, 400) }

test "drops touch if their edges cross or one is inside the other, and not if they're only near" {
  large = drop_at(0, 0, 4000)
  expect are_touching(large, drop_at(4900, 0, 1000))
  expect are_touching(large, drop_at(500, 0, 1000)) and are_touching(drop_at(500, 0, 1000), large)
  expect not are_touching(large, drop_at(5100, 0, 1000))
}

fn expect_no_retreat(one: Water, other: Water) {
  both = joined(one, other)
  expect retreat(one, both) < 1.0 and retreat(other, both) < 1.0
  for ray in 0..ray_count {
    for at in [one.edge_at(ray), other.edge_at(ray)] {
      offset = at - both.center.vector()
      expect offset.length() <= both.reach_at(bearing_of(offset.x, offset.y))
    }
  }
}

test "no edge retreats when drops join" (x: Offset, y: Offset, first: Radius, second: Radius) {
  expect_no_retreat(drop_at(0, 0, first), drop_at(x, y, second))
}

test "nor does one that overhangs the paper" {
  expect_no_retreat(drop_at(31_000, 0, 4000), drop_at(31_000, 5000, 3000))
}

// A drop whose edge jumps from each of these reaches to the next.
fn lobed_drop_at(x: Int, y: Int, lobes: [Radius]) -> Water {
  edge: List<Reach> = List.filled_by(ray_count, ray => lobes[ray * lobes.size / ray_count])
  Water(Point { x, y }, edge, 9_000_000_000)
}

test "nor an uneven one" (x: Offset, y: Offset, first: [Radius; 5], second: [Radius; 48]) {
  expect_no_retreat(lobed_drop_at(0, 0, first), lobed_drop_at(x, y, second))
}

test "nor one that has been joined before" (drops: [(Offset, Offset, Radius); 4]) {
  var puddle = drop_at(0, 0, 3000)
  for (x, y, radius) in drops {
    expect_no_retreat(puddle, drop_at(x, y, radius))
    puddle = joined(puddle, drop_at(x, y, radius))
  }
}

// The side of a lobe runs almost straight at the old center. From the new one, a short piece of it
// is seen to cross several rays.
test "nor does the side of a lobe, when the center moves to face it" {
  expect_no_retreat(lobed_drop_at(0, 0, [7000, 1000, 1000, 1000]), drop_at(3000, -1500, 2200))
}

test "two drops side by side join into a long shape with a narrow neck" {
  both = joined(drop_at(-1950, 0, 2000), drop_at(1950, 0, 2000))
  expect both.center == Point { x: 0, y: 0 }
  expect both.edge[0] == 3950 and both.edge[ray_count / 2] == 3950
  expect both.edge[ray_count / 4] < 700
}
