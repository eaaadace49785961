// Drops that touch run together into one.
import ./point { Point, Vector }
import ./water { Reach, Water, bearing_of, least_reach, most_reach, ray_before, ray_count }

// The joined edge is fitted to this many points between each two rays of the old ones.
const points_per_ray = 8

pub fn are_touching(one: Water, other: Water) -> Bool {
  apart = (one.center.vector() - other.center.vector()).length()
  apart < F64(one.farthest() + other.farthest())
    and (dips_into(one, other) or dips_into(other, one))
}

fn dips_into(one: Water, other: Water) -> Bool {
  for ray in 0..ray_count {
    if other.depth_at(one.edge_point(ray)) > 0 { return true }
  }

  false
}

// All the water of both, inside an edge that takes in both of theirs. Its neck then fills out, and
// its ends draw in if they can, by the rules of any other edge.
pub fn joined(one: Water, other: Water) -> Water {
  claim result.volume == one.volume + other.volume

  center = if one.radius > other.radius { center_of(one, other) } else { center_of(other, one) }
  neck = (min(one.radius, other.radius) / 3.0).to_int_clamped(least_reach, most_reach)
  var edge: List<Reach> = List.filled(ray_count, neck)
  for at in outline(one) + outline(other) {
    offset = at - center.vector()
    reach = offset.length().ceil().to_int_clamped(least_reach, most_reach)
    before = ray_before(bearing_of(offset.x, offset.y))
    for ray in [before, (before + 1) % ray_count] { edge[ray] = max(edge[ray], reach) }
  }

  Water(center, edge, one.volume + other.volume)
}

// A drop that falls inside a larger one doesn't move it.
fn center_of(larger: Water, smaller: Water) -> Point {
  if larger.depth_at(smaller.center) > 0 { return larger.center }
  share = smaller.radius.powi(2) / (smaller.radius.powi(2) + larger.radius.powi(2))
  Point.nearest(larger.center.vector().mix(smaller.center.vector(), share))
}

fn outline(water: Water) -> List<Vector> {
  List.filled_by(ray_count * points_per_ray, k => {
    (ray, part) = (k / points_per_ray, F64(k % points_per_ray) / F64(points_per_ray))
    water.edge_at(ray).mix(water.edge_at((ray + 1) % ray_count), part)
  })
}
