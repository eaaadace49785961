// Drops that touch run together into one.
import ./point { Point, Vector }
import ./water { Ray, Reach, Water, bearing_of, least_reach, most_reach, ray_before, ray_count }

// The joined edge is fitted to this many points between each two rays of the old ones.
const points_per_ray = 8

pub fn are_touching(one: Water, other: Water) -> Bool {
  apart = (one.center.vector() - other.center.vector()).length()
  apart < F64(one.farthest() + other.farthest())
    and (dips_into(one, other) or dips_into(other, one))
}

fn dips_into(one: Water, other: Water) -> Bool {
  for ray in 0..ray_count {
    if other.depth_at(one.edge_point(ray)) > 0 { return true }
  }

  false
}

// All the water of both, inside an edge that takes in both of theirs. Its neck then fills out, and
// its ends draw in if they can, by the rules of any other edge.
pub fn joined(one: Water, other: Water) -> Water {
  claim never panics except [too_much_water]
  claim result.volume == one.volume + other.volume
  claim takes_in(result, one) and takes_in(result, other)

  center = if one.radius > other.radius { center_of(one, other) } else { center_of(other, one) }
  neck = (min(one.radius, other.radius) / 3.0).to_int_clamped(least_reach, most_reach)
  var edge: List<Reach> = List.filled(ray_count, neck)
  widen(edit edge, outline(one, center))
  widen(edit edge, outline(other, center))
  Water(center, edge, Size.of(one.volume + other.volume) else too_much_water())
}

pub fn too_much_water() -> never {
  panic("a puddle holds over two million of the largest drops")
}

// Each of 1,024 points round the old edge lies between two rays of the new one that both reach at
// least as far. No ray is longer than `most_reach`, which is beyond any corner of the paper.
pub spec fn takes_in(after: Water, before: Water) -> Bool {
  every k in 0..1024 {
    offset = before.edge_toward(F64(k) / 8.0) - after.center.vector()
    ray = ray_before(bearing_of(offset.x, offset.y))
    distance = offset.length().ceil().to_int_clamped(least_reach, most_reach)
    after.edge[ray] >= distance and after.edge[(ray + 1) % ray_count] >= distance
  }
}

// A drop that falls inside a larger one doesn't move it.
fn center_of(larger: Water, smaller: Water) -> Point {
  if larger.depth_at(smaller.center) > 0 { return larger.center }
  share = smaller.radius.powi(2) / (smaller.radius.powi(2) + larger.radius.powi(2))
  Point.nearest(larger.center.vector().mix(smaller.center.vector(), share))
}

// A point of an old edge, as it's seen from the new center. It lies between `ray` and the next.
type Sighting { ray: Ray, reach: Reach }

fn outline(water: Water, center: Point) -> List<Sighting> {
  List.filled_by(ray_count * points_per_ray, k => {
    offset = water.edge_toward(F64(k) / F64(points_per_ray)) - center.vector()
    Sighting {
      ray: ray_before(bearing_of(offset.x, offset.y)),
      reach: offset.length().ceil().to_int_clamped(least_reach, most_reach),
    }
  })
}

// Takes in each piece of an outline, on every ray that it crosses and the one on either side.
fn widen(edit edge: List<Reach>, outline: [Sighting]) {
  require edge.size == ray_count
  claim edge.size == ray_count and every ray in 0..ray_count { edge[ray] >= (old edge)[ray] }
  claim every seen in outline { reaches(edge, seen) }

  for k, from in outline {
    to = outline[(k + 1) % outline.size]
    turn = (to.ray - from.ray).floor_mod(ray_count)
    first = if turn <= ray_count / 2 { from.ray } else { to.ray }
    for passed in 0..min(turn, ray_count - turn) + 2 {
      invariant every done in 0..ray_count {
        if (done - first).floor_mod(ray_count) < passed { edge[done] >= from.reach }
      }

      ray = (first + passed) % ray_count
      edge[ray] = max(edge[ray], max(from.reach, to.reach))
    }
  }
}

spec fn reaches(edge: [Reach], seen: Sighting) -> Bool {
  edge.size == ray_count
    and edge[seen.ray] >= seen.reach
    and edge[(seen.ray + 1) % ray_count] >= seen.reach
}
