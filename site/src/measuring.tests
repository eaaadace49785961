// Helpers for the tests that measure a join. They share no code with merging.stet.
import math { tau }
import ./point
import ./water { Water, bearing_of, ray_count }

// This is prime, so most of these places lie between those that a joined edge is fitted to.
const places_per_ray = 23

// The farthest that any part of the old edge is left outside the new one, in microns. An edge is
// kept in whole microns, so anything less than 1 is rounding.
pub fn retreat(before: Water, after: Water) -> F64 {
  var farthest = 0.0
  for place in 0..ray_count * places_per_ray {
    bearing = F64(place) / F64(places_per_ray)
    way = point.direction(bearing * tau / F64(ray_count))
    offset = before.center.vector() + way * before.reach_at(bearing) - after.center.vector()
    farthest = max(farthest, offset.length() - after.reach_at(bearing_of(offset.x, offset.y)))
  }

  farthest
}
