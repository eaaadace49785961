// Helpers for the tests that measure a join. They share no code with merging.stet.
import math { pi, tau }
import ../point
import ../water { Water, bearing_of, ray_count }

// This is prime, so most of these places lie between those that a joined edge is fitted to.
const places_per_ray = 23

// The farthest that any part of the old edge is left outside the new one, in microns. An edge is
// kept in whole microns, so anything less than 1 is rounding.
pub fn retreat(before: Water, after: Water) -> F64 {
  var farthest = 0.0
  for place in 0..ray_count * places_per_ray {
    bearing = F64(place) / F64(places_per_ray)
    way = point.direction(bearing * tau / F64(ray_count))
    offset = before.center.vector() + way * before.reach_at(bearing) - after.center.vector()
    farthest = max(farthest, offset.length() - after.reach_at(bearing_of(offset.x, offset.y)))
  }

  farthest
}

// The paper inside an edge, whose reach changes evenly from each ray to the next.
pub fn area(water: Water) -> F64 {
  var total = 0.0
  for ray in 0..ray_count {
    (near, far) = (F64(water.reach_of(ray)), F64(water.reach_of(ray + 1)))
    total += (near * near + near * far + far * far) / 3.0 * pi / F64(ray_count)
  }

  total
}

// The paper under either of two circles, counting their overlap once.
pub fn area_of_both(one: F64, other: F64, apart: F64) -> F64 {
  if apart <= (one - other).abs() { return pi * max(one, other).powi(2) }
  beyond_chord(one, other, apart) + beyond_chord(other, one, apart)
}

// The part of a circle that's on its own side of the line through both crossings.
fn beyond_chord(radius: F64, other: F64, apart: F64) -> F64 {
  to_chord = (apart * apart + radius * radius - other * other) / (2.0 * apart)
  angle = min(to_chord / radius, 1.0).acos()
  radius * radius * (pi - angle + angle.sin() * angle.cos())
}

expect area_of_both(1.0, 1.0, 1.0).is_near(5.0548, 0.0001)
expect area_of_both(2.0, 1.0, 3.0).is_near(5.0 * pi, 0.0001)
expect area(Water.round(point.Point { x: 0, y: 0 }, 1000, 1)).is_near(pi * 1e6, 0.01)
