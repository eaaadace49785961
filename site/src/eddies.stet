// Evaporation cools a drop's surface, and sets the water turning over in rolls and cells. Fine
// specks ride through those, but heavier ones gather where they meet, into spokes and spots.
import math { tau }
import shading
import vectors { vec2 }
import ./point { Vector }
import ./water { Water, ray_count }

// Each drop has its own pattern. `twist` bends its spokes, and `spacing` is that of its spots.
pub type Eddies { spokes: F64, twist: F64, spacing: F64 }

pub fn Eddies.of(water: Water) -> Eddies {
  seed = water.center.x * 7 + water.center.y * 1009
  Eddies {
    spokes: (11.0 + chance(seed) * 16.0).floor(),
    twist: (chance(seed + 1) * 2.0 - 1.0).powi(3) * 0.000045,
    spacing: 800.0 + chance(seed + 2) * 400.0,
  }
}

// How far round a fine speck is carried in one tick, at this share of the way out to the edge.
pub fn Eddies.swirl(self, out: F64) -> F64 {
  out * max(1.0 - out * out * out, 0.0) * 3.5.copysign(@twist)
}

// How far round it is to the nearest spoke, in microns. The rolls split as they fan out, so the
// outer part of a drop has twice as many spokes.
pub fn Eddies.to_spoke(self, distance: F64, bearing: F64) -> F64 {
  forks = if distance > @spokes * 150.0 { 2.0 } else { 1.0 }
  lane = (bearing / F64(ray_count) + distance * @twist) * @spokes * forks
  to_whole(lane) * tau * distance / (@spokes * forks)
}

// How far it is to the nearest spot, outward and round. Cells pack a round drop in circles, each
// with six more than the one inside it.
pub fn Eddies.to_spot(self, distance: F64, bearing: F64) -> Vector {
  circle = (distance / @spacing + 0.5).floor()
  spots = max(circle * 6.0, 1.0)
  place = bearing / F64(ray_count) * spots + circle * 0.38
  vec2(circle * @spacing - distance, to_whole(place) * tau * distance / spots)
}

fn to_whole(number: F64) -> F64 { (number + 0.5).floor() - number }

fn chance(seed: Int) -> F64 { F64(shading.random(seed)) }
