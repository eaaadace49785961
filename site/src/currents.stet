// The currents inside a drying drop. These only propose where each speck goes, so nothing here can
// break the sheet's rules.
import random { Rng }
import vectors { vec2 }
import ./drop { Drop, Move }
import ./point { Point, Vector }
import ./speck { Speck }
import ./stain { Stain }
import ./water { Water, bearing_of, ray_before }

// How many microns a drop would sink at each step, if its edge stayed put.
const thinning = 0.5

// The volume that evaporates in one step.
pub fn evaporation(water: Water) -> Size {
  (thinning * water.radius * water.radius).to_int_clamped(1, 1_000_000_000_000)
}

pub fn moves(drop: Drop, stain: Stain, edit rng: Rng) -> List<Move> {
  drop.specks.map(speck => move_of(speck, drop, stain, edit rng))
}

fn move_of(speck: Speck, drop: Drop, stain: Stain, edit rng: Rng) -> Move {
  center = drop.water.center.vector()
  offset = speck.at.vector() - center + jiggle(speck, edit rng)
  (distance, bearing) = (max(offset.length(), 1.0), bearing_of(offset.x, offset.y))
  reach = drop.water.reach_at(bearing)
  shift = F64(drop.shifts[ray_before(bearing + 0.5)])

  // Water flows outward to replace what the edge loses, and follows the edge when that moves.
  out = distance / reach
  wanted = distance + out * (shift + thinning * (3.5 + 3.5 * out * out))
  limit = (reach + min(shift * 3.0, 0.0)) * wedge(speck, drop.water, stain)
  is_wedged = wanted >= limit and shift == 0.0
  to = Point.nearest(center + offset * (min(wanted, max(limit, 0.0)) / distance))
  Move { to, settles: is_wedged or rng.float() < 0.0001 }
}

// The share of the way to the edge at which a speck is wedged between the surface and what has
// already piled up. That's why the finest reach farthest, and why a ring grows inward.
fn wedge(speck: Speck, water: Water, stain: Stain) -> F64 {
  needed = F64(speck.size + 2) + min(F64(stain.pile_at(speck.at)) * 0.012, 8.0)
  max(1.0 - needed / F64(max(water.height, 1)), 0.0).sqrt()
}

// The smaller a speck is, the more it's jostled.
fn jiggle(speck: Speck, edit rng: Rng) -> Vector {
  (x, y) = rng.float32_pair()
  (vec2(F64(x), F64(y)) - 0.5) * (44.0 / F64(speck.size).sqrt())
}
