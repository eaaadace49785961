// The currents inside a drying drop. These only propose where each speck goes, so nothing here can
// break the sheet's rules.
import random { Rng }
import vectors { vec2 }
import ./drop { Drop, Move }
import ./eddies { Eddies }
import ./pigment { Habit }
import ./point { Point, Vector }
import ./speck { Speck }
import ./stain { Stain }
import ./water { Water, bearing_of, ray_before }

// How many microns a drop would sink at each step, if its edge stayed put.
const thinning = 0.5

// The volume that evaporates in one step.
pub fn evaporation(water: Water) -> Size {
  (thinning * water.radius * water.radius).to_int_clamped(1, 1_000_000_000_000)
}

// `sinking` is the chance that a speck drops to the paper in one step.
table sinking(habit: Habit) -> F64 {
  :rings  => 0.00015
  :spokes => 0.0009
  :spots  => 0.0016
}

// A new drop swirls for a while, and is too stirred up for anything to sink.
const stirred_steps = 200

pub fn moves(drop: Drop, stain: Stain, edit rng: Rng) -> List<Move> {
  pattern = Eddies.of(drop.water)
  drop.specks.map(speck => move_of(speck, drop, stain, pattern, edit rng))
}

fn move_of(speck: Speck, drop: Drop, stain: Stain, pattern: Eddies, edit rng: Rng) -> Move {
  center = drop.water.center.vector()
  offset = speck.at.vector() - center + jiggle(speck, edit rng) * (1.0 + stirring(drop) * 3.0)
  (distance, bearing) = (max(offset.length(), 1.0), bearing_of(offset.x, offset.y))
  (reach, shift) = (drop.water.reach_at(bearing), F64(drop.shifts[ray_before(bearing + 0.5)]))
  out = distance / reach
  eddy = match speck.pigment.habit {
    :rings => vec2(0.0, pattern.swirl(out) * (1.0 + stirring(drop) * 9.0))
    :spokes => vec2(0.0, pattern.to_spoke(distance, bearing) * 0.011)
    :spots => pattern.to_spot(distance, bearing) * 0.006
  }

  // Water flows outward to replace what the edge loses, and follows the edge when that moves.
  flow = if speck.pigment.habit == :spots { 0.9 } else { thinning * (3.5 + 3.5 * out * out) }
  wanted = distance + out * (shift + flow) + eddy.x
  limit = (reach + min(shift * 3.0, 0.0)) * wedge(speck, drop.water, stain)
  to = center + vec2(min(wanted, max(limit, 0.0)), eddy.y).rotate(offset / distance)

  is_wedged = wanted >= limit and shift == 0.0
  sinks = drop.age > stirred_steps and rng.chance(sinking(speck.pigment.habit))
  Move { to: Point.nearest(to), settles: is_wedged or sinks }
}

// This fades from 1 to 0 as a new drop calms down.
fn stirring(drop: Drop) -> F64 {
  left = F64(max(stirred_steps - drop.age, 0)) / F64(stirred_steps)
  left * left
}

// The share of the way to the edge at which a speck is wedged between the surface and what has
// already piled up. That's why the finest reach farthest, and why a ring grows inward.
fn wedge(speck: Speck, water: Water, stain: Stain) -> F64 {
  needed = F64(speck.size + 2) + min(F64(stain.pile_at(speck.at)) * 0.012, 8.0)
  max(1.0 - needed / F64(max(water.height, 1)), 0.0).sqrt()
}

// The smaller a speck is, the more it's jostled.
fn jiggle(speck: Speck, edit rng: Rng) -> Vector {
  (x, y) = rng.float32_pair()
  (vec2(F64(x), F64(y)) - 0.5) * (15.0 - F64(speck.size) * 0.06)
}
