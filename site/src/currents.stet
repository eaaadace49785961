// The currents inside a drying drop. These only propose where each speck goes, so nothing here can
// break the sheet's rules.
import random { Rng }
import vectors { vec2 }
import ./breeze { Breeze }
import ./drop { Drop, Move }
import ./eddies { Eddies }
import ./pigment { Habit }
import ./point { Point, Vector }
import ./speck { Speck }
import ./stain { Stain }
import ./water { Water, bearing_of, directions, ray_before }

// How many microns a drop would sink at each tick, if its edge stayed put.
const thinning = 0.5

// Right under the warm air, water evaporates this many times as fast again.
const warm_boost = 4.0

// A new drop swirls for this long, and is too stirred up for anything to sink.
const stirred_ticks = 200

// The chance that a speck drops to the paper in one tick.
table sinking(habit: Habit) -> F64 {
  :rings  => 0.00015
  :spokes => 0.0009
  :spots  => 0.0016
}

// The volume that evaporates in one tick.
pub fn evaporation(water: Water, air: Breeze) -> Size {
  center = water.center.vector()
  warmth =
    directions.sum(way => air.warmth_at(center + way * (water.radius * 0.7))) / F64(directions.size)
  (thinning * (1.0 + warmth * warm_boost) * water.radius.powi(2)).to_int_clamped(1, 1 << 50)
}

// What all of a drop's specks feel in one tick. `stirring` fades from 1 to 0 as a new drop calms.
type Currents { drop: read Drop, stain: read Stain, air: Breeze, pattern: Eddies, stirring: F64 }

pub fn moves(drop: Drop, stain: Stain, air: Breeze, edit rng: Rng) -> List<Move> {
  stirring = (F64(max(stirred_ticks - drop.age, 0)) / F64(stirred_ticks)).powi(2)
  currents = Currents { drop, stain, air, pattern: Eddies.of(drop.water), stirring }
  drop.specks.map(speck => currents.carry(speck, edit rng))
}

fn Currents.carry(self, speck: Speck, edit rng: Rng) -> Move {
  (center, at, habit) = (@drop.water.center.vector(), speck.at.vector(), speck.pigment.habit)
  warmth = @air.warmth_at(at)
  var offset = at - center + jiggle(speck, edit rng) * (1.0 + @stirring * 3.0)
  if warmth > 0.0 { offset += @air.drag_at(at) }

  (distance, bearing) = (max(offset.length(), 1.0), bearing_of(offset.x, offset.y))
  (reach, shift) = (@drop.water.reach_at(bearing), F64(@drop.shifts[ray_before(bearing + 0.5)]))
  (out, pace) = (distance / reach, 1.0 + warmth * warm_boost)
  flow = @flow(habit, distance, bearing, out) * pace

  // The water follows its edge, and a retreating edge sweeps specks ahead of it.
  wanted = distance + flow.x + out * shift
  limit = max(reach + min(shift * 3.0, 0.0), 0.0) * wedge(speck, @drop.water, @stain)
  to = center + vec2(min(wanted, limit), flow.y).rotate(offset / distance)

  is_wedged = wanted >= limit and shift == 0.0
  sinks = @stirring == 0.0 and rng.chance(sinking(habit) * pace)
  Move { to: Point.nearest(to), settles: is_wedged or sinks }
}

// How far a speck is carried outward and round, when it's `out` of the way to the edge. Water flows
// outward to replace what the edge loses, though the heaviest specks lag behind it.
fn Currents.flow(self, habit: Habit, distance: F64, bearing: F64, out: F64) -> Vector {
  outflow = thinning * 3.5 * out * (1.0 + out * out)
  match habit {
    :rings => vec2(outflow, @pattern.swirl(out) * (1.0 + @stirring * 16.0))
    :spokes => vec2(outflow, @pattern.to_spoke(distance, bearing) * 0.011)
    :spots => vec2(outflow * 0.3, 0.0) + @pattern.to_spot(distance, bearing) * 0.006
  }
}

// The share of the way to the edge at which a speck is wedged between the surface and what has
// already piled up. That's why the finest reach farthest, and why a ring grows inward.
fn wedge(speck: Speck, water: Water, stain: Stain) -> F64 {
  needed = F64(speck.size + 2) + min(F64(stain.pile_at(speck.at)) * 0.012, 8.0)
  max(1.0 - needed / F64(max(water.height, 1)), 0.0).sqrt()
}

// The smaller a speck is, the more it's jostled.
fn jiggle(speck: Speck, edit rng: Rng) -> Vector {
  (x, y) = rng.float32_pair()
  (vec2(F64(x), F64(y)) - 0.5) * (15.0 - F64(speck.size) * 0.06)
}
