// Warm air, blown straight down at the paper, where it fans out.
import vectors { vec2 }
import ./point { Vector }

// The air isn't felt any farther away than this.
pub const range = 6000.0

// `strength` runs from 0 to 1, and `sweep` is how far the nozzle moves in a tick.
pub data Breeze { at: Vector, strength: F64, sweep: Vector = vec2(0.0, 0.0) }

pub const calm = Breeze { at: vec2(0.0, 0.0), strength: 0.0 }

pub fn Breeze.warmth_at(self, place: Vector) -> F64 {
  nearness = @nearness(place)
  @strength * nearness * nearness
}

// Which way the air runs along the paper, and how hard, up to about 1.
pub fn Breeze.wind_at(self, place: Vector) -> Vector {
  away = place - @at
  away * (@warmth_at(place) / (away.length() + 300.0))
}

// How far the surface of the water is dragged in one tick. It follows a moving nozzle and curls
// back on either side, so specks are marbled without being bunched up.
pub fn Breeze.drag_at(self, place: Vector) -> Vector {
  away = (place - @at) / range
  curl = away.perpendicular() * (@sweep.cross(away) * 4.0 * @nearness(place) * @strength)
  (@sweep * @warmth_at(place) + curl) * 0.3 + @wind_at(place) * 3.0
}

fn Breeze.nearness(self, place: Vector) -> F64 {
  max(1.0 - (place - @at).length_squared() / (range * range), 0.0)
}
