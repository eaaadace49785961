// Places on the paper. They're whole numbers, so that the rules about them can be exact.
import vectors

// The paper reaches this far from its middle on every side.
pub const paper_reach = 32_000

pub type Coordinate = Int where -paper_reach <= it < paper_reach
pub data Point { x: Coordinate, y: Coordinate }

// Motion is worked out in floats, and then rounded to a Point.
pub type Vector = vectors.Vec2<F64>

pub fn Point.nearest(to: Vector) -> Point { Point { x: on_paper(to.x), y: on_paper(to.y) } }

pub fn Point.vector(self) -> Vector { vectors.vec2(F64(@x), F64(@y)) }

// Whether this is within a micron of the upright box that has these two corners. A piece of an edge
// is so nearly straight that all of it lies between its ends in this sense.
pub spec fn is_between(at: Point, from: Point, to: Point) -> Bool {
  min(from.x, to.x) - 1 <= at.x <= max(from.x, to.x) + 1
    and min(from.y, to.y) - 1 <= at.y <= max(from.y, to.y) + 1
}

pub fn direction(angle: F64) -> Vector { vectors.vec2(angle.cos(), angle.sin()) }

fn on_paper(coordinate: F64) -> Coordinate {
  (coordinate + 0.5).floor().to_int_clamped(-paper_reach, paper_reach - 1)
}

expect Point.nearest(vectors.vec2(2.6, -2.6)) == Point { x: 3, y: -3 }
expect Point.nearest(vectors.vec2(1e9, -1e9)) == Point { x: 31_999, y: -32_000 }
