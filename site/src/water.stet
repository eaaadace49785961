// The shape of one body of water. It's a low dome, whose edge is measured along rays that fan out
// from its center.
import math { tau }
import ./point { Point, Vector }
import ./speck { Speck }

pub const ray_count = 128
pub const least_reach = 40
pub const most_reach = 100_000

pub type Ray = Int where 0 <= it < ray_count

// How far the edge is from the center.
pub type Reach = Int where least_reach <= it <= most_reach

pub const directions: List<Vector> =
  List.filled_by(ray_count, ray => point.direction(F64(ray) * tau / F64(ray_count)))

// `volume` is in units that make it the height times the square of the radius.
pub type Water {
  pub readonly center: Point,
  pub readonly edge: List<Reach>,
  pub readonly volume: Size,
  pub readonly radius: F64,
  pub readonly height: Size,
} where edge.size == ray_count
  // So the first three fields are all that has to be kept.
  claim is_measured(@edge, @volume, @radius, @height)

spec fn is_measured(edge: [Reach], volume: Int, radius: F64, height: Int) -> Bool {
  opaque

  mean_square = max(edge.sum(reach => reach * reach) / ray_count, 1)
  identical(radius, F64(mean_square).sqrt()) and height == volume / mean_square
}

pub fn Water.new(center: Point, take edge: List<Reach>, volume: Size) -> Water {
  require edge.size == ray_count

  mean_square = max(edge.sum(reach => reach * reach) / ray_count, 1)
  Water { center, edge, volume, radius: F64(mean_square).sqrt(), height: volume / mean_square }
}

pub fn Water.round(center: Point, radius: Reach, height: Size) -> Water {
  Water(center, List.filled(ray_count, radius), height * radius * radius)
}

pub fn Water.depth_at(self, at: Point) -> Int {
  claim 0 <= result <= @height
  claim if at == @center and @height <= 1_000_000 { result >= @height - 1 }

  (x, y) = (at.x - @center.x, at.y - @center.y)
  reach = @reach_at(bearing_of(F64(x), F64(y)))

  // These steps take the prover through the floats at the very center.
  prove if at == @center { identical(F64(x), 0.0) and identical(F64(y), 0.0) }
  prove identical(bearing_of(0.0, 0.0), 16.0)
  prove 39.0 <= @reach_at(16.0) <= 100_001.0
  prove if at == @center { identical(reach, @reach_at(16.0)) }
  prove if at == @center { (F64(x * x + y * y) / (reach * reach)).abs() <= 1e-9 }

  (F64(@height) * (1.0 - F64(x * x + y * y) / (reach * reach))).to_int_clamped(0, @height)
}

pub fn Water.covers(self, speck: Speck) -> Bool { @depth_at(speck.at) >= speck.size }

// How far away the edge is on any bearing, which may lie between two rays.
pub fn Water.reach_at(self, bearing: F64) -> F64 {
  before = ray_before(bearing)
  (near, far) = (F64(@edge[before]), F64(@reach_of(before + 1)))
  near + (far - near) * (bearing - bearing.floor())
}

// Rays are counted round and round, so that each has neighbors on both sides.
pub fn Water.reach_of(self, ray: Int) -> Reach { @edge[ray.floor_mod(ray_count)] }

pub fn Water.farthest(self) -> Reach { @edge.max() else panic("an edge has rays") }

// This may be off the paper, where `edge_point` gives the nearest place that's on it.
pub fn Water.edge_at(self, ray: Ray) -> Vector {
  @center.vector() + directions[ray] * F64(@edge[ray])
}

// The same, on any bearing.
pub fn Water.edge_toward(self, bearing: F64) -> Vector {
  @center.vector() + point.direction(bearing * tau / F64(ray_count)) * @reach_at(bearing)
}

pub fn Water.edge_point(self, ray: Ray) -> Point { Point.nearest(@edge_at(ray)) }

// A ray's stretch of the edge runs halfway to either neighbor. This many pieces on each side of
// the ray make each one at most 100 microns long, however wide or jagged the water is.
pub fn Water.pieces_beside(self, ray: Ray) -> Int {
  climb = max((@reach_of(ray - 1) - @edge[ray]).abs(), (@reach_of(ray + 1) - @edge[ray]).abs()) / 2
  ((@edge[ray] + climb) / 40 + climb) / 100 + 1
}

// Where the edge is, this many pieces round from the ray.
pub fn Water.edge_beside(self, ray: Ray, pieces: Int) -> Point {
  if pieces == 0 { return @edge_point(ray) }
  bearing = F64(ray) + F64(pieces) / F64(2 * @pieces_beside(ray))
  Point.nearest(@edge_toward(bearing.floor_mod(F64(ray_count))))
}

// The direction of (x, y), counted in rays. Every speck needs this twice at each tick, so it's a
// polynomial, which is good to a fiftieth of a ray and far quicker than atan2.
pub fn bearing_of(x: F64, y: F64) -> F64 {
  quarter = F64(ray_count / 4)
  lean = (y.abs() - x.abs()) / (y.abs() + x.abs() + 1e-9)
  square = lean * lean
  in_quarter = quarter * (0.5 + lean * (0.63345 - square * (0.18245 - square * 0.049)))
  in_half = if x < 0.0 { 2.0 * quarter - in_quarter } else { in_quarter }
  if y < 0.0 { 4.0 * quarter - in_half } else { in_half }
}

pub fn ray_before(bearing: F64) -> Ray { bearing.to_int_clamped(0, ray_count) % ray_count }
