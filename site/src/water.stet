// The shape of one body of water. It's a low dome, whose edge is measured along rays that fan out
// from its center.
import math { tau }
import ./point { Point, Vector }
import ./speck { Speck }

pub const ray_count = 128
pub const least_reach = 40
pub const most_reach = 100_000

pub type Ray = Int where 0 <= it < ray_count

// How far the edge is from the center.
pub type Reach = Int where least_reach <= it <= most_reach

pub const directions: List<Vector> =
  List.filled_by(ray_count, ray => point.direction(F64(ray) * tau / F64(ray_count)))

// `volume` is in units that make it the height times the square of the radius.
pub type Water {
  pub readonly center: Point,
  pub readonly edge: List<Reach>,
  pub readonly volume: Size,
  pub readonly radius: F64,
  pub readonly height: Size,
} where edge.size == ray_count

pub fn Water.new(center: Point, take edge: List<Reach>, volume: Size) -> Water {
  require edge.size == ray_count

  mean_square = max(edge.sum(reach => reach * reach) / ray_count, 1)
  Water { center, edge, volume, radius: F64(mean_square).sqrt(), height: volume / mean_square }
}

pub fn Water.round(center: Point, radius: Reach, height: Size) -> Water {
  Water(center, List.filled(ray_count, radius), height * radius * radius)
}

pub fn Water.depth_at(self, at: Point) -> Int {
  claim 0 <= result <= @height

  (x, y) = (at.x - @center.x, at.y - @center.y)
  reach = @reach_at(F64(y).atan2(F64(x)))
  (F64(@height) * (1.0 - F64(x * x + y * y) / (reach * reach))).to_int_clamped(0, @height)
}

pub fn Water.covers(self, speck: Speck) -> Bool { @depth_at(speck.at) >= speck.size }

// How far away the edge is at any angle, which may lie between two rays.
pub fn Water.reach_at(self, angle: F64) -> F64 {
  rays = angle * (F64(ray_count) / tau)
  before = rays.floor().to_int_clamped(-1000, 1000)
  (near, far) = (F64(@reach_of(before)), F64(@reach_of(before + 1)))
  near + (far - near) * (rays - rays.floor())
}

// Rays are counted round and round, so that each has neighbors on both sides.
pub fn Water.reach_of(self, ray: Int) -> Reach { @edge[ray.floor_mod(ray_count)] }

pub fn Water.edge_point(self, ray: Ray) -> Point {
  Point.nearest(@center.vector() + directions[ray] * F64(@edge[ray]))
}

pub fn nearest_ray(angle: F64) -> Ray {
  (angle * (F64(ray_count) / tau) + 0.5).floor().to_int_clamped(-1000, 1000).floor_mod(ray_count)
}
