// How a drop looks: a wet lens, with a shadow on one side and a window's reflection on the other.
import gpu
import math { tau }
import shading { Quad, Rgb, Rgba, Vec2, fract, mix, rgb, saturate, smoothstep, vec2, white }
import ./paper { toward_light }
import ./scene { Pool, Rim }
import ./water { ray_count }

const shadow_color: Rgb = rgb(0.1, 0.085, 0.11)
const widest_shadow: F32 = 420

// The water above one pixel. `inside` is how far that is from the edge, and is negative beyond it.
// `tilt` points downhill, and its length goes from 0 at the top to about 1 at the edge.
pub data Surface { inside: F32, tilt: Vec2, ripple: Vec2, flash: F32, radius: F32 }

pub fn quad(pool: Pool) -> Quad { Quad.square(pool.center, pool.farthest + widest_shadow) }

pub fn surface(pool: Pool, rims: gpu.Buffer<Rim>, at: Vec2, ripple: Vec2) -> Surface {
  offset = at - pool.center + vec2(0.01, 0)
  (distance, outward) = (offset.length(), offset.normalize_or_zero())
  rim = rim_at(pool, rims, (offset.y.atan2(offset.x) / tau + 1) * F32(ray_count))

  // The dome is smooth on top, and only takes the shape of the edge as it comes down to it.
  near_edge = saturate(distance / rim.reach).powi(2)
  steepness = min(distance / mix(pool.radius, rim.reach, near_edge), 1)
  tilt =
    (outward - outward.perpendicular() * (rim.lean * near_edge)).normalize_or_zero() * steepness
  Surface { inside: rim.reach - distance, tilt, ripple, flash: rim.flash, radius: pool.radius }
}

fn rim_at(pool: Pool, rims: gpu.Buffer<Rim>, bearing: F32) -> Rim {
  ray = bearing.to_int_clamped(0, 2 * ray_count)
  before = rims.items()[Int(pool.first_rim) + ray % ray_count]
  after = rims.items()[Int(pool.first_rim) + (ray + 1) % ray_count]
  before + (after - before) * fract(bearing)
}

// `beneath` is the color of the paper and the specks, as they're seen through the water.
pub fn Surface.color(self, beneath: Rgb, pixel_size: F32) -> Rgba {
  cover = smoothstep(-0.7, 0.7, @inside / pixel_size)

  // Shade deepens the water's own color, where plain darkening would turn it gray.
  shade = @shade()
  wet = (beneath * white.mix(beneath * 0.64, shade)).mix(white, @gleam())
  (shadow_color.opaque() * @shadow()).mix(wet.opaque(), cover)
}

// The deeper the water, the more its tint shows.
pub fn Surface.tinting(self) -> F32 { 1.25 - @tilt.length_squared() * 0.65 }

// The lens bends light away from the side that faces it, and focuses it on the other.
fn Surface.shade(self) -> F32 {
  (facing, steep) = (@tilt.dot(toward_light), @tilt.length_squared())
  outline = smoothstep(80, 0, @inside) * 0.7
  min(
    0.1 + facing * steep * 0.45 + steep.powi(6) * 0.2 + outline - @ripple.dot(toward_light) * 0.3,
    1,
  )
}

fn Surface.gleam(self) -> F32 {
  // Reflections crowd together toward the edge, which curves the window's panes.
  mirrored = @tilt * (1 + @tilt.length_squared() * 0.9) + @ripple * 0.13
  in_window = (mirrored - toward_light * 1.05).rotate(toward_light * vec2(1, -1)).abs()
  panes = smoothstep(0.11, 0.06, (in_window - vec2(0.13, 0.2)).max(Vec2.zero()).length())
    * (0.4 + smoothstep(0.004, 0.025, min(in_window.x * 0.7, in_window.y)) * 0.6)
  sheen = smoothstep(0.9, 0, in_window.length()) * 0.05
  glint = smoothstep(0.84, 0.97, -@tilt.dot(toward_light)) * smoothstep(60, 130, @inside) * 0.3

  // The edge catches the light while it's snapping inward.
  snap = @flash * smoothstep(170, 40, @inside) * 0.6
  crests = smoothstep(0.4, 1, @ripple.dot(toward_light)) * 0.25
  saturate(crests + panes * smoothstep(0.52, 0.86, @tilt.length()) + sheen + glint + snap)
}

fn Surface.shadow(self) -> F32 {
  away = saturate(0.4 - @tilt.dot(toward_light) * 0.6)
  width = min(60 + @radius * 0.08, widest_shadow) * (0.15 + away * 0.85)
  smoothstep(-width, 0, @inside) * (0.08 + away * 0.32)
}
