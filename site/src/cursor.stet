// What's drawn at the pointer: the outline of the next drop or pinch, or the warm air as it blows.
import math { tau }
import shading { Quad, Rgb, Rgba, Vec2, noise, rgb, sin, smoothstep, vec2 }
import ./breeze { range }

const amber: Rgb = rgb(1, 0.5, 0.14)
const pencil: Rgb = rgb(0.08, 0.07, 0.07)

// `drop_radius` is 0 if no outline is wanted. `time` is in seconds.
pub data Cursor { at: Vec2, drop_radius: F32, air_at: Vec2, air_strength: F32, time: F32 }

pub const no_cursor = Cursor {
  at: Vec2.zero(),
  drop_radius: 0,
  air_at: Vec2.zero(),
  air_strength: 0,
  time: 0,
}

pub fn Cursor.outline_quad(self) -> Quad { Quad.square(@at, @drop_radius * 1.2) }

pub fn Cursor.outline(self, at: Vec2, pixel_size: F32) -> Rgba {
  offset = at - @at + vec2(0.01, 0)
  line = smoothstep(14 + pixel_size, 0, (offset.length() - @drop_radius).abs())
  dashes = smoothstep(-0.3, 0.3, sin(offset.y.atan2(offset.x) * (@drop_radius * tau / 320).round()))
  pencil.with_alpha(line * dashes * (1 - @air_strength) * 0.55)
}

pub fn Cursor.air_quad(self) -> Quad {
  Quad.square(@air_at, if @air_strength > 0 { range } else { 0 })
}

// A warm glow, with wisps that stream outward.
pub fn Cursor.air(self, at: Vec2) -> Rgba {
  (out, way) = ((at - @air_at).length() / range, (at - @air_at).normalize_or_zero())
  lane = noise(way * 9 + vec2(out * 0.8, @time * 0.5))
  gust = sin(out * 11 - @time * 9 + noise(way * 5) * 16)
  wisps = smoothstep(0.55, 0.9, lane) * smoothstep(0, 1, gust) * smoothstep(0.03, 0.25, out)
  amber.with_alpha(@air_strength * smoothstep(1, 0, out) * (0.24 + wisps * 0.45))
}

// How the air tilts the surface of any water here.
pub fn Cursor.ripple(self, at: Vec2) -> Vec2 {
  out = (at - @air_at).length() / range
  wave = sin(out * 48 - @time * 17 + noise(at / 900) * 4)
  (at - @air_at).normalize_or_zero()
    * (wave * @air_strength * smoothstep(1, 0.1, out) * min(out * 9, 1))
}
