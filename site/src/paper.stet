// Bare watercolor paper, lit from the upper left.
import shading { Rgb, Vec2, noise, rgb, vec2 }

pub const toward_light: Vec2 = vec2(-0.6, -0.8)

const cream: Rgb = rgb(0.92, 0.885, 0.81)

pub fn color_at(at: Vec2) -> Rgb {
  relief = tooth(at) - tooth(at + toward_light * 25)
  mottling = noise(at / 5000) * 0.6 + noise(at / 1300) * 0.4 - 0.5
  cream * (1 + relief * 0.16 + mottling * 0.03)
}

// Turning each layer of noise hides the grid that it's made on.
fn tooth(at: Vec2) -> F32 {
  noise(at.rotate(vec2(0.8, 0.6)) / 210) * 0.65
    + noise(at.rotate(vec2(0.28, -0.96)) / 85) * 0.27
    + noise(at / 35) * 0.08
}
