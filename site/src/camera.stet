// Which part of the paper the window shows.
import shading { Camera2d, sqrt, vec2 }
import ./point { paper_reach }

// A window of any shape shows as much paper as a square of this side would.
const side: F32 = 25_300

// `aspect` is the window's width over its height.
pub fn for_window(aspect: F32) -> Camera2d {
  ideal = vec2(sqrt(aspect), 1 / sqrt(aspect)) * side
  size = ideal * min(1, F32(2 * paper_reach) / ideal.max_abs_component())
  Camera2d { top_left: size * -0.5, size }
}

expect for_window(1.6).size.x.is_near(32_000, 5) and for_window(1.6).size.y.is_near(20_000, 5)
expect for_window(40).size.x.is_near(64_000, 1)
