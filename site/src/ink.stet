// Draws specks as the light that they absorb. That adds up, so they can be drawn in any order.
import gpu
import graphics { RenderPass }
import shading { Quad, Rgb, Rgba, Vec2, black, exp, noise, round, rgb, smoothstep, sqrt, vec2 }
import ./pigment { Pigment }
import ./scene { Dot, DrawnSpeck, from_dot }

// Each speck is drawn twice: as a sharp grain, and as a faint haze that tints what's around it.
// The haze is so soft that it needs only one pixel for every few across.
pub const haze_shrink = 4

// What a speck absorbs is rounded to a whole number of levels. A texture adds those exactly, up to
// a very dark color, so drawing a speck again with a negative strength rubs it out. What that
// leaves on a darker pile is cleared by the next draft.
const levels: F32 = 200

// What one level is stored as. A texture's 16-bit floats can't overflow if each speck adds less
// than 16, since near their limit so little is rounded away. A power of two keeps the sums exact.
const level: F32 = 1.0 / 256

table absorbance(pigment: Pigment) -> Rgb {
  :azure     => rgb(1.9, 0.62, 0.16)
  :rose      => rgb(0.12, 1.7, 0.7)
  :gold      => rgb(0.02, 0.42, 2.1)
  :viridian  => rgb(2.1, 0.55, 1.0)
  :vermilion => rgb(0.12, 1.7, 2.3)
  :indigo    => rgb(2.5, 2.3, 1.0)
}

const absorbances: List<Rgb> = Pigment.all.map(absorbance)

// `pixel_size` is in microns. A speck that's smaller than a pixel is drawn wider and fainter.
pub fn draw_grains(edit pass: RenderPass, grains: gpu.Buffer<Dot>, pixel_size: F32, strength: F32) {
  pass.draw_quads(
    grains,
    :sum,
    dot => Quad.square(from_dot(dot).at, radius_of(from_dot(dot)) * 1.3 + pixel_size * 1.5),
    (pixel, dot) => {
      speck = from_dot(dot)
      offset = pixel.position_2d() - speck.at
      radius = max(radius_of(speck), pixel_size * 0.7)
      outline = radius * (0.75 + noise(offset / speck.size * 1.8 + speck.at) * 0.5)
      cover = smoothstep(0.7, -0.7, (offset.length() - outline) / pixel_size)
      absorbed_by(
        speck,
        cover * (radius_of(speck) / radius).powi(2) * (0.55 + speck.size * 0.007) * strength,
      )
    },
  )
}

// `reach` is how far the haze spreads. Spreading it farther makes it fainter.
pub fn draw_haze(edit pass: RenderPass, grains: gpu.Buffer<Dot>, reach: F32, strength: F32) {
  pass.draw_quads(
    grains,
    :sum,
    dot => Quad.square(from_dot(dot).at, reach),
    (pixel, dot) => {
      speck = from_dot(dot)
      nearness = smoothstep(reach, 0, (pixel.position_2d() - speck.at).length())

      // Fine specks tint the water, while coarse ones are seen one by one.
      fineness = 0.2 + smoothstep(48, 30, speck.size) * 0.8
      absorbed_by(speck, nearness * fineness * strength * 7000 / (reach * reach))
    },
  )
}

// The share of the light that comes back through what has been drawn. Specks scatter light as well
// as absorbing it, so a thick layer deepens to its full color, and doesn't go on to black.
pub fn transmitted(absorbed: Rgba) -> Rgb {
  amounts = absorbed.rgb().max(black) / (levels * level)
  thickness = (amounts.r + amounts.g + amounts.b) / 7.5
  (amounts / sqrt(1 + thickness * thickness)).map(amount => exp(-amount))
}

// The finest specks are drawn larger than life, or they couldn't be seen at all.
fn radius_of(speck: DrawnSpeck) -> F32 { 13 + speck.size * 0.28 }

fn absorbed_by(speck: DrawnSpeck, amount: F32) -> Rgba {
  ((absorbances[min(speck.pigment, 5)] * (amount * levels)).map(round) * level).with_alpha(0)
}
