import half { F16 }

// No speck is drawn darker than this, as a grain or as haze.
const darkest: F32 = 1.25

// What a texture holds once this has been added to it so many times. It rounds after each.
fn piled_up(each_adds: F32, count: Int) -> F32 {
  var total: F32 = 0
  for _ in 0..count { total = F16.from_f32(total + each_adds).to_f32() }
  total
}

fn one_speck(pigment: Pigment, amount: F32) -> Rgb {
  speck = DrawnSpeck { at: vec2(0, 0), size: F32(pigment.largest), pigment: u32(Int(pigment)) }
  absorbed_by(speck, amount).rgb()
}

fn color_of_pile(pigment: Pigment, amount: F32, count: Int) -> Rgb {
  transmitted(one_speck(pigment, amount).map(adds => piled_up(adds, count)).with_alpha(0))
}

test "a pile of up to a thousand specks has the color that an exact sum would give it" {
  (pigment, amount, count) =
    (each(Pigment.all), darkest / each(1.0, 3.0, 10.0), each(1, 20, 200, 1000))
  exact = transmitted((one_speck(pigment, amount) * F32(count)).with_alpha(0))
  seen = color_of_pile(pigment, amount, count)
  expect seen.r.is_near(exact.r, 0.05)
  expect seen.g.is_near(exact.g, 0.05)
  expect seen.b.is_near(exact.b, 0.05)
}

// The hue drifts a little, since a texture stops counting each channel at a different depth.
test "even a whole jar on one pixel is dark, and lets through most of what its pigment does" {
  (pigment, amount) = (each(Pigment.all), darkest / each(1.0, 3.0, 10.0))
  (absorbed, deep) = (absorbance(pigment), color_of_pile(pigment, amount, pigment.supply))
  channels = [(absorbed.r, deep.r), (absorbed.g, deep.g), (absorbed.b, deep.b)]
  [(_, least_absorbed), _, (_, most_absorbed)] = channels.sorted_by(channel => channel.0) else {
    panic("a color has three channels")
  }

  expect 0 < most_absorbed < 0.06 and least_absorbed > most_absorbed * 4
}
