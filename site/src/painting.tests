import codec
import ./point { Point }
import ./sheet { Sheet }
import ./speck { Speck }
import ./water { Water }

fn small_painting() -> Painting {
  var sheet = Sheet()
  at = Point { x: -120, y: 3400 }
  sheet.place(Water.round(at, 900, 300), [Speck { pigment: :gold, size: 33, at }])
  Painting { sheet: sheet.snapshot(), recipe: Recipe { pigments: [:rose, :gold], radius: 2100 } }
}

test "a file reads back as the painting that it was made from" {
  expect Painting.read(small_painting().file()) == small_painting()
}

test "a file that's cut short anywhere, or has any one bit changed, isn't read" {
  file = small_painting().file()
  for at, byte in file {
    expect Painting.read(file[..at]) is none
    for bit in 0..8 {
      var damaged = copy file
      damaged[at] = byte ^ (1 << bit)
      expect Painting.read(damaged) is none
    }
  }

  expect Painting.read(concat([file, "\n"])) is none
}

// People have these in their browsers, so later versions have to go on reading them.
test "a file from the first version still has its speck" {
  file = codec.from_hex(
    "82641cb17b831942f386019dea06400d030020bf0200df22020060ea000050c30000a8610000"
      + "60822c2fddfbea0188cc0a87e901e800820941f1ad19340861c0b8f50ab64a92"
  ) else panic("it's hex")
  kept = Painting.read(file) else panic("the file is sound")
  sheet = Sheet.of(kept.sheet) else panic("its sheet keeps the rules")
  expect sheet.stain.specks == [Speck { pigment: :gold, size: 33, at: Point { x: -120, y: 3400 } }]
  expect kept.recipe == Recipe { pigments: [:azure], radius: 2100 }
}
