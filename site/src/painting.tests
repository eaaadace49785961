import ./point { Point }
import ./sheet { Sheet }
import ./speck { Speck }
import ./water { Water }

fn small_painting() -> Painting {
  var sheet = Sheet()
  at = Point { x: -120, y: 3400 }
  sheet.place(Water.round(at, 900, 300), [Speck { pigment: :gold, size: 33, at }])
  Painting { sheet: sheet.snapshot(), recipe: Recipe { pigments: [:rose, :gold], radius: 2100 } }
}

test "a file reads back as the painting that it was made from" {
  expect Painting.read(small_painting().file()) == small_painting()
}

test "a file that's cut short anywhere, or has any one bit changed, isn't read" {
  file = small_painting().file()
  for at, byte in file {
    expect Painting.read(file[..at]) is none
    for bit in 0..8 {
      var damaged = copy file
      damaged[at] = byte ^ (1 << bit)
      expect Painting.read(damaged) is none
    }
  }

  expect Painting.read(concat([file, "\n"])) is none
}
