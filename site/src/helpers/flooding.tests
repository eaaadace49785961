// Helpers for the tests that need a wet sheet or a low jar. They use a corner of the paper.
import ../breeze { calm }
import ../drop { Move }
import ../pigment { Pigment }
import ../point { Point }
import ../sheet { Sheet }
import ../speck { Speck }
import ../water { Water }

const corner = Point { x: -24_000, y: 24_000 }

// Sets this many more specks afloat, in water that's deep enough to keep them so for a few seconds.
pub fn flood(edit sheet: Sheet, pigment: Pigment, count: Size) {
  speck = Speck { pigment, size: pigment.smallest, at: corner }
  sheet.place(Water.round(corner, 6000, 600), List.filled(count, speck))
}

// Dries all but `left` of a jar on the paper.
pub fn drain(edit sheet: Sheet, pigment: Pigment, left: Size) {
  used = sheet.in_jar(pigment) - left
  flood(edit sheet, pigment, used)
  sheet.dry(sheet.drops.size - 1, calm, 99_000_000_000, List.filled(used, Move { to: corner }))
  sheet.forget_dried_drops()
}
