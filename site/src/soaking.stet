// A new drop soaks the old stain under it, and lifts part of it back into the water.
import random { Rng }
import ./sheet { Sheet, floating_on, has_same_jars }
import ./speck { Speck }
import ./water { Water }

pub const soaking_ticks = 120

// At each tick the water tugs at one dried speck in this many, so a stain fades and doesn't vanish.
const tugged = 45

// `is_held_back` says that a speck came loose, and there was no room afloat for it.
pub data Soaked { lifted: List<Speck>, is_held_back: Bool = false }

pub fn soak(edit sheet: Sheet, index: Size, edit rng: Rng) -> Soaked {
  require index < sheet.drops.size
  claim is_permutation(sheet.stain.specks + result.lifted, old sheet.stain.specks)
  claim floating_on(sheet) <= floating_on(old sheet) + (old sheet).room_afloat()
  claim has_same_jars(old sheet, sheet)
  claim if result.is_held_back { floating_on(sheet) >= 80_000 }

  var lifted = List<Speck>()
  if sheet.drops[index].age >= soaking_ticks { return Soaked { lifted } }

  // Going backward, a lift never moves a speck that's still to be tried.
  (farthest, room) = (sheet.drops[index].water.farthest(), sheet.room_afloat())
  var dried = sheet.stain.specks.size - 1 - rng.below(tugged)
  while dried >= 0 {
    speck = sheet.stain.specks[dried]
    if is_loosened(speck, sheet.drops[index].water, farthest, edit rng) {
      if lifted.size == room { return Soaked { lifted, is_held_back: true } }
      if sheet.lift(dried, index) { lifted.push(speck) }
    }

    dried -= rng.between(1, 2 * tugged - 1)
  }

  Soaked { lifted }
}

// Fine specks come up more easily than coarse ones, and those wedged at the edge stay there.
fn is_loosened(speck: Speck, water: Water, farthest: Int, edit rng: Rng) -> Bool {
  (speck.at.x - water.center.x).abs() < farthest
    and (speck.at.y - water.center.y).abs() < farthest
    and water.depth_at(speck.at) > speck.size + 15
    and rng.below(400) > speck.size
}
