// Mixes a drop, and lets it fall on the sheet.
import math { tau }
import random { Rng }
import ./pigment { Pigment }
import ./point { Point }
import ./sheet { Sheet, floating_on }
import ./speck { Speck, SpeckSize, tallies_add_up, tally }
import ./water { Water }

pub const smallest_radius = 1200
pub const largest_radius = 6400

// About how far a drop will spread.
pub type Radius = Int where smallest_radius <= it <= largest_radius

// A drop with no pigments is clear water.
pub data Recipe { pigments: List<Pigment>, radius: Radius } where pigments.size <= Pigment.all.size

const middling_radius = 4000

// Returns false, and changes nothing, if the sheet is too wet for the drop.
pub fn Recipe.let_fall(self, edit sheet: Sheet, at: Point, edit rng: Rng) -> Bool {
  claim result == fits(self, old sheet)
  claim if result { has_fallen_whole(self, old sheet, sheet) } else { identical(sheet, old sheet) }
  claim floating_on(sheet) <= floating_on(old sheet) + (old sheet).room_afloat()

  if not @has_room_on(sheet) { return false }

  // It lands as a tall bead, which then spreads by itself.
  bead = Water.round(at, @radius * 3 / 5, @radius / 3)
  var specks = List<Speck>()
  for index, pigment in @pigments {
    invariant every other: Pigment {
      tally(specks, other) == @pigments[..index].count(mixed => mixed == other) * @dose_of(other)
    }

    for made in 0..@dose_of(pigment) {
      invariant every other: Pigment {
        tally(specks, other)
          == @pigments[..index].count(mixed => mixed == other) * @dose_of(other)
            + if other == pigment { made } else { 0 }
      }

      specks.push(speck_in(bead, pigment, edit rng))
    }
  }

  prove every speck in specks { bead.depth_at(speck.at) >= speck.size }
  prove every pigment: Pigment {
    min(tally(specks, pigment), sheet.in_jar(pigment)) == @drawn_from(sheet, pigment)
  }

  sheet.place(bead, specks)
  proof tallies_add_up(sheet.drops[sheet.drops.size - 1].specks)
  true
}

pub fn Recipe.has_room_on(self, sheet: Sheet) -> Bool {
  claim result == fits(self, sheet)

  prove every pigment: Pigment { @drawn_from(sheet, pigment) == owed(self, sheet, pigment) }
  Pigment.all.sum(pigment => @drawn_from(sheet, pigment)) <= sheet.room_afloat()
}

// A drop that takes no specks always fits.
pub spec fn fits(recipe: Recipe, sheet: Sheet) -> Bool {
  taken = Pigment.all.sum(pigment => owed(recipe, sheet, pigment))
  taken == 0 or floating_on(sheet) + taken <= 80_000
}

// There's one more drop, and it has all of each dose that the jars could supply.
pub spec fn has_fallen_whole(recipe: Recipe, before: Sheet, after: Sheet) -> Bool {
  after.drops.size == before.drops.size + 1 and every pigment: Pigment {
    tally(after.drops[before.drops.size].specks, pigment) == owed(recipe, before, pigment)
  }
}

pub spec fn owed(recipe: Recipe, sheet: Sheet, pigment: Pigment) -> Int {
  min(recipe.pigments.count_of(pigment) * recipe.dose_of(pigment), sheet.in_jar(pigment))
}

// How many specks the drop would take from this pigment's jar.
pub fn Recipe.drawn_from(self, sheet: Sheet, pigment: Pigment) -> Int {
  min(@pigments.count(mixed => mixed == pigment) * @dose_of(pigment), sheet.in_jar(pigment))
}

// Each pigment's share shrinks as more are mixed in, so that a rich mixture doesn't turn black.
fn Recipe.dose_of(self, pigment: Pigment) -> Int {
  claim 1 <= result <= 50_000

  pigment.dose * @radius * @radius * 4 / (middling_radius * middling_radius * (@pigments.size + 2))
}

fn speck_in(bead: Water, pigment: Pigment, edit rng: Rng) -> Speck {
  proved require 200 <= bead.height <= 1_000_000
  claim result.pigment == pigment and bead.depth_at(result.at) >= result.size

  size = random_size(pigment, edit rng)

  // It starts well inside the part of the bead that's deep enough for it.
  deep_share = 1.0 - F64(size) / F64(bead.height)
  distance = (rng.float() * deep_share).sqrt() * bead.radius * 0.95
  at = Point.nearest(bead.center.vector() + point.direction(rng.float() * tau) * distance)

  // The sheet would leave a speck in its jar, if rounding ever took it into the shallows.
  Speck { pigment, size, at: if bead.depth_at(at) >= size { at } else { bead.center } }
}

pub fn random_size(pigment: Pigment, edit rng: Rng) -> SpeckSize {
  pigment.smallest + rng.below(pigment.largest - pigment.smallest + 1)
}
