// Mixes a drop, and lets it fall on the sheet. A pinch is measured out here too.
import math { tau }
import random { Rng }
import ./pigment { Pigment }
import ./point { Coordinate, Point }
import ./sheet { Sheet, floating_on, only_adds_specks }
import ./speck { Speck, SpeckSize, tallies_add_up, tally }
import ./water { Water }

// About how far a drop will spread.
pub type Radius = Int where 1200 <= it <= 6400

// A drop with no pigments is clear water.
pub data Recipe { pigments: List<Pigment>, radius: Radius } where pigments.size <= Pigment.all.size

const middling_radius = 4000

// A pinch is scattered up to this far from the tap.
pub const pinch_reach = 1000

// Returns false, and changes nothing, if the sheet is too wet for the drop.
pub fn Recipe.let_fall(self, edit sheet: Sheet, at: Point, edit rng: Rng) -> Bool {
  claim result == fits(self, old sheet)
  claim if result { has_fallen_whole(self, old sheet, sheet) } else { identical(sheet, old sheet) }
  claim floating_on(sheet) <= floating_on(old sheet) + (old sheet).room_afloat()

  if not @has_room_on(sheet) { return false }

  // It lands as a tall bead, which then spreads by itself.
  bead = Water.round(at, @radius * 3 / 5, @radius / 3)
  var specks = List<Speck>()
  for index, pigment in @pigments {
    invariant every other: Pigment {
      tally(specks, other) == @pigments[..index].count(mixed => mixed == other) * @dose_of(other)
    }

    for made in 0..@dose_of(pigment) {
      invariant every other: Pigment {
        tally(specks, other)
          == @pigments[..index].count(mixed => mixed == other) * @dose_of(other)
            + if other == pigment { made } else { 0 }
      }

      specks.push(speck_in(bead, pigment, edit rng))
    }
  }

  prove every speck in specks { bead.depth_at(speck.at) >= speck.size }
  prove every pigment: Pigment {
    min(tally(specks, pigment), sheet.in_jar(pigment)) == @drawn_from(sheet, pigment)
  }

  sheet.place(bead, specks)
  proof tallies_add_up(sheet.drops[sheet.drops.size - 1].specks)
  true
}

pub fn Recipe.has_room_on(self, sheet: Sheet) -> Bool {
  claim result == fits(self, sheet)

  prove every pigment: Pigment { @drawn_from(sheet, pigment) == owed(self, sheet, pigment) }
  Pigment.all.sum(pigment => @drawn_from(sheet, pigment)) <= sheet.room_afloat()
}

// A drop that takes no specks always fits.
pub spec fn fits(recipe: Recipe, sheet: Sheet) -> Bool {
  taken = Pigment.all.sum(pigment => owed(recipe, sheet, pigment))
  taken == 0 or floating_on(sheet) + taken <= 80_000
}

// There's one more drop, and it has all of each dose that the jars could supply.
pub spec fn has_fallen_whole(recipe: Recipe, before: Sheet, after: Sheet) -> Bool {
  after.drops.size == before.drops.size + 1 and every pigment: Pigment {
    tally(after.drops[before.drops.size].specks, pigment) == owed(recipe, before, pigment)
  }
}

spec fn owed(recipe: Recipe, sheet: Sheet, pigment: Pigment) -> Int {
  min(recipe.pigments.count_of(pigment) * recipe.dose_of(pigment), sheet.in_jar(pigment))
}

// How many specks the drop would take from this pigment's jar.
fn Recipe.drawn_from(self, sheet: Sheet, pigment: Pigment) -> Int {
  min(@pigments.count(mixed => mixed == pigment) * @dose_of(pigment), sheet.in_jar(pigment))
}

// Each pigment's share shrinks as more are mixed in, so that a rich mixture doesn't turn black.
fn Recipe.dose_of(self, pigment: Pigment) -> Int {
  claim 1 <= result <= 50_000

  pigment.dose * @radius * @radius * 4 / (middling_radius * middling_radius * (@pigments.size + 2))
}

fn speck_in(bead: Water, pigment: Pigment, edit rng: Rng) -> Speck {
  proved require 200 <= bead.height <= 1_000_000
  claim result.pigment == pigment and bead.depth_at(result.at) >= result.size

  size = random_size(pigment, edit rng)

  // It starts well inside the part of the bead that's deep enough for it.
  deep_share = 1.0 - F64(size) / F64(bead.height)
  distance = (rng.float() * deep_share).sqrt() * bead.radius * 0.95
  at = Point.nearest(bead.center.vector() + point.direction(rng.float() * tau) * distance)

  // The sheet would leave a speck in its jar, if rounding ever took it into the shallows.
  Speck { pigment, size, at: if bead.depth_at(at) >= size { at } else { bead.center } }
}

// A pinch is measured out as the smallest drop of the same mix is.
pub fn Recipe.for_pinch(self) -> Recipe { Recipe { pigments: @pigments, radius: 1200 } }

// One drop that's under the tap has gained specks within 1 mm of it. It has no more of a pigment
// than the recipe is owed, and just that many if any speck could land all over the circle.
pub spec fn has_been_pinched(recipe: Recipe, at: Point, before: Sheet, after: Sheet) -> Bool {
  any index in 0..before.drops.size {
    drop = before.drops[index]
    drop.water.depth_at(at) > 0
      and only_adds_specks(index, before, after)
      and after.drops[index].specks.size > drop.specks.size
      and is_pinch(after.drops[index].specks[drop.specks.size..], recipe, at, before, drop.water)
  }
}

pub spec fn is_pinch(
  added: [Speck],
  recipe: Recipe,
  at: Point,
  sheet: Sheet,
  water: Water,
) -> Bool {
  (every speck in added { is_within_1_mm(speck.at, at) }) and every pigment: Pigment {
    if is_clear_of_border(at) and is_deep_around(at, water) {
      tally(added, pigment) == owed(recipe, sheet, pigment)
    } else {
      tally(added, pigment) <= owed(recipe, sheet, pigment)
    }
  }
}

// The jars have nothing for it, or within 1 mm of the tap the paper ends or a drop there is
// shallow.
pub spec fn may_take_nothing(recipe: Recipe, at: Point, sheet: Sheet) -> Bool {
  (every pigment: Pigment { owed(recipe, sheet, pigment) == 0 })
    or not is_clear_of_border(at)
    or any drop in sheet.drops {
      drop.water.depth_at(at) > 0 and not is_deep_around(at, drop.water)
    }
}

spec fn is_clear_of_border(at: Point) -> Bool {
  -31_000 <= at.x < 31_000 and -31_000 <= at.y < 31_000
}

spec fn is_deep_around(at: Point, water: Water) -> Bool {
  every near: Point {
    if is_within_1_mm(near, at) { water.depth_at(near) >= 100 }
  }
}

spec fn is_within_1_mm(one: Point, other: Point) -> Bool {
  (one.x - other.x) * (one.x - other.x) + (one.y - other.y) * (one.y - other.y) <= 1000 * 1000
}

// Where the specks that the jars can give would land, if they were scattered dry round this point.
// It leaves out those that would land beyond the paper.
pub fn Recipe.scatter(self, sheet: Sheet, at: Point, edit rng: Rng) -> List<Speck> {
  claim every speck in result { is_within_1_mm(speck.at, at) }
  claim every pigment: Pigment {
    is_share(tally(result, pigment), owed(self, sheet, pigment), at)
  }

  claim if fits(self, sheet) { result.size <= sheet.room_afloat() }

  var specks = List<Speck>()
  for index, pigment in Pigment.all {
    invariant every other: Pigment {
      is_share(
        tally(specks, other),
        if Int(other) < index { @drawn_from(sheet, other) } else { 0 },
        at,
      )
    }

    spec earlier = specks
    for made in 0..@drawn_from(sheet, pigment) {
      invariant every other: Pigment {
        is_share(
          tally(specks, other) - tally(earlier, other),
          if other == pigment { made } else { 0 },
          at,
        )
      }

      if speck_near(at, pigment, edit rng) is some(speck) { specks.push(speck) }
    }
  }

  proof tallies_add_up(specks)
  specks
}

// Only the border keeps any that were scattered from landing.
spec fn is_share(landed: Int, scattered: Int, at: Point) -> Bool {
  if is_clear_of_border(at) { landed == scattered } else { landed <= scattered }
}

// Returns none if it would land beyond the paper.
fn speck_near(center: Point, pigment: Pigment, edit rng: Rng) -> Speck? {
  claim if result is some(speck) {
    speck.pigment == pigment and is_within_1_mm(speck.at, center)
  } else {
    not is_clear_of_border(center)
  }

  // The square root spreads them evenly, and the last micron is left for rounding.
  distance = rng.float().sqrt() * F64(pinch_reach - 1)
  offset = Point.nearest(point.direction(rng.float() * tau) * distance)
  is_in_reach = offset.x * offset.x + offset.y * offset.y <= pinch_reach * pinch_reach
  (x, y) = if is_in_reach {
    (center.x + offset.x, center.y + offset.y)
  } else {
    (center.x, center.y)
  }

  size = random_size(pigment, edit rng)
  Speck { pigment, size, at: Point { x: try Coordinate.of(x), y: try Coordinate.of(y) } }
}

fn random_size(pigment: Pigment, edit rng: Rng) -> SpeckSize {
  pigment.smallest + rng.below(pigment.largest - pigment.smallest + 1)
}
