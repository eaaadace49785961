// A pinch of dry pigment, scattered round a tap. The code comes first, and then the rules that it's
// proved to keep, which have their own numbers.
import math { tau }
import random { Rng }
import ./pigment { Pigment }
import ./pipette { Recipe, fits, owed, random_size, smallest_radius }
import ./point { Coordinate, Point }
import ./sheet { Sheet, only_adds_specks }
import ./speck { Speck, tallies_add_up, tally }
import ./water { Water }

// A pinch is scattered up to this far from the tap.
pub const pinch_reach = 1000

// A pinch is measured out as the smallest drop of the same mix is.
pub fn measure(mix: Recipe) -> Recipe { Recipe { pigments: mix.pigments, radius: smallest_radius } }

// Where the specks that the jars can give would land, if they were scattered dry round this point.
// It leaves out those that would land beyond the paper.
pub fn scatter(recipe: Recipe, sheet: Sheet, at: Point, edit rng: Rng) -> List<Speck> {
  claim every speck in result { is_within_1_mm(speck.at, at) }
  claim every pigment: Pigment {
    is_share(tally(result, pigment), owed(recipe, sheet, pigment), at)
  }

  claim if fits(recipe, sheet) { result.size <= sheet.room_afloat() }

  var specks = List<Speck>()
  for index, pigment in Pigment.all {
    invariant every other: Pigment {
      is_share(
        tally(specks, other),
        if Int(other) < index { recipe.drawn_from(sheet, other) } else { 0 },
        at,
      )
    }

    spec earlier = specks
    for made in 0..recipe.drawn_from(sheet, pigment) {
      invariant every other: Pigment {
        is_share(
          tally(specks, other) - tally(earlier, other),
          if other == pigment { made } else { 0 },
          at,
        )
      }

      if speck_near(at, pigment, edit rng) is some(speck) { specks.push(speck) }
    }
  }

  proof tallies_add_up(specks)
  specks
}

// Returns none if it would land beyond the paper.
fn speck_near(center: Point, pigment: Pigment, edit rng: Rng) -> Speck? {
  claim if result is some(speck) {
    speck.pigment == pigment and is_within_1_mm(speck.at, center)
  } else {
    not is_clear_of_border(center)
  }

  // The square root spreads them evenly, and the last micron is left for rounding.
  distance = rng.float().sqrt() * F64(pinch_reach - 1)
  offset = Point.nearest(point.direction(rng.float() * tau) * distance)

  // Rounding moves it by less than that micron, so it's always in reach. But the proof can't follow
  // the floats, so this is tested in whole numbers, with the center as a place that's surely near.
  is_in_reach = offset.x * offset.x + offset.y * offset.y <= pinch_reach * pinch_reach
  (x, y) = if is_in_reach {
    (center.x + offset.x, center.y + offset.y)
  } else {
    (center.x, center.y)
  }

  size = random_size(pigment, edit rng)
  Speck { pigment, size, at: Point { x: try Coordinate.of(x), y: try Coordinate.of(y) } }
}

// One drop that's under the tap has gained specks within 1 mm of it. It has no more of a pigment
// than the recipe is owed, and just that many if any speck could land all over the circle.
pub spec fn has_been_pinched(recipe: Recipe, at: Point, before: Sheet, after: Sheet) -> Bool {
  any index in 0..before.drops.size {
    drop = before.drops[index]
    drop.water.depth_at(at) > 0
      and only_adds_specks(index, before, after)
      and after.drops[index].specks.size > drop.specks.size
      and is_pinch(after.drops[index].specks[drop.specks.size..], recipe, at, before, drop.water)
  }
}

// These specks are a pinch of this recipe, into this water.
pub spec fn is_pinch(
  added: [Speck],
  recipe: Recipe,
  at: Point,
  sheet: Sheet,
  water: Water,
) -> Bool {
  (every speck in added { is_within_1_mm(speck.at, at) }) and every pigment: Pigment {
    if is_clear_of_border(at) and is_deep_around(at, water) {
      tally(added, pigment) == owed(recipe, sheet, pigment)
    } else {
      tally(added, pigment) <= owed(recipe, sheet, pigment)
    }
  }
}

// The jars have nothing for it, or within 1 mm of the tap the paper ends or a drop there is
// shallow.
pub spec fn may_take_nothing(recipe: Recipe, at: Point, sheet: Sheet) -> Bool {
  (every pigment: Pigment { owed(recipe, sheet, pigment) == 0 })
    or not is_clear_of_border(at)
    or any drop in sheet.drops {
      drop.water.depth_at(at) > 0 and not is_deep_around(at, drop.water)
    }
}

// Only the border keeps any that were scattered from landing.
spec fn is_share(landed: Int, scattered: Int, at: Point) -> Bool {
  if is_clear_of_border(at) { landed == scattered } else { landed <= scattered }
}

// The paper reaches 32,000 from its middle, and a pinch reaches 1,000 from the tap.
spec fn is_clear_of_border(at: Point) -> Bool {
  -31_000 <= at.x < 31_000 and -31_000 <= at.y < 31_000
}

// No speck is larger than 100, so any could land anywhere in the circle.
spec fn is_deep_around(at: Point, water: Water) -> Bool {
  every near: Point {
    if is_within_1_mm(near, at) { water.depth_at(near) >= 100 }
  }
}

spec fn is_within_1_mm(one: Point, other: Point) -> Bool {
  (one.x - other.x) * (one.x - other.x) + (one.y - other.y) * (one.y - other.y) <= 1000 * 1000
}
