// Lets drops fall by themselves while the painter is only watching.
import random { Rng }
import vectors { vec2 }
import ./pigment { Pigment }
import ./pipette { Radius, Recipe }
import ./point { Point, Vector }
import ./sheet { Sheet }
import ./water { directions }

// These are in steps.
const opening_gap = 20
const usual_gap = 200
const patience = 900

// The dripper waits while this many specks are afloat.
const busy = 26_000

// These go well together. Most have one fine pigment for rings, and a coarser one for a pattern.
const mixtures: List<List<Pigment>> = [
  [:azure, :vermilion], [:azure, :viridian], [:azure, :indigo], [:azure, :rose, :indigo],
  [:rose, :viridian], [:rose, :indigo], [:rose, :gold, :vermilion],
  [:gold, :vermilion], [:gold, :viridian], [:gold, :vermilion, :indigo],
]

data Planned { recipe: Recipe, at: Vector }

// The first drops, as they're placed in a wide window.
const opening: List<Planned> = [
  planned([:azure, :vermilion], 5200, 0.0, -900.0),
  planned([:rose, :viridian], 3700, -10_300.0, 1400.0),
  planned([:gold, :indigo], 3500, 10_000.0, -3600.0),
  planned([:rose, :gold], 1700, 8200.0, 3600.0),
  planned([:azure], 1300, -7200.0, -5000.0),
]

fn planned(pigments: List<Pigment>, radius: Radius, x: F64, y: F64) -> Planned {
  Planned { recipe: Recipe { pigments, radius }, at: vec2(x, y) }
}

pub type Dripper { steps_to_wait: Int, opened: Size }

pub fn Dripper.new() -> Dripper { Dripper { steps_to_wait: 0, opened: 0 } }

// Leaves the sheet to the painter for a while.
pub fn Dripper.hold_off(edit self) { (@steps_to_wait, @opened) = (patience, opening.size) }

// `shown` is the width and height of the paper that's in view.
pub fn Dripper.step(edit self, edit sheet: Sheet, shown: Vector, edit rng: Rng) {
  @steps_to_wait -= 1
  if @steps_to_wait > 0 { return }

  if opening.get(@opened) is some(next) {
    at = if shown.x >= shown.y { next.at } else { next.at.perpendicular() }
    next.recipe.drip(edit sheet, Point.nearest(at), edit rng)
    @opened += 1
  } else if sheet.afloat() < busy and plan(sheet, shown, edit rng) is some(next) {
    next.recipe.drip(edit sheet, Point.nearest(next.at), edit rng)
  }

  @steps_to_wait = if @opened < opening.size { opening_gap } else { usual_gap }
}

// Most of each jar is left for the painter. After that the dripper uses clear water, which goes on
// rearranging the stain without making it any darker.
fn plan(sheet: Sheet, shown: Vector, edit rng: Rng) -> Planned? {
  mixture = mixtures[rng.below(mixtures.size)]
  has_spare = mixture.all(pigment => sheet.in_jar(pigment) > pigment.supply * 2 / 3)
  radius = 1400 + rng.below(64) * rng.between(25, 64)
  places = List.filled_by(30, _ => (vec2(rng.float(), rng.float()) - 0.5) * (shown - F64(radius)))
  dry_places = places.filter(at => is_dry(sheet, at, F64(radius)))

  // Paint goes where the paper is barest, and clear water anywhere.
  if not has_spare {
    return Planned { recipe: Recipe { pigments: [], radius }, at: try dry_places.first() }
  }

  at = try dry_places.min_by(place => staining(sheet, place, F64(radius)))
  Planned { recipe: Recipe { pigments: mixture, radius }, at }
}

fn is_dry(sheet: Sheet, at: Vector, radius: F64) -> Bool {
  sheet.drops.all(
    drop => (drop.water.center.vector() - at).length() > F64(drop.water.farthest()) + radius * 1.15
  )
}

// A rough measure of how much has dried within a circle.
fn staining(sheet: Sheet, center: Vector, radius: F64) -> Int {
  var total = 0
  for ray, way in directions {
    total += sheet.stain.grip_at(Point.nearest(center + way * (radius * F64(ray % 8 + 1) / 8.0)))
  }

  total
}
