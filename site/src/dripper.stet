// Auto drip: lets drops fall by themselves while the painter is only watching.
import random { Rng }
import vectors { vec2 }
import ./drop { Drop }
import ./pigment { Pigment }
import ./pipette { Radius, Recipe }
import ./point { Point, Vector }
import ./sheet { Sheet }
import ./soaking { soaking_ticks }
import ./water { directions }

// These are in ticks.
const opening_gap = 20
const usual_gap = 260

// The dripper waits while this many specks are afloat.
const busy = 26_000

// These go well together. Most have one fine pigment for rings, and a coarser one for a pattern.
const mixtures: List<List<Pigment>> = [
  [:azure, :vermilion], [:azure, :viridian], [:azure, :indigo], [:azure, :rose, :indigo],
  [:rose, :viridian], [:rose, :indigo], [:rose, :gold, :vermilion],
  [:gold, :vermilion], [:gold, :viridian], [:gold, :vermilion, :indigo],
]

const rinse = Recipe { pigments: [], radius: 4600 }

// Once a rinse has soaked, it has done its job, so its water goes this many times as fast.
const rinse_drying_speed = 9

data Planned { recipe: Recipe, at: Vector }

// The first drops, as they're placed in a wide window.
const opening: List<Planned> = [
  planned([:azure, :vermilion], 5200, 0.0, -900.0),
  planned([:rose, :viridian], 3700, -10_300.0, 1400.0),
  planned([:gold, :indigo], 3500, 10_000.0, -3600.0),
  planned([:rose, :gold], 1700, 8200.0, 3600.0),
  planned([:azure], 1300, -7200.0, -5000.0),
]

fn planned(pigments: List<Pigment>, radius: Radius, x: F64, y: F64) -> Planned {
  Planned { recipe: Recipe { pigments, radius }, at: vec2(x, y) }
}

// `rinses` has the centers of the clear drops that it means to take back.
pub type Dripper { ticks_to_wait: Size, opened: Size, rinses: List<Point> = [] }

pub fn Dripper.new() -> Dripper { Dripper { ticks_to_wait: 0, opened: 0 } }

// Skips the rest of the opening, and takes back nothing that the painter may have added to.
pub fn Dripper.stand_aside(edit self) { self = Dripper { ticks_to_wait: 0, opened: opening.size } }

// How many times as fast as usual this drop's water goes.
pub fn Dripper.drying_speed(self, drop: Drop) -> Int {
  if @is_soaked_rinse(drop) { rinse_drying_speed } else { 1 }
}

pub fn Dripper.is_soaked_rinse(self, drop: Drop) -> Bool {
  drop.age >= soaking_ticks and @rinses.has(drop.water.center)
}

// Returns some of what the rinses have lifted to the jars. If the dripper gets no more turns, the
// rest dries on the paper again.
fn Dripper.draw_up_rinses(self, edit sheet: Sheet) {
  for index in 0..sheet.drops.size {
    if @is_soaked_rinse(sheet.drops[index]) {
      sheet.draw_up(index, sheet.drops[index].specks.size / 45 + 1)
    }
  }
}

// `shown` is the width and height of the paper that's in view.
pub fn Dripper.tick(edit self, edit sheet: Sheet, shown: Vector, edit rng: Rng) {
  @draw_up_rinses(edit sheet)
  @ticks_to_wait = max(@ticks_to_wait - 1, 0)
  if @ticks_to_wait > 0 { return }

  if opening.get(@opened) is some(next) {
    at = if shown.x >= shown.y { next.at } else { next.at.perpendicular() }
    if next.recipe.let_fall(edit sheet, Point.nearest(at), edit rng) { @opened += 1 }
  } else if sheet.afloat() < busy and plan(sheet, shown, edit rng) is some(next) {
    // A sheet that isn't busy has room for any drop.
    _ = next.recipe.let_fall(edit sheet, Point.nearest(next.at), edit rng)
    if next.recipe.pigments.is_empty() { @rinses.push(Point.nearest(next.at)) }
    @rinses.retain(center => sheet.drops.any(drop => drop.water.center == center))
  }

  @ticks_to_wait = if @opened < opening.size { opening_gap } else { usual_gap }
}

// Most of each jar is left for the painter. When the dripper has used its share, it rinses the most
// crowded place instead, so the sheet never turns to mud and the jars never run out.
fn plan(sheet: Sheet, shown: Vector, edit rng: Rng) -> Planned? {
  spare = mixtures.filter(mixture => mixture.all(it => sheet.in_jar(it) > it.supply * 3 / 4))
  pigments = rng.choice(spare) else {
    at = try places_barest_first(sheet, shown, rinse.radius, edit rng).last()
    return Planned { recipe: rinse, at }
  }

  radius = 1600 + rng.below(64) * rng.between(40, 64)
  at = try places_barest_first(sheet, shown, radius, edit rng).first()
  Planned { recipe: Recipe { pigments, radius }, at }
}

// A few places in view where a drop wouldn't touch another.
fn places_barest_first(sheet: Sheet, shown: Vector, radius: Int, edit rng: Rng) -> List<Vector> {
  List
    .filled_by(30, _ => (vec2(rng.float(), rng.float()) - 0.5) * shown * 0.84)
    .filter(at => is_dry(sheet, at, F64(radius)))
    .sorted_by(at => staining(sheet, at, F64(radius)))
}

fn is_dry(sheet: Sheet, at: Vector, radius: F64) -> Bool {
  sheet.drops.all(
    drop => (drop.water.center.vector() - at).length() > F64(drop.water.farthest()) + radius * 1.15
  )
}

// A rough measure of how much has dried within a circle.
fn staining(sheet: Sheet, center: Vector, radius: F64) -> Int {
  var total = 0
  for ray, way in directions {
    total += sheet.stain.grip_at(Point.nearest(center + way * (radius * F64(ray % 8 + 1) / 8.0)))
  }

  total
}
