import ./breeze { calm }
import ./pigment { Pigment }
import ./pipette { Recipe }
import ./sheet { Sheet }

const radius = 2000

// The stain of one drop in the middle of the paper, after this many ticks or once it has dried.
fn stain_of(pigments: List<Pigment>, ticks: Int) -> Sheet {
  var sheet = Sheet(), rng = random.new(1)
  expect Recipe { pigments, radius }.let_fall(edit sheet, Point { x: 0, y: 0 }, edit rng)
  for _ in 0..ticks { tick(edit sheet, edit rng) }
  sheet
}

fn tick(edit sheet: Sheet, edit rng: Rng) {
  drop = sheet.drops.first() else return
  (loss, proposed) = (evaporation(drop.water, calm), moves(drop, sheet.stain, calm, edit rng))
  sheet.dry(0, calm, loss, proposed)
  sheet.forget_dried_drops()
}

fn distances(sheet: Sheet, pigment: Pigment) -> List<F64> {
  sheet.stain.specks
    .filter(speck => speck.pigment == pigment)
    .map(speck => speck.at.vector().length())
}

test "a drop dries, and leaves all of its specks on the paper" {
  sheet = stain_of([:azure, :indigo], 3000)
  expect sheet.drops.is_empty()
  expect distances(sheet, :azure).size == Pigment.azure.dose / 4
  expect distances(sheet, :indigo).size == Pigment.indigo.dose / 4
}

fn farthest(sheet: Sheet, pigment: Pigment) -> F64 { distances(sheet, pigment).max() else 0.0 }

test "the finest specks reach farthest out" {
  sheet = stain_of([:azure, :gold, :indigo], 3000)
  expect farthest(sheet, :azure) > farthest(sheet, :gold) + 30.0
  expect farthest(sheet, :gold) > farthest(sheet, :indigo) + 30.0
  expect farthest(sheet, :indigo) > 1000.0
}

test "the edge sticks and snaps, so a drop leaves separate rings" {
  var sheet = Sheet(), rng = random.new(1), pauses = 0, still_for = 0
  expect Recipe { pigments: [:rose], radius: 3000 }.let_fall(
    edit sheet,
    Point { x: 0, y: 0 },
    edit rng,
  )
  while not sheet.drops.is_empty() {
    still_for = if sheet.drops[0].shifts.all(shift => shift == 0) { still_for + 1 } else { 0 }
    if still_for == 60 { pauses += 1 }
    tick(edit sheet, edit rng)
  }

  expect 3 <= pauses <= 8
}

// The share of a pigment's dried specks that lie within 90 microns of a spoke, and within 200 of a
// spot. Specks that were spread evenly would give about a third, and a seventh.
fn gathered(sheet: Sheet, pigment: Pigment) -> (F64, F64) {
  pattern = Eddies.of(Water.round(Point { x: 0, y: 0 }, radius, 1))
  places =
    sheet.stain.specks.filter(speck => speck.pigment == pigment).map(speck => speck.at.vector())
  on_spokes = places.count(at => pattern.to_spoke(at.length(), bearing_of(at.x, at.y)).abs() < 90.0)
  on_spots =
    places.count(at => pattern.to_spot(at.length(), bearing_of(at.x, at.y)).length() < 200.0)
  (F64(on_spokes) / F64(places.size), F64(on_spots) / F64(places.size))
}

test "middling specks dry in spokes and coarse ones in spots, but fine ones do neither" {
  sheet = stain_of([:azure, :viridian, :indigo], 3000)
  expect gathered(sheet, :viridian).0 > 0.7 and gathered(sheet, :azure).0 < 0.5
  expect gathered(sheet, :indigo).1 > 0.5 and gathered(sheet, :azure).1 < 0.25
}
