import ./pigment { Pigment }
import ./pipette { Recipe }
import ./sheet { Sheet }

const radius = 2000

// The stain of one drop in the middle of the paper, after this many steps or once it has dried.
fn stain_of(pigments: List<Pigment>, steps: Int) -> Sheet {
  var sheet = Sheet(), rng = random.new(1)
  Recipe { pigments, radius }.drip(edit sheet, Point { x: 0, y: 0 }, edit rng)
  for _ in 0..steps { step(edit sheet, edit rng) }
  sheet
}

fn step(edit sheet: Sheet, edit rng: Rng) {
  drop = sheet.drops.first() else return
  (loss, proposed) = (evaporation(drop.water), moves(drop, sheet.stain, edit rng))
  sheet.dry(0, loss, proposed)
  sheet.forget_dried_drops()
}

fn distances(sheet: Sheet, pigment: Pigment) -> List<F64> {
  sheet.stain.specks
    .filter(speck => speck.pigment == pigment)
    .map(speck => speck.at.vector().length())
}

test "a drop dries, and leaves all of its specks on the paper" {
  sheet = stain_of([:azure, :indigo], 3000)
  expect sheet.drops.is_empty()
  expect distances(sheet, :azure).size == Pigment.azure.dose / 4
  expect distances(sheet, :indigo).size == Pigment.indigo.dose / 4
}

fn farthest(sheet: Sheet, pigment: Pigment) -> F64 { distances(sheet, pigment).max() else 0.0 }

test "the finest specks reach farthest out" {
  sheet = stain_of([:azure, :gold, :indigo], 3000)
  expect farthest(sheet, :azure) > farthest(sheet, :gold) + 30.0
  expect farthest(sheet, :gold) > farthest(sheet, :indigo) + 30.0
  expect farthest(sheet, :indigo) > 1000.0
}

test "the edge sticks and snaps, so a drop leaves separate rings" {
  var sheet = Sheet(), rng = random.new(1), pauses = 0, still_for = 0
  Recipe { pigments: [:rose], radius: 3000 }.drip(edit sheet, Point { x: 0, y: 0 }, edit rng)
  while not sheet.drops.is_empty() {
    still_for = if sheet.drops[0].shifts.all(shift => shift == 0) { still_for + 1 } else { 0 }
    if still_for == 60 { pauses += 1 }
    step(edit sheet, edit rng)
  }

  expect 3 <= pauses <= 8
}
