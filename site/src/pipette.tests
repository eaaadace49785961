import ./flooding { drain, flood }

type IndigoLeft = Int where 0 <= it <= 2000

// How many places would be left afloat once the drop had fallen.
type Spare = Int where -3 <= it <= 3

test "a drop falls whole if what the jars can give it fits, and otherwise changes nothing" (
  mixed: [Bool; 6],
  radius: Radius,
  at: Point,
  indigo_left: IndigoLeft,
  spare: Spare,
) {
  set_time_limit(240s)
  recipe = Recipe { pigments: Pigment.all.filter(pigment => mixed[Int(pigment)]), radius }
  whole = Pigment.all.map(pigment => {
    dose = if mixed[Int(pigment)] { recipe.dose_of(pigment) } else { 0 }
    if pigment == :indigo { min(dose, indigo_left) } else { dose }
  })

  var sheet = Sheet(), rng = random.new(1)
  drain(edit sheet, :indigo, indigo_left)
  flood(edit sheet, :rose, 80_000 - whole.sum() - spare)
  before = copy sheet
  recipe.drip(edit sheet, at, edit rng)
  if spare >= 0 or whole.sum() == 0 {
    given = Pigment.all.map(pigment => sheet.drops[1].specks.count(it => it.pigment == pigment))
    expect sheet.drops.size == 2 and given == whole
  } else {
    expect sheet.drops.size == 1
    expect sheet == before
  }
}
