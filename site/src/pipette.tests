import ./helpers/flooding { drain, flood }

type IndigoLeft = Int where 0 <= it <= 2000

// How many places would be left afloat once the drop had fallen.
type Spare = Int where -3 <= it <= 3

test "a drop falls whole if what the jars can give it fits, and otherwise changes nothing" (
  mixed: [Bool; 6],
  radius: Radius,
  at: Point,
  indigo_left: IndigoLeft,
  spare: Spare,
) {
  set_time_limit(240s)
  recipe = Recipe { pigments: Pigment.all.filter(pigment => mixed[Int(pigment)]), radius }
  whole = Pigment.all.map(pigment => {
    dose = if mixed[Int(pigment)] { recipe.dose_of(pigment) } else { 0 }
    if pigment == :indigo { min(dose, indigo_left) } else { dose }
  })

  var sheet = Sheet(), rng = random.new(1)
  drain(edit sheet, :indigo, indigo_left)
  flood(edit sheet, :rose, 80_000 - whole.sum() - spare)
  before = copy sheet
  has_fallen = recipe.let_fall(edit sheet, at, edit rng)
  expect has_fallen == (spare >= 0 or whole.sum() == 0)
  if has_fallen {
    given = Pigment.all.map(pigment => sheet.drops[1].specks.count(it => it.pigment == pigment))
    expect sheet.drops.size == 2 and given == whole
  } else {
    expect sheet == before
  }
}

const middle = Point { x: 0, y: 0 }

test "a drop that makes exactly 80,000 falls, and one that would make more doesn't" {
  (afloat, falls) = each((78_920, true), (78_921, false))
  var sheet = Sheet(), rng = random.new(1)
  flood(edit sheet, :rose, afloat)
  before = copy sheet
  expect Recipe { pigments: [:azure], radius: 1200 }.let_fall(edit sheet, middle, edit rng) == falls
  if falls {
    expect sheet.drops[1].specks.size == 1080 and sheet.afloat() == 80_000
  } else {
    expect sheet == before
  }
}

test "a low jar counts only for what it can give" {
  var sheet = Sheet(), rng = random.new(1)
  drain(edit sheet, :azure, 500)
  flood(edit sheet, :rose, 79_500)
  expect Recipe { pigments: [:azure], radius: 6400 }.let_fall(edit sheet, middle, edit rng)
  expect sheet.drops[1].specks.size == 500 and sheet.in_jar(:azure) == 0
}
