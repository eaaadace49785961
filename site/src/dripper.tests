import ./speck { Speck }
import ./water { Water }

const wide = vec2(32_000.0, 20_000.0)

fn run(edit dripper: Dripper, edit sheet: Sheet, ticks: Int, shown: Vector = wide) {
  var rng = random.new(1)
  for _ in 0..ticks { dripper.tick(edit sheet, shown, edit rng) }
}

test "the opening drops fall in view, in a wide window or a tall one" {
  shown = each(wide, vec2(17_000.0, 37_000.0))
  var dripper = Dripper(), sheet = Sheet()
  run(edit dripper, edit sheet, 100, shown: shown)
  expect sheet.drops.size == 5
  expect sheet.drops.all(drop => (drop.water.center.vector() / shown).max_abs_component() < 0.4)
}

test "after standing aside, the dripper skips its opening, and drips every few seconds" {
  var dripper = Dripper(), sheet = Sheet()
  dripper.stand_aside()
  run(edit dripper, edit sheet, 260)
  expect sheet.drops.size == 1 and sheet.afloat() > 0
  run(edit dripper, edit sheet, 1)
  expect sheet.drops.size == 2
}

test "once a quarter of each jar is gone, it plans clear drops, in view and away from the wet" {
  var sheet = Sheet(), rng = random.new(each(1, 2, 3))
  at = Point { x: 0, y: 0 }
  used = Pigment.all.flat_map(pigment => List.filled(pigment.supply / 4 + 1, Speck {
    pigment,
    size: 9,
    at,
  }))

  sheet.place(Water.round(at, 8000, 800), used)
  next = plan(sheet, wide, edit rng) else panic("there's room for a drop")
  expect next.recipe.pigments.is_empty()
  expect next.at.length() > F64(8000 + next.recipe.radius)
    and (next.at / wide).max_abs_component() < 0.5
}
