import ./breeze { calm }
import ./helpers/flooding { flood }
import ./point { Point }

const middle = Point { x: 0, y: 0 }
const indigo = Speck { pigment: :indigo, size: 90, at: middle }

test "a drop takes its specks from their own jar" {
  var sheet = Sheet()
  sheet.place(Water.round(middle, 4000, 800), [indigo, indigo, indigo])
  expect sheet.in_jar(:indigo) == Pigment.indigo.supply - 3
  expect sheet.in_jar(:rose) == Pigment.rose.supply
  expect sheet.drops[0].specks.size == 3
}

test "a speck that the water wouldn't cover stays in its jar" {
  var sheet = Sheet()
  sheet.place(Water.round(middle, 4000, 89), [indigo])
  expect sheet.in_jar(:indigo) == Pigment.indigo.supply and sheet.drops[0].specks.is_empty()
}

test "a jar gives no more than it has" {
  var sheet = Sheet()
  sheet.place(Water.round(middle, 4000, 800), List.filled(Pigment.indigo.supply + 5, indigo))
  expect sheet.in_jar(:indigo) == 0 and sheet.drops[0].specks.size == Pigment.indigo.supply
}

test "a drop is forgotten only once it has dried" {
  var sheet = Sheet()
  sheet.place(Water.round(middle, 4000, 800), [indigo])
  sheet.place(Water.round(Point { x: 9000, y: 0 }, 1000, 200), [])
  sheet.dry(0, calm, 99_000_000_000, [Move { to: middle }])
  sheet.forget_dried_drops()
  expect sheet.drops.map(drop => drop.water.center.x) == [9000]
  expect sheet.stain.specks == [indigo]
}

test "a join settles a speck that its thinner water can't cover, and leaves other drops alone" {
  var sheet = Sheet()
  azure = Speck { pigment: :azure, size: 10, at: middle }
  sheet.place(Water.round(middle, 1000, 300), [indigo, azure])
  sheet.place(Water.round(Point { x: -9000, y: 0 }, 1000, 200), [])
  sheet.place(Water.round(Point { x: 2000, y: 0 }, 4000, 40), [azure])
  bystander = copy sheet.drops[1]
  sheet.join(0, 2)
  expect sheet.drops.size == 2 and sheet.drops[0] == bystander
  expect sheet.drops[1].specks == [azure, azure] and sheet.stain.specks == [indigo]
}

test "a lifted speck floats where it lay, and drawing it up returns it to its jar" {
  var sheet = Sheet()
  far = Speck { ..indigo, at: Point { x: 3000, y: 0 } }
  sheet.place(Water.round(middle, 4000, 800), [indigo, far])
  sheet.dry(0, calm, 99_000_000_000, [Move { to: middle }, Move { to: middle }])
  sheet.place(Water.round(middle, 1000, 200), [])
  expect not sheet.lift(1, 1)
  expect sheet.lift(0, 1)
  expect sheet.drops[1].specks == [indigo] and sheet.stain.specks == [far]

  sheet.draw_up(1, 5)
  expect sheet.in_jar(:indigo) == Pigment.indigo.supply - 1 and sheet.stain.specks == [far]
}

// It has a stain, and a drop whose edge has begun to move.
fn used_sheet() -> Sheet {
  var sheet = Sheet()
  aside = Point { x: -700, y: 300 }
  sheet.place(Water.round(middle, 4000, 300), [
    indigo,
    Speck { pigment: :rose, size: 20, at: aside },
  ])
  for _ in 0..3 {
    sheet.dry(0, calm, 1000, [Move { to: middle }, Move { to: aside }])
  }

  sheet.dry(0, calm, 1000, [Move { to: middle }, Move { to: aside, settles: true }])
  expect sheet.stain.specks.size == 1 and sheet.drops[0].shifts.any(shift => shift < 0)
  sheet
}

test "a snapshot gives back the sheet that it was taken of" {
  sheet = each(Sheet(), used_sheet())
  expect Sheet.of(sheet.snapshot()) == sheet
}

type Flaw = extra_dried | extra_in_jar | lost_drop | other_pigment | stranded

test "a snapshot that breaks a rule gives no sheet" {
  sheet = used_sheet()
  var snapshot = sheet.snapshot()
  match each(Flaw.all) {
    :extra_dried => snapshot.dried = Packed.of(sheet.stain.specks + sheet.stain.specks)
    :extra_in_jar => snapshot.jars[0] += 1
    :lost_drop => snapshot.drops.clear()
    :other_pigment => snapshot.dried = Packed.of([indigo])
    :stranded => snapshot.drops[0].volume /= 4
  }

  expect Sheet.of(snapshot) is none
}

test "a snapshot may have 80,000 specks afloat, and no more" {
  extra = each(0, 1)
  var sheet = Sheet()
  flood(edit sheet, :azure, 50_000)
  flood(edit sheet, :rose, 30_000 + extra)
  expect (Sheet.of(sheet.snapshot()) is none) == (extra == 1)
}
