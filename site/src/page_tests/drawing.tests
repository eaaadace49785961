// What the page draws. These tests run the shaders, and read the pixels.
import test_tabs { BrowserTab, TestColor, becomes_true, css, wait }
import ../helpers/driving { fresh_sheet, let_go, move_away, place_drop, press_for, push, tap }
import ../helpers/reading { totals }
import ../helpers/viewing {
  bands, circle, color, difference, is_paper, look_after, regularity, row, tint,
}

with test_tabs

fn sheet_with_an_indigo_heap() -> BrowserTab {
  tab = fresh_sheet()
  place_drop(tab, ["Indigo"], 1200, 320, 150)
  for _ in 0..15 {
    wait(250ms)
    tap(tab, 320, 150)
  }

  move_away(tab)
  look_after(tab, 25s)
  tab
}

fn heap_pixels(tab: BrowserTab) -> List<TestColor> {
  List.filled_by(101, k => row(tab, 270, 371, 100 + k)).flatten()
}

test "the next drop is outlined, and a wet one has a reflection, a shadow and floating specks" {
  set_time_limit(480s)
  tab = fresh_sheet()
  place_drop(tab, ["Rose", "Indigo"], 3000, 200, 150)
  tab.point_at(css("canvas"), 450.0, 150.0)
  look_after(tab, 1s)
  expect tint(tab, 175, 116).g > tint(tab, 225, 116).g + 20
  expect tint(tab, 175, 116).g > 170
  expect row(tab, 255, 275, 150).count(seen => seen.r < 235 and (seen.r - seen.g).abs() < 12) >= 2
  expect bands(circle(tab, 200.0, 150.0, 35.0), seen => seen.r < 170 and seen.b > seen.g) >= 3
  expect bands(circle(tab, 450.0, 150.0, 60.0), seen => seen.r < 232) > 15
  expect is_paper(color(tab, 450, 150))
}

test "drops dry as rings, spokes and spots" {
  set_time_limit(480s)
  tab = fresh_sheet()
  place_drop(tab, ["Azure"], 4000, 110, 160)
  place_drop(tab, ["Vermilion"], 3000, 320, 160)
  place_drop(tab, ["Rose", "Indigo"], 3000, 520, 160)
  move_away(tab)
  look_after(tab, 36s)

  expect 4 <= bands(row(tab, 110, 205, 160), seen => seen.b > seen.r + 50) <= 14

  // Spokes are dotted near the middle, so they're counted farther out, where they're solid.
  around = circle(tab, 320.0, 160.0, 48.0)
  expect 11 <= bands(around, seen => seen.r > seen.b + 70) <= 27
  expect List.filled_by(16, k => regularity(around, 11 + k)).any(share => share > 0.7)

  // The fine rose lies outside the coarse indigo, and there's bare paper beyond them.
  across = row(tab, 520, 595, 160)
  expect across.find_last_where(seen => seen.r > seen.g + 60) is some(57..=68)
  expect across[56..].all(seen => seen.r > 170) and is_paper(across[74])
  expect row(tab, 518, 523, 160).any(seen => seen.r < 120 and seen.b > seen.g)
}

test "a clear drop is seen to lift a rim, and the painting outlives a lost GPU" {
  set_time_limit(480s)
  tab = fresh_sheet()
  place_drop(tab, ["Rose"], 2000, 320, 150)
  move_away(tab)
  look_after(tab, 18s)
  rim = row(tab, 355, 367, 150).map(seen => seen.g).min() else 0

  // Every frame is drawn from here on, so the stain changes a few specks at a time.
  place_drop(tab, [], 1200, 361, 150)
  wait(2s)
  press_for(tab, 361, 150, 2.5s)
  move_away(tab)
  wait(400ms)
  expect totals(tab).contains(" 0 afloat")
  lifted = row(tab, 330, 390, 150)
  expect rim < 130 and lifted[27..34].sum(seen => seen.g) / 7 > rim + 50

  tab.lose_gpu(missing_for: 1s)
  wait(2.2s)
  for k, redrawn in row(tab, 330, 390, 150) { expect (redrawn.g - lifted[k].g).abs() <= 2 }

  tab.click("Fresh sheet")
  wait(300ms)
  expect row(tab, 330, 390, 150).all(is_paper)
}

test "the spot that's left by a flurry of indigo drops is indigo all through" {
  set_time_limit(480s)
  tab = sheet_with_an_indigo_heap()
  expect row(tab, 318, 322, 150).all(seen => seen.r < 100 and seen.b > seen.g + 40)
}

test "a heap that has been washed three times looks as a fresh drawing of it does" {
  set_time_limit(3600s)
  tab = sheet_with_an_indigo_heap()
  expect totals(tab).contains(" 0 afloat")

  // Every frame is drawn from here on.
  for _ in 0..3 {
    place_drop(tab, [], 3200, 320, 150)
    push(tab, 320, 150)
    wait(1s)
    expect becomes_true(15s, () => totals(tab).contains(" 0 afloat"))
    wait(1s)
    let_go(tab)
  }

  move_away(tab)
  wait(1.7s)
  washed = heap_pixels(tab)
  look_after(tab, 70ms)
  fresh = heap_pixels(tab)
  expect List.filled_by(fresh.size, k => difference(washed[k], fresh[k])).max() is some(0..=5)
}
