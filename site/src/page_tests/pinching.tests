// Pinches, on the page. world/pinches.tests looks at where their specks land.
import test_tabs { BrowserTab, css, wait }
import ../helpers/driving {
  choose, fresh_sheet, move_away, open_page, place_drop, press_for, reload, sheet_with_a_rose_stain,
  tap,
}
import ../helpers/reading {
  bare_totals, in_jars, jar_has, kept_painting, needs_drop, notices, rose_totals, too_wet, totals,
}
import ../helpers/viewing { bands, circle, is_paper, look_after }

with test_tabs

fn sheet_with_a_wet_drop(pigments: List<Text>, radius: Int) -> BrowserTab {
  tab = fresh_sheet()
  place_drop(tab, pigments, radius, 320, 150)
  wait(2s)
  tab
}

fn switch_to_pinch(tab: BrowserTab, pigments: List<Text>) {
  choose(tab, pigments)
  tab.click("Pinch")
}

test "a pinch of gold dries in the middle of a rose drop, inside its rose rim" {
  set_time_limit(480s)
  tab = sheet_with_a_wet_drop(["Rose"], 3200)
  switch_to_pinch(tab, ["Gold"])
  tap(tab, 320, 150)
  expect in_jars(tab) == "647,406" and jar_has(tab, "Gold", "139,232") and notices(tab).is_empty()

  move_away(tab)
  look_after(tab, 25s)
  expect totals(tab) == "647,406 in jars + 0 afloat + 7,594 dried = 655,000 specks"
  (middle, rim) = (circle(tab, 320.0, 150.0, 10.0), circle(tab, 320.0, 150.0, 63.0))
  expect middle.count(seen => seen.g > seen.b + 30) > 48
  expect rim.any(seen => seen.r > seen.g + 60) and rim.all(seen => seen.g < seen.b + 30)
}

test "a pinch of a mix takes the same, whatever Drop size says" {
  set_time_limit(480s)
  tab = sheet_with_a_wet_drop([], 6400)
  switch_to_pinch(tab, ["Rose", "Indigo"])
  tap(tab, 360, 150)
  expect in_jars(tab) == "654,172"
  expect jar_has(tab, "Rose", "179,280") and jar_has(tab, "Indigo", "24,892")
  for _ in 0..2 { tap(tab, 360, 150) }
  expect in_jars(tab) == "652,516" and tab.value("Drop size") == "6400"
}

test "a pinch is undone, redone and kept, and its switch stays on until a reload" {
  set_time_limit(480s)
  tab = sheet_with_a_wet_drop(["Rose"], 3200)
  switch_to_pinch(tab, ["Gold"])
  tap(tab, 320, 150)
  tab.click("Undo")
  expect in_jars(tab) == "648,174" and jar_has(tab, "Gold", "140,000") and tab.is_checked("Pinch")

  tab.click("Redo")
  wait(6s)
  expect tab.is_checked("Pinch")
  reload(tab)
  expect in_jars(tab) == "647,406" and not tab.is_checked("Pinch")
}

test "a pinch that was undone and redone can be undone again, to try another color" {
  set_time_limit(480s)
  tab = sheet_with_a_wet_drop(["Rose"], 3200)
  switch_to_pinch(tab, ["Gold"])
  tap(tab, 320, 150)
  tab.click("Undo")
  undone = totals(tab)
  wait(30s)
  tab.click("Redo")
  expect in_jars(tab) == "647,406" and not totals(tab).contains(" 0 afloat")

  tab.click("Undo")
  expect totals(tab) == undone and in_jars(tab) == "648,174"
  choose(tab, ["Azure"])
  tap(tab, 320, 150)
  expect in_jars(tab) == "647,094"
}

test "a tap on dry paper is no step, and for three seconds the page says what a pinch needs" {
  set_time_limit(480s)
  tab = sheet_with_a_rose_stain()
  switch_to_pinch(tab, ["Gold"])
  for x in [480, 320] {
    tap(tab, x, 150)
    wait(2.8s)
    expect notices(tab) == [needs_drop] and totals(tab) == rose_totals
  }

  wait(400ms)
  expect notices(tab).is_empty()
  tab.click("Undo")
  expect totals(tab) == bare_totals
}

test "pinches empty a jar, and the one that then takes nothing is no step" {
  set_time_limit(480s)
  tab = fresh_sheet()
  for _ in 0..6 { place_drop(tab, ["Indigo"], 6400, 320, 150) }
  wait(2s)
  expect jar_has(tab, "Indigo", "424")
  tab.click("Pinch")
  for left in ["280", "136", "0", "0"] {
    tap(tab, 320, 150)
    expect jar_has(tab, "Indigo", left) and notices(tab).is_empty()
  }

  tab.click("Undo")
  expect jar_has(tab, "Indigo", "136")
}

test "a pinch at the paper's border takes fewer specks, and lines none up on it" {
  set_time_limit(480s)
  tab = fresh_sheet()
  tab.resize(1280, 160)
  place_drop(tab, [], 3200, 1260, 80)
  wait(2s)
  switch_to_pinch(tab, ["Gold"])
  tap(tab, 1270, 80)

  // Hiding the tab keeps the sheet before another frame moves its specks.
  tab.hide()
  wait(100ms)
  specks = kept_painting(tab).sheet.drops[0].specks.specks()
  expect specks.count(speck => speck.at.x >= 31_998) <= 5
  expect 570 <= specks.size <= 665 and in_jars(tab) == (655_000 - specks.size).with_commas()

  tab.show()
  tab.click("Undo")
  tap(tab, 1250, 80)
  expect in_jars(tab) == "654,232"
}

test "with Pinch on no clear drop falls and holding blows, and with it off drops fall again" {
  set_time_limit(480s)
  tab = sheet_with_a_wet_drop(["Rose"], 3200)
  switch_to_pinch(tab, [])
  tap(tab, 320, 150)
  expect in_jars(tab) == "648,174" and notices(tab).is_empty()

  // The rose drop is still the latest step.
  tab.click("Undo")
  expect totals(tab) == bare_totals
  tab.click("Redo")

  choose(tab, ["Gold"])
  press_for(tab, 320, 150, 1s)
  expect jar_has(tab, "Gold", "140,000")

  // Now the blowing is.
  tab.click("Undo")
  expect in_jars(tab) == "648,174"

  tab.click("Pinch")
  tap(tab, 550, 80)
  expect jar_has(tab, "Gold", "134,539")
}

test "Space pinches one of Auto drip's drops, which is a step and switches that off" {
  set_time_limit(480s)
  tab = open_page()
  wait(3s)
  expect not tab.is_checked("Pinch")

  // Neither the switch nor a pinch that takes nothing is a step.
  switch_to_pinch(tab, [])
  tap(tab, 60, 60)
  tap(tab, 320, 200)
  expect tab.is_checked("Auto drip") and tab.is_disabled("Undo")

  // Auto drip's opening took 4,900 and 1,156.
  choose(tab, ["Gold"])
  expect jar_has(tab, "Gold", "133,944")
  move_away(tab)
  tab.press_in("Azure", "shift+tab")
  tab.press("space")
  expect not tab.is_checked("Auto drip") and tab.is_enabled("Undo")
  expect jar_has(tab, "Gold", "133,176")
}

test "while Pinch is on, the outline and the words are a pinch's, even on a fresh sheet" {
  set_time_limit(480s)
  tab = fresh_sheet()
  tab.click("Pinch")
  tab.click("Fresh sheet")
  tab.point_at(css("canvas"), 450.0, 150.0)
  look_after(tab, 70ms)
  expect bands(circle(tab, 450.0, 150.0, 20.0), seen => seen.r < 232) > 15
  expect circle(tab, 450.0, 150.0, 64.0).all(is_paper)
  expect tab.texts(css(".caption p")) == ["Tap to add a pinch. Hold or drag to blow warm air."]
  expect tab.name_of(css("canvas")).contains("Tap Space to add a pinch, or hold it to blow.")
}

test "a pinch takes nothing if the sheet is too wet, or while the GPU is away" {
  set_time_limit(480s)
  tab = fresh_sheet()
  place_drop(tab, ["Azure", "Rose", "Gold"], 6400, 130, 150)
  place_drop(tab, ["Azure"], 6400, 510, 150)
  tab.click("Pinch")
  for _ in 0..2 { tap(tab, 130, 150) }
  expect in_jars(tab) == "575,277"
  expect notices(tab) == [too_wet]

  tab.click("Undo")
  tab.lose_gpu(missing_for: 3s)
  wait(500ms)
  tap(tab, 130, 150)
  expect in_jars(tab) == "576,357"
}
