// Undo and Redo, on the page. world/acts.tests compares the sheets speck for speck.
import test_tabs { BrowserTab, TestColor, css, wait }
import ../helpers/driving {
  fresh_sheet, let_go, move_away, open_page, place_drop, press_for, push, sheet_with_a_rose_stain,
  tap,
}
import ../helpers/reading {
  bare_totals, chosen_jars, in_jars, jar_has, notices, rose_totals, too_wet, totals,
}
import ../helpers/viewing { is_paper, look_after, row }

with test_tabs

// Takes a step and draws what follows, in the picture that the page already has.
fn seen_after(tab: BrowserTab, button: Str) -> List<TestColor> {
  tab.set_gpu_drawing(true)
  tab.click(button)
  wait(70ms)
  tab.set_gpu_drawing(false)
  row(tab, 270, 400, 150)
}

test "Undo and Redo bring back the figures and the picture, and leave the mix alone" {
  set_time_limit(480s)
  tab = sheet_with_a_rose_stain()
  look_after(tab, 70ms)
  rose = row(tab, 270, 400, 150)
  tab.set_gpu_drawing(false)
  place_drop(tab, ["Gold"], 2000, 350, 150)
  move_away(tab)
  look_after(tab, 18s)
  both = row(tab, 270, 400, 150)
  both_totals = "650,201 in jars + 0 afloat + 4,799 dried = 655,000 specks"
  expect totals(tab) == both_totals and both != rose and tab.is_disabled("Redo")

  expect seen_after(tab, "Undo") == rose and totals(tab) == rose_totals
  expect jar_has(tab, "Gold", "140,000")
  expect chosen_jars(tab) == ["Gold rings"]
  expect seen_after(tab, "Redo") == both and totals(tab) == both_totals
  expect tab.is_disabled("Redo")
  expect seen_after(tab, "Fresh sheet").all(is_paper)
}

test "Undo takes back the last drop that fell, and not one that was refused" {
  set_time_limit(480s)
  tab = fresh_sheet()
  place_drop(tab, ["Azure"], 6400, 10, 150)
  tap(tab, 630, 150)
  tap(tab, 320, 150)
  expect notices(tab) == [too_wet]
  tab.click("Undo")
  expect totals(tab) == "624,280 in jars + 30,720 afloat + 0 dried = 655,000 specks"
  expect notices(tab).is_empty() and jar_has(tab, "Azure", "169,280")
  wait(60s)
  expect totals(tab) == "624,280 in jars + 0 afloat + 30,720 dried = 655,000 specks"
}

test "Fresh sheet is a step, blowing on a dry sheet isn't, and a new step forgets Redo" {
  set_time_limit(480s)
  tab = sheet_with_a_rose_stain()
  press_for(tab, 320, 150, 1s)
  tab.click("Fresh sheet")
  expect totals(tab) == bare_totals
  tab.press("ctrl+z")
  expect totals(tab) == rose_totals
  tab.press("meta+z")
  expect totals(tab) == bare_totals
  tab.press("ctrl+shift+z")
  expect totals(tab) == rose_totals
  tab.press("ctrl+z")
  expect tab.is_enabled("Redo")

  place_drop(tab, ["Indigo"], 1200, 320, 150)
  expect tab.is_disabled("Redo") and in_jars(tab) == "654,856"
}

test "Redo gives each sheet as it was at its Undo, and Undo the one from just before the step" {
  set_time_limit(480s)
  tab = fresh_sheet()
  place_drop(tab, ["Rose"], 2000, 200, 150)
  wait(2s)
  place_drop(tab, ["Gold"], 2000, 440, 150)
  both_wet = totals(tab)
  tab.click("Undo")
  rose_wet = totals(tab)
  expect in_jars(tab) == "652,334" and rose_wet != rose_totals
  wait(20s)
  tab.click("Undo")
  expect totals(tab) == bare_totals

  for (button, expected) in [("Redo", rose_totals), ("Redo", both_wet), ("Undo", rose_wet)] {
    tab.click(button)
    expect totals(tab) == expected
  }
}

test "Undo goes back 20 steps, and Redo comes forward as many" {
  set_time_limit(480s)
  tab = fresh_sheet()
  place_drop(tab, ["Indigo"], 1200, 30, 100)
  for k in 1..22 { tap(tab, 30 + k % 11 * 58, 100 + k / 11 * 80) }
  for _ in 0..20 { tab.click("Undo") }
  expect tab.is_disabled("Undo") and in_jars(tab) == "654,712"

  // The keys still work, though the button that had the focus is disabled.
  tab.press("ctrl+z")
  expect in_jars(tab) == "654,712"
  tab.press("meta+shift+z")
  expect in_jars(tab) == "654,568"
  tab.click("Undo")
  expect jar_has(tab, "Indigo", "24,712")

  for _ in 0..20 { tab.click("Redo") }
  expect tab.is_disabled("Redo") and jar_has(tab, "Indigo", "21,832")
}

test "one Undo takes back a minute of Auto drip, and switches it off" {
  set_time_limit(480s)
  tab = sheet_with_a_rose_stain()
  tab.click("Auto drip")
  wait(60s)
  dripped = totals(tab)
  tab.click("Undo")
  expect dripped != rose_totals and totals(tab) == rose_totals and not tab.is_checked("Auto drip")
  wait(10s)
  expect totals(tab) == rose_totals
}

test "watching, mixing and switching Auto drip off are no steps, and Redo switches it off too" {
  set_time_limit(480s)
  tab = open_page()
  tab.click("Gold")
  tab.type("Drop size", "1500")
  wait(1s)
  tab.press("ctrl+z")
  expect tab.is_checked("Auto drip")
  tab.click("Auto drip")
  expect tab.is_disabled("Undo") and tab.is_disabled("Redo")

  tab.click("Auto drip")
  tab.click("Undo")
  tab.click("Redo")
  expect not tab.is_checked("Auto drip") and tab.value("Drop size") == "1500"
}

test "a press that blows on a wet sheet is one step, and Undo ends it" {
  set_time_limit(480s)
  tab = fresh_sheet()
  place_drop(tab, ["Rose"], 2000, 320, 150)
  push(tab, 320, 150)
  wait(6s)
  expect totals(tab) == rose_totals

  // With the pointer still down, the drop now takes its usual time.
  tab.press("ctrl+z")
  expect totals(tab) == "652,334 in jars + 2,666 afloat + 0 dried = 655,000 specks"
  wait(6s)
  expect totals(tab) != rose_totals and tab.is_enabled("Redo")
  let_go(tab)
  tab.press("ctrl+z")
  expect totals(tab) == bare_totals
}

test "a tap that Undo or Redo interrupts places no drop" {
  set_time_limit(480s)
  tab = fresh_sheet()
  push(tab, 320, 150)
  tab.press("ctrl+z")
  let_go(tab)
  expect tab.is_enabled("Redo")

  tab.focus(css("canvas"))
  tab.key_down("space")
  tab.press("ctrl+shift+z")
  tab.key_repeat("space")
  tab.key_up("space")
  wait(300ms)
  expect totals(tab) == bare_totals
}

test "Undo and Redo work while the GPU is away, and the picture follows when it's back" {
  set_time_limit(480s)
  tab = sheet_with_a_rose_stain()
  tab.click("Fresh sheet")
  tab.lose_gpu(missing_for: 3s)
  wait(500ms)
  tab.click("Undo")
  expect totals(tab) == rose_totals
  tab.click("Redo")
  expect totals(tab) == bare_totals
  tab.click("Undo")
  wait(3s)
  tab.set_gpu_drawing(true)
  wait(800ms)
  expect not row(tab, 270, 400, 150).all(is_paper)
}
