// The words about a sheet that's too wet: when they come, where they stand and when they go.
import test_tabs { css, wait }
import ../helpers/driving { fresh_sheet, place_drop, sheet_with_a_rich_drop, tap }
import ../helpers/reading { in_jars, needs_drop, notices, too_wet }

with test_tabs

test "a drop that the sheet has no room for doesn't fall, and the page says why" {
  set_time_limit(480s)
  tab = fresh_sheet()
  place_drop(tab, ["Azure"], 6400, 130, 150)
  tap(tab, 510, 150)
  wait(140ms)
  expect in_jars(tab) == "593,560" and notices(tab).is_empty()

  tap(tab, 320, 150)
  wait(140ms)
  expect in_jars(tab) == "593,560"
  expect notices(tab) == [too_wet]

  place_drop(tab, ["Gold"], 2000, 320, 60)
  wait(4s)
  expect notices(tab).is_empty()
  for (jar, left) in [("Azure", "138,560"), ("Gold", "137,867")] {
    tab.hover(jar)
    wait(600ms)
    expect tab.has_text(css(".floating-panel"), ": {left} in the jar")
  }
}

test "the page says so when the limit keeps a clear drop from lifting a stain, and not otherwise" {
  set_time_limit(480s)
  is_flooded = each(true, false)
  tab = fresh_sheet()
  place_drop(tab, ["Rose"], 2000, 540, 150)
  wait(18s)
  if is_flooded {
    place_drop(tab, ["Azure", "Rose", "Gold"], 6400, 130, 150)
    place_drop(tab, ["Azure"], 6400, 130, 150)
    place_drop(tab, ["Azure"], 1300, 130, 150)
    wait(70ms)
    expect in_jars(tab) == "572,424"
  }

  expect notices(tab).is_empty()
  place_drop(tab, [], 4000, 540, 150)
  wait(1s)
  expect notices(tab).has(too_wet) == is_flooded
}

test "the words stay for three seconds after the last refusal, unless the sheet is changed" {
  set_time_limit(480s)
  tab = sheet_with_a_rich_drop()
  tap(tab, 320, 150)
  wait(2s)
  tap(tab, 320, 150)
  wait(2.8s)
  expect notices(tab) == [too_wet]
  wait(400ms)
  expect tab.count(css("[role=status]:empty")) == 1

  tap(tab, 320, 150)
  wait(140ms)
  expect notices(tab) == [too_wet]
  tab.click("Fresh sheet")
  wait(70ms)
  expect notices(tab).is_empty()
}

test "the words about a pinch stand above those about a wet sheet, and outlast Fresh sheet" {
  set_time_limit(480s)
  tab = sheet_with_a_rich_drop()
  tap(tab, 320, 150)
  tab.click("Pinch")
  tap(tab, 560, 60)
  wait(1s)
  expect in_jars(tab) == "607,077" and notices(tab) == [needs_drop, too_wet]
  boxes = tab.bounding_boxes(css(".notices p"))
  expect boxes[0].y + boxes[0].height <= boxes[1].y

  tab.click("Fresh sheet")
  wait(1.7s)
  expect notices(tab) == [needs_drop]
  wait(600ms)
  expect notices(tab).is_empty()
}

test "a refused drop leaves Redo as it was, and Redo clears the words about a wet sheet" {
  set_time_limit(480s)
  tab = sheet_with_a_rich_drop()
  place_drop(tab, ["Indigo"], 1200, 560, 60)
  tab.click("Undo")
  place_drop(tab, ["Azure", "Rose", "Gold"], 6400, 320, 150)
  expect notices(tab) == [too_wet] and in_jars(tab) == "607,077" and tab.is_enabled("Redo")
  tab.click("Redo")
  expect in_jars(tab) == "606,933" and notices(tab).is_empty()
}

test "on a phone, the words are in view and clear of the rest, and a tap goes through them" {
  set_time_limit(480s)
  tab = sheet_with_a_rich_drop()
  tab.resize(320, 600)
  tap(tab, 160, 300)
  wait(140ms)
  words = tab.bounding_box(css(".notices p", text: too_wet))
  expect words.x >= 0.0 and words.x + words.width <= 320.0 and words.y >= 0.0
  expect [".caption", ".tray"].all(part => not words.overlaps(tab.bounding_box(css(part))))

  // A drop of this size has 1,684 specks.
  expect in_jars(tab) == "607,077"
  tab.type("Drop size", "1200")
  tap(tab, 160, (words.y + words.height / 2.0).to_int_clamped(0, 600))
  wait(140ms)
  expect notices(tab) == [too_wet] and in_jars(tab) == "605,393"
}
