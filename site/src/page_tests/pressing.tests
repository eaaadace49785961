// Telling a tap from a hold on the page, however slow its frames are.
import random
import test_tabs { css, wait }
import ../helpers/driving { Presser, choose, fresh_sheet, let_go, place_drop, press_for, push }
import ../helpers/reading { bare_totals, in_jars, totals }

with test_tabs

test "at any frame rate, a hold on a drop adds no paint, and a short press is a pinch" {
  set_time_limit(900s)
  tab = fresh_sheet()
  for rate in [10, 5, 3, 2, 60] {
    tab.set_frame_rate(15)
    place_drop(tab, ["Rose"], 3200, 320, 150)
    wait(2s)
    choose(tab, ["Gold"])
    tab.set_frame_rate(rate)
    for _ in 0..2 {
      tab.click("Pinch")
      press_for(tab, 320, 150, 400ms)
      expect (rate, in_jars(tab)) == (rate, "648,174")
      press_for(tab, 320, 150, 1s)
      expect (rate, in_jars(tab)) == (rate, "648,174")
    }

    tab.click("Pinch")
    press_for(tab, 320, 150, 200ms)
    expect (rate, in_jars(tab)) == (rate, "647,406")
    tab.click("Pinch")
    tab.click("Fresh sheet")
  }
}

test "at two frames a second, a hold of a second blows, and is one step" {
  set_time_limit(480s)
  tab = fresh_sheet()
  place_drop(tab, ["Rose"], 3200, 320, 150)
  tab.set_frame_rate(2)
  press_for(tab, 320, 150, 1s)
  expect in_jars(tab) == "648,174"
  tab.click("Undo")
  expect in_jars(tab) == "648,174"
  tab.click("Undo")
  expect totals(tab) == bare_totals
}

test "a still press is a tap up to 0.25 seconds and a hold from 0.35, whatever presses, and when" {
  set_time_limit(900s)
  presser = each(Presser.mouse, :finger, :space_bar)
  tab = fresh_sheet()
  place_drop(tab, ["Indigo"], 6400, 320, 150)
  tab.type("Drop size", "1200")
  var rng = random.new(Int(presser))
  for rate in [1, rng.between(2, 14), rng.between(15, 144)] {
    tab.set_frame_rate(rate)
    blows_by = 350 + 1000.ceil_div(rate)
    for length in [rng.below(250), 250, 350, rng.between(350, 900), blows_by] {
      // Any step will now forget what can be redone.
      tab.click("Fresh sheet")
      tab.click("Undo")
      wait(1ms * rng.below(1000 / rate))
      push(tab, 320, 150, presser: presser)
      wait(1ms * length)
      if length <= 250 { expect tab.is_enabled("Redo") }
      if length >= blows_by { expect tab.is_disabled("Redo") }

      let_go(tab, presser: presser)
      expect (rate, length, in_jars(tab))
        == (rate, length, if length <= 250 { "650,760" } else { "650,904" })
      if length <= 250 { tab.click("Undo") }
    }
  }
}

test "a hold adds no paint if it began while the GPU was away" {
  set_time_limit(480s)
  tab = fresh_sheet()
  tab.lose_gpu(missing_for: 1s)
  wait(100ms)
  press_for(tab, 320, 150, 2.05s)
  expect totals(tab) == bare_totals and tab.is_enabled("Save picture")
}

test "a quick press is a tap unless it strays over half a millimeter, which is 10 pixels" {
  set_time_limit(480s)
  (strays_by, left) = each((8.0, "652,867"), (12.0, "655,000"))
  tab = fresh_sheet()
  choose(tab, ["Gold"])
  tab.type("Drop size", "2000")
  push(tab, 320, 150)
  tab.point_at(css("canvas"), 320.0 + strays_by, 150.0)
  tab.point_at(css("canvas"), 320.0, 150.0)
  wait(100ms)
  let_go(tab)
  expect in_jars(tab) == left
}
