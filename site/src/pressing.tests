// Telling a tap from a hold on the page, however slow its frames are.
import test_tabs { BrowserTab, css, wait }
import ./viewing { bare_totals, choose, drip, fresh_sheet, in_jars, totals }

with test_tabs

type Presser = mouse | finger | space_bar

// They all press where the pointer last was, which is at (320, 150).
fn push(tab: BrowserTab, presser: Presser) {
  match presser {
    :mouse => {
      tab.point_at(css("canvas"), 320.0, 150.0)
      tab.pointer_down()
    }
    :finger => tab.finger_down(css("canvas"), 320.0, 150.0)
    :space_bar => {
      tab.focus(css("canvas"))
      tab.key_down("space")
    }
  }
}

fn let_go(tab: BrowserTab, presser: Presser) {
  match presser {
    :mouse => tab.pointer_up()
    :finger => tab.finger_up()
    :space_bar => tab.key_up("space")
  }
}

fn press_for(tab: BrowserTab, time: Duration) {
  push(tab, :mouse)
  wait(time)
  let_go(tab, :mouse)
}

test "at any frame rate, a hold on a drop adds no paint, and a short press is a pinch" {
  set_time_limit(900s)
  tab = fresh_sheet()
  for rate in [10, 5, 3, 2, 60] {
    tab.set_frame_rate(15)
    drip(tab, ["Rose"], 3200, 320, 150)
    wait(2s)
    choose(tab, ["Gold"])
    tab.set_frame_rate(rate)
    for _ in 0..2 {
      tab.click("Pinch")
      press_for(tab, 400ms)
      expect (rate, in_jars(tab)) == (rate, "648,174")
      press_for(tab, 1s)
      expect (rate, in_jars(tab)) == (rate, "648,174")
    }

    tab.click("Pinch")
    press_for(tab, 200ms)
    expect (rate, in_jars(tab)) == (rate, "647,406")
    tab.click("Pinch")
    tab.click("Fresh sheet")
  }
}

test "at two frames a second, a hold of a second blows, and is one step" {
  set_time_limit(480s)
  tab = fresh_sheet()
  drip(tab, ["Rose"], 3200, 320, 150)
  tab.set_frame_rate(2)
  press_for(tab, 1s)
  expect in_jars(tab) == "648,174"
  tab.click("Undo")
  expect in_jars(tab) == "648,174"
  tab.click("Undo")
  expect totals(tab) == bare_totals
}
