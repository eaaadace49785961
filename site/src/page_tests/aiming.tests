// Where a drop or the air goes, by mouse, finger and keys.
import test_tabs { BrowserTab, css, wait }
import ../helpers/driving { fresh_sheet, open_page, push, tap }
import ../helpers/reading { in_jars }
import ../helpers/viewing { bands, circle, color, is_paper, look_after, tint }

with test_tabs

test "a tap places a drop there, and holding blows warm air instead" {
  set_time_limit(480s)
  tab = fresh_sheet()
  tap(tab, 550, 80)
  push(tab, 100, 255)
  look_after(tab, 1s)
  (drop, air) = (tint(tab, 550, 80), tint(tab, 100, 255))
  expect drop.r > drop.g + 40 and drop.b > drop.g
  expect air.r > 240 and air.r > air.b + 30 and air.g > air.b
}

test "a finger goes on blowing where it is, when another one brushes the paper" {
  set_time_limit(480s)
  tab = fresh_sheet()
  tab.finger_down(css("canvas"), 100.0, 255.0)
  wait(600ms)
  tab.finger_down(css("canvas"), 550.0, 80.0, finger: 2)
  tab.finger_up(finger: 2)
  look_after(tab, 1s)
  air = tint(tab, 100, 255)
  expect air.r > 240 and air.r > air.b + 30 and is_paper(color(tab, 550, 80))
}

type Stray = finger_tap | finger_drag | mouse_move | click | right_click | space_bar | arrow

fn stray(tab: BrowserTab, kind: Stray) {
  paper = css("canvas")
  match kind {
    :finger_tap | :finger_drag => {
      tab.finger_down(paper, 550.0, 80.0, finger: 2)
      if kind == :finger_drag { tab.finger_move(paper, 400.0, 100.0, finger: 2) }
      tab.finger_up(finger: 2)
    }
    :mouse_move => tab.point_at(paper, 500.0, 60.0)
    :click => tap(tab, 450, 60)
    :right_click => tab.right_click(paper)
    :space_bar => tab.press_in(paper, "space")
    :arrow => tab.press_in(paper, "left")
  }
}

test "whatever else touches the paper, a finger's tap places one drop, and its hold none" {
  set_time_limit(480s)
  tab = fresh_sheet()

  // A drop of this size has 225 specks.
  tab.click("Rose")
  tab.type("Drop size", "1500")
  for taps, kind in Stray.all {
    for held_for in [0ms, 600ms] {
      tab.finger_down(css("canvas"), 100.0, 200.0)
      stray(tab, kind)
      wait(held_for)
      tab.finger_up()
      wait(300ms)
      expect (kind, in_jars(tab)) == (kind, (655_000 - (taps + 1) * 225).with_commas())
    }
  }
}

test "the arrow keys aim, and the space bar places a drop" {
  set_time_limit(480s)
  tab = fresh_sheet()
  tab.focus(css("canvas"))
  for _ in 0..10 { tab.press("right") }
  for _ in 0..5 { tab.press("up") }
  tab.press("space")
  look_after(tab, 1s)
  drop = tint(tab, 480, 120)
  expect drop.r > drop.g + 40 and is_paper(color(tab, 320, 200))
}

test "tabbing to the paper shows where the space bar will place a drop" {
  set_time_limit(480s)
  tab = open_page()
  tab.focus("Auto drip")
  tab.press("space")
  tab.press_in("Fresh sheet", "enter")
  tab.press_in("Azure", "shift+tab")
  look_after(tab, 300ms)
  expect tab.is_focused(css("canvas"))
  expect bands(circle(tab, 320.0, 200.0, 64.0), seen => seen.r < 232) > 15
}

test "the space bar places its drop in view, after the window has been narrowed" {
  set_time_limit(480s)
  tab = fresh_sheet()
  tab.resize(1280, 400)
  tab.focus(css("canvas"))
  for _ in 0..30 { tab.press("right") }
  tab.resize(640, 400)
  tab.press("space")
  look_after(tab, 1s)
  drop = tint(tab, 630, 200)
  expect drop.r > drop.g + 40
}

test "the space bar's drop is in view on every side, wherever the pointer was in another window" {
  set_time_limit(480s)
  tab = fresh_sheet()
  sides = [(-1, 0), (1, 0), (0, -1), (0, 1)]
  for (x, y) in sides {
    (width, height) = if x == 0 { (640, 1600) } else { (1280, 400) }
    tab.resize(width, height)
    tab.point_at(css("canvas"), F64(width / 2 + x * 630), F64(height / 2 + y * 660))
    tab.focus(css("canvas"))
    tab.resize(640, 400)
    tab.press("space")
  }

  look_after(tab, 1s)
  for (x, y) in sides {
    drop = tint(tab, 320 + x * 310, 200 + y * 190)
    expect drop.r > drop.g + 40
  }
}
