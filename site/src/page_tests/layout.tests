// The tray's size and spacing, in windows of many widths.
import test_tabs { BoundingBox, css, open_tab }

with test_tabs

// The tray hides paper, so it may be only this many pixels high. A wide window needs fewer rows.
const tallest_tray = 189.0
const tallest_wide_tray = 136.0

test "on a phone, each jar is on the screen and wide enough to tap" {
  tab = open_tab("/")
  tab.resize(320, 600)
  boxes = tab.bounding_boxes(css(".jar"))
  expect boxes.size == 6
  expect boxes.all(box => box.width > 44.0 and box.x >= 0.0 and box.x + box.width <= 320.0)
  tab.tap("Azure")
  expect tab.attribute("Azure", "aria-pressed") == "true"
}

test "every control is in view, and at least 8 pixels from any other in its row" {
  set_time_limit(240s)
  tab = open_tab("/")
  tab.type("Drop size", "6400")

  // Some of these are on either side of a width at which the tray is rearranged.
  for width in [320, 340, 360, 390, 448, 449, 500, 624, 625, 1280] {
    tab.resize(width, 568)

    // A label takes in its slider or switch, and a slider takes in its knob.
    boxes = tab.bounding_boxes(css(".tray label, .controls button, .undo-and-save button"))
    expect boxes.size == 7 and not tab.overflows_horizontally(css(".controls"))
    for index, box in boxes {
      expect 0.0 <= box.x <= F64(width) - box.width and 0.0 <= box.y <= 568.0 - box.height
      widened = BoundingBox { ..box, x: box.x - 7.99, width: box.width + 15.98 }
      expect (width, index, boxes.count(other => other.overlaps(widened))) == (width, index, 1)
    }

    expect tab.bounding_box(css(".tray")).height <= tallest_tray
  }
}

test "the tray is low and in the window, with Undo, Redo and Save picture in one row" {
  (width, tallest) = each(
    (320, tallest_tray),
    (390, tallest_tray),
    (626, tallest_wide_tray),
    (1280, tallest_wide_tray),
  )
  tab = open_tab("/")
  tab.resize(width, 600)
  tray = tab.bounding_box(css(".tray"))
  expect tray.x >= 0.0 and tray.x + tray.width <= F64(width)
  expect not tab.overflows_horizontally(css(".tray"))
  buttons = tab.bounding_boxes(css(".undo-and-save button"))
  expect buttons.size == 3 and buttons.all(box => box.y == buttons[0].y and box.height >= 24.0)
  expect tray.height <= tallest
}
