// Save picture. These tests decode the PNG that's downloaded.
import test_tabs { BrowserTab, TestColor, becomes_true, css, wait }
import ../helpers/decoding { Png }
import ../helpers/driving { fresh_sheet, move_away, place_drop, push }
import ../helpers/reading { bare_totals, rose_totals, totals }
import ../helpers/viewing { bands, is_paper, look_after, row }

with test_tabs

// Uses the keyboard, so that the pointer stays where it is.
fn saved(tab: BrowserTab) -> Png {
  before = tab.downloads().size
  tab.set_gpu_drawing(true)
  tab.press_in("Save picture", "enter")
  tab.set_gpu_drawing(false)
  expect becomes_true(5s, () => tab.downloads().size == before + 1)
  file = tab.downloads()[before]
  expect file.name == "what-the-drop-leaves.png"
  Png.read(file.body)
}

// The colors outward from a point, at this angle.
fn ray(png: Png, x: F64, y: F64, degrees: Int, length: Int) -> List<TestColor> {
  angle = F64(degrees).to_radians()
  List.filled_by(
    length,
    out => png.color(
      (x + angle.cos() * F64(out)).to_int_clamped(0, png.width - 1),
      (y + angle.sin() * F64(out)).to_int_clamped(0, png.height - 1),
    ),
  )
}

fn is_rose(seen: TestColor) -> Bool { seen.r > seen.g + 60 }

// Whether every tenth pixel is bare paper, except near this point.
fn is_bare_around(png: Png, x: F64, y: F64, radius: F64) -> Bool {
  for down in 0..png.height by 10 {
    for across in 0..png.width by 10 {
      seen = png.color(across, down)
      is_near = (F64(across) - x).hypot(F64(down) - y) < radius
      if seen.a != 255 or not (is_near or is_paper(seen)) { return false }
    }
  }

  true
}

test "a saved picture has all of a ring that the tray half hides, and saving changes nothing" {
  set_time_limit(900s)
  tab = fresh_sheet()
  place_drop(tab, ["Rose"], 2000, 200, 268)
  expect tab.bounding_box(css(".tray")).y < 275.0
  move_away(tab)
  look_after(tab, 18s)
  shown = row(tab, 150, 250, 268)
  tab.set_gpu_drawing(false)

  // The pointer is back on the paper, where the window outlines the next drop.
  tab.point_at(css("canvas"), 450.0, 150.0)
  png = saved(tab)
  expect (png.width, png.height) == (2400, 1500)

  // The picture has 3.75 pixels to each of the window's, so the rim is about 150 from the middle.
  for degrees in 0..360 by 30 {
    rims =
      List.filled_by(5, k => ray(png, 750.0, 1005.0, degrees + k, 200).find_last_where(is_rose))
    expect rims.any(rim => rim is some(135..=170))
  }

  rim = shown.find_last_where(is_rose) else panic("the window shows the ring")
  expect ray(png, 750.0, 1006.0, 0, 200).find_last_where(is_rose) is some(far)
    and (F64(far) / 3.75 - F64(rim - 50)).abs() < 2.0
  expect is_bare_around(png, 750.0, 1005.0, 190.0)

  // It's drawn at this size, and not enlarged, so a speck can end within two pixels.
  across = ray(png, 550.0, 1005.0, 0, 400)
  expect List.filled_by(398, k => (across[k].g - across[k + 2].g).abs()).any(jump => jump > 90)

  tab.set_gpu_drawing(true)
  wait(70ms)
  expect row(tab, 150, 250, 268) == shown and totals(tab) == rose_totals and tab.is_disabled("Redo")
  tab.set_gpu_drawing(false)
  tab.click("Undo")
  expect totals(tab) == bare_totals
}

test "a tall window's picture is tall, and has a wet drop but no warm air" {
  set_time_limit(900s)
  tab = fresh_sheet()
  tab.resize(400, 640)
  place_drop(tab, ["Rose"], 2000, 100, 40)
  wait(1s)
  push(tab, 280, 350)
  wait(1s)
  png = saved(tab)
  expect (png.width, png.height) == (1500, 2400)
  expect bands(ray(png, 375.0, 150.0, 45, 100), seen => seen.r > seen.g + 25) == 1
  expect is_bare_around(png, 375.0, 150.0, 200.0)
}

test "Save picture is disabled while the graphics are away" {
  set_time_limit(480s)
  tab = fresh_sheet()
  tab.lose_gpu(missing_for: 1s)
  wait(200ms)
  expect tab.is_disabled("Save picture")
  expect becomes_true(5s, () => tab.is_enabled("Save picture"))
}
