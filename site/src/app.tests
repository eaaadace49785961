import test_tabs { BrowserTab, TestColor, css, open_blank_tab, open_tab, wait }

with test_tabs

// In this window a pixel is 50 microns, and the middle of the paper is at (320, 200). Drawing is
// slow in a test, so it's off until the test looks.
fn open_page() -> BrowserTab {
  tab = open_blank_tab()
  tab.add_gpu()
  tab.resize(640, 400)
  tab.set_frame_rate(15)
  tab.visit("/")
  tab.set_gpu_drawing(false)
  wait(200ms)
  tab
}

fn fresh_sheet() -> BrowserTab {
  tab = open_page()
  tab.click("Auto drip")
  tab.click("Fresh sheet")
  wait(400ms)
  tab
}

// Lets time pass unseen, and then draws. The change of size has the page draw everything afresh.
fn look_after(tab: BrowserTab, time: Duration) {
  tab.set_gpu_drawing(false)
  tab.resize(648, 405)
  wait(time)
  tab.set_gpu_drawing(true)
  tab.resize(640, 400)
  wait(70ms)
}

fn color(tab: BrowserTab, x: Int, y: Int) -> TestColor {
  tab.color_at(css("canvas"), F64(x), F64(y))
}

// The mean color around a point, since any one pixel may fall on a speck.
fn tint(tab: BrowserTab, x: Int, y: Int) -> TestColor {
  seen = List.filled_by(9, k => color(tab, x + k % 3 * 2 - 2, y + k / 3 * 2 - 2))
  TestColor {
    r: seen.sum(it => it.r) / 9,
    g: seen.sum(it => it.g) / 9,
    b: seen.sum(it => it.b) / 9,
  }
}

fn is_paper(seen: TestColor) -> Bool { seen.r > 235 and seen.g > 230 and 215 < seen.b < seen.r }

fn tap(tab: BrowserTab, x: Int, y: Int) {
  tab.point_at(css("canvas"), F64(x), F64(y))
  tab.pointer_down()
  tab.pointer_up()
}

test "a tap places a drop there, and holding blows warm air instead" {
  set_time_limit(480s)
  tab = fresh_sheet()
  tap(tab, 550, 80)
  tab.point_at(css("canvas"), 100.0, 255.0)
  tab.pointer_down()
  look_after(tab, 1s)
  (drop, air) = (tint(tab, 550, 80), tint(tab, 100, 255))
  expect drop.r > drop.g + 40 and drop.b > drop.g
  expect air.r > 240 and air.r > air.b + 30 and air.g > air.b
}

test "the arrow keys aim, and the space bar places a drop" {
  set_time_limit(480s)
  tab = fresh_sheet()
  tab.focus(css("canvas"))
  for _ in 0..10 { tab.press("right") }
  for _ in 0..5 { tab.press("up") }
  tab.press("space")
  look_after(tab, 1s)
  drop = tint(tab, 480, 120)
  expect drop.r > drop.g + 40 and is_paper(color(tab, 320, 200))
}

test "the page opens on tinted drops, on cream paper" {
  set_time_limit(480s)
  tab = open_page()
  look_after(tab, 2s)
  (azure, rose, gold) = (tint(tab, 320, 182), tint(tab, 114, 228), tint(tab, 530, 128))
  expect azure.b > azure.r + 30 and rose.r > rose.g + 30 and gold.g > gold.b + 30
  expect is_paper(color(tab, 60, 100))
}

fn totals(tab: BrowserTab) -> Text { tab.texts(css(".totals")).join("") }

fn in_jars(tab: BrowserTab) -> Text { totals(tab).cut(' ').0 }

test "the tray mixes the next drop, and counts its specks from jar to water to paper" {
  set_time_limit(480s)
  tab = fresh_sheet()
  expect totals(tab) == "655,000 in jars + 0 afloat + 0 dried = 655,000 specks"

  // This is a quarter of a middling drop, so it has 1,600 of gold and 300 of indigo.
  tab.click("Rose")
  tab.click("Gold")
  tab.type("Drop size", "2000")
  expect tab.texts(css(".jar[aria-pressed=true]")) == ["Gold rings", "Indigo spots"]
  tap(tab, 320, 150)
  wait(70ms)
  expect totals(tab) == "653,100 in jars + 1,900 afloat + 0 dried = 655,000 specks"

  wait(18s)
  expect totals(tab) == "653,100 in jars + 0 afloat + 1,900 dried = 655,000 specks"
  expect tab.attribute("Gold", "data-tip") == "30–36 µm: 138,400 in the jar, 0 afloat, 1,600 dried"
}

test "a tap switches the dripper off, until the painter switches it on again" {
  set_time_limit(480s)
  tab = open_page()
  expect tab.is_checked("Auto drip")
  tap(tab, 550, 80)
  wait(300ms)
  expect not tab.is_checked("Auto drip")

  left = in_jars(tab)
  wait(1s)
  expect in_jars(tab) == left
  tab.click("Auto drip")
  wait(400ms)
  expect in_jars(tab) != left
}

test "with no pigment chosen, the tray says that the drop is clear" {
  tab = open_tab("/")
  tab.click("Rose")
  expect not tab.is_visible("Clear drop")
  tab.click("Indigo")
  expect tab.is_visible("Clear drop")
}

test "the page says what it is and what to do" {
  expect open_tab("/").texts(css(".caption > *"))
    == ["What the Drop Leaves", "Tap to place a drop. Hold or drag to blow warm air."]
}

test "a browser without WebGPU is told so" {
  expect open_tab("/").is_visible("This page needs WebGPU.")
}
