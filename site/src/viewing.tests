// Helpers for the tests that open the page on a GPU, and look at it.
import test_tabs { BrowserTab, TestColor, css, open_blank_tab, wait }
import ./painting { Painting }

// In this window a pixel is 50 microns, and the middle of the paper is at (320, 200). Drawing is
// slow in a test, so it's off until the test looks.
pub fn open_page() -> BrowserTab {
  tab = open_blank_tab()
  tab.add_gpu()
  tab.resize(640, 400)
  tab.set_frame_rate(15)
  tab.visit("/")
  tab.set_gpu_drawing(false)
  wait(200ms)
  tab
}

pub fn fresh_sheet() -> BrowserTab {
  tab = open_page()
  tab.click("Auto drip")
  tab.click("Fresh sheet")
  wait(400ms)
  tab
}

// The tray's figures take a quarter of a second to show the dripper's first drop.
pub fn reload(tab: BrowserTab) {
  tab.reload()
  tab.set_gpu_drawing(false)
  wait(300ms)
}

pub fn kept_file(tab: BrowserTab) -> List<u8> {
  (tab.stored_file("painting") else panic("a painting has been kept")).body
}

pub fn kept_painting(tab: BrowserTab) -> Painting {
  Painting.read(kept_file(tab)) else panic("the page keeps a sound file")
}

// Lets time pass unseen, and then draws. The change of size has the page draw everything afresh.
pub fn look_after(tab: BrowserTab, time: Duration) {
  tab.set_gpu_drawing(false)
  tab.resize(648, 405)
  wait(time)
  tab.set_gpu_drawing(true)
  tab.resize(640, 400)
  wait(70ms)
}

pub fn color(tab: BrowserTab, x: Int, y: Int) -> TestColor {
  tab.color_at(css("canvas"), F64(x), F64(y))
}

// The mean color around a point, since any one pixel may fall on a speck.
pub fn tint(tab: BrowserTab, x: Int, y: Int) -> TestColor {
  seen = List.filled_by(9, k => color(tab, x + k % 3 * 2 - 2, y + k / 3 * 2 - 2))
  TestColor {
    r: seen.sum(it => it.r) / 9,
    g: seen.sum(it => it.g) / 9,
    b: seen.sum(it => it.b) / 9,
  }
}

pub fn difference(one: TestColor, other: TestColor) -> Int {
  max((one.r - other.r).abs(), max((one.g - other.g).abs(), (one.b - other.b).abs()))
}

pub fn is_paper(seen: TestColor) -> Bool { seen.r > 235 and seen.g > 230 and 215 < seen.b < seen.r }

pub fn tap(tab: BrowserTab, x: Int, y: Int) {
  tab.point_at(css("canvas"), F64(x), F64(y))
  tab.pointer_down()
  tab.pointer_up()
}

// Mixes just these pigments.
pub fn choose(tab: BrowserTab, pigments: List<Text>) {
  for label in ["Azure", "Rose", "Gold", "Viridian", "Vermilion", "Indigo"] {
    if (tab.attribute(label, "aria-pressed") == "true") != pigments.has(label) { tab.click(label) }
  }
}

pub fn place_drop(tab: BrowserTab, pigments: List<Text>, radius: Int, x: Int, y: Int) {
  choose(tab, pigments)
  tab.type("Drop size", "{radius}")
  tap(tab, x, y)
}

pub fn totals(tab: BrowserTab) -> Text { tab.texts(css(".totals")).join("") }

pub fn in_jars(tab: BrowserTab) -> Text { totals(tab).cut(' ').0 }

pub fn jar_has(tab: BrowserTab, jar: Str, left: Str) -> Bool {
  tab.hover(jar)
  wait(600ms)
  tab.has_text(css(".floating-panel"), ": {left} in the jar")
}

pub fn notices(tab: BrowserTab) -> List<Text> { tab.texts(css(".notices p")) }

pub const bare_totals = "655,000 in jars + 0 afloat + 0 dried = 655,000 specks"
pub const rose_totals = "652,334 in jars + 0 afloat + 2,666 dried = 655,000 specks"

pub fn sheet_with_a_rose_stain() -> BrowserTab {
  tab = fresh_sheet()
  place_drop(tab, ["Rose"], 2000, 320, 150)
  move_away(tab)
  wait(18s)
  expect totals(tab) == rose_totals
  tab
}

// Takes the pointer off the paper, so that it draws no outline there.
pub fn move_away(tab: BrowserTab) { tab.hover("Fresh sheet") }

pub fn row(tab: BrowserTab, from_x: Int, to_x: Int, y: Int) -> List<TestColor> {
  List.filled_by(to_x - from_x, k => color(tab, from_x + k, y))
}

// Colors from 96 places round a circle.
pub fn circle(tab: BrowserTab, x: F64, y: F64, radius: F64) -> List<TestColor> {
  List.filled_by(96, k => {
    angle = (F64(k) * 3.75).to_radians()
    tab.color_at(css("canvas"), x + angle.cos() * radius, y + angle.sin() * radius)
  })
}

// How many separate runs of these colors pass the test.
pub fn bands(colors: [TestColor], is_painted: fn(TestColor) -> Bool) -> Int {
  var count = 0
  for k, seen in colors {
    if is_painted(seen) and (k == 0 or not is_painted(colors[k - 1])) { count += 1 }
  }

  count
}

// How nearly the red on a circle lies on this many evenly spaced spokes, from 0 to 1.
pub fn regularity(colors: [TestColor], spokes: Int) -> F64 {
  var across = 0.0, down = 0.0, total = 1.0
  for k, seen in colors {
    (redness, angle) = (F64(max(seen.r - seen.b - 30, 0)), (F64(k * spokes) * 3.75).to_radians())
    across += redness * angle.cos()
    down += redness * angle.sin()
    total += redness
  }

  across.hypot(down) / total
}
