// Helpers that look at what the page has drawn.
import test_tabs { BrowserTab, TestColor, css, wait }

// Lets time pass unseen, and then draws. The change of size has the page draw everything afresh.
pub fn look_after(tab: BrowserTab, time: Duration) {
  tab.set_gpu_drawing(false)
  tab.resize(648, 405)
  wait(time)
  tab.set_gpu_drawing(true)
  tab.resize(640, 400)
  wait(70ms)
}

pub fn color(tab: BrowserTab, x: Int, y: Int) -> TestColor {
  tab.color_at(css("canvas"), F64(x), F64(y))
}

// The mean color around a point, since any one pixel may fall on a speck.
pub fn tint(tab: BrowserTab, x: Int, y: Int) -> TestColor {
  seen = List.filled_by(9, k => color(tab, x + k % 3 * 2 - 2, y + k / 3 * 2 - 2))
  TestColor {
    r: seen.sum(it => it.r) / 9,
    g: seen.sum(it => it.g) / 9,
    b: seen.sum(it => it.b) / 9,
  }
}

pub fn difference(one: TestColor, other: TestColor) -> Int {
  max((one.r - other.r).abs(), max((one.g - other.g).abs(), (one.b - other.b).abs()))
}

pub fn is_paper(seen: TestColor) -> Bool { seen.r > 235 and seen.g > 230 and 215 < seen.b < seen.r }

pub fn row(tab: BrowserTab, from_x: Int, to_x: Int, y: Int) -> List<TestColor> {
  List.filled_by(to_x - from_x, k => color(tab, from_x + k, y))
}

// Colors from 96 places round a circle.
pub fn circle(tab: BrowserTab, x: F64, y: F64, radius: F64) -> List<TestColor> {
  List.filled_by(96, k => {
    angle = (F64(k) * 3.75).to_radians()
    tab.color_at(css("canvas"), x + angle.cos() * radius, y + angle.sin() * radius)
  })
}

// How many separate runs of these colors pass the test.
pub fn bands(colors: [TestColor], is_painted: fn(TestColor) -> Bool) -> Int {
  var count = 0
  for k, seen in colors {
    if is_painted(seen) and (k == 0 or not is_painted(colors[k - 1])) { count += 1 }
  }

  count
}

// How nearly the red on a circle lies on this many evenly spaced spokes, from 0 to 1.
pub fn regularity(colors: [TestColor], spokes: Int) -> F64 {
  var across = 0.0, down = 0.0, total = 1.0
  for k, seen in colors {
    (redness, angle) = (F64(max(seen.r - seen.b - 30, 0)), (F64(k * spokes) * 3.75).to_radians())
    across += redness * angle.cos()
    down += redness * angle.sin()
    total += redness
  }

  across.hypot(down) / total
}
