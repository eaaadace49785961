import test_tabs { BrowserTab, TestColor, css, open_blank_tab, open_tab, wait }

with test_tabs

// In this window a pixel is 50 microns, and the middle of the paper is at (320, 200).
fn open_page() -> BrowserTab {
  tab = open_blank_tab()
  tab.add_gpu()
  tab.resize(640, 400)
  tab.set_frame_rate(15)
  tab.visit("/")
  wait(200ms)
  tab
}

fn color(tab: BrowserTab, x: Int, y: Int) -> TestColor {
  tab.color_at(css("canvas"), F64(x), F64(y))
}

// The mean color around a point, since any one pixel may fall on a speck.
fn tint(tab: BrowserTab, x: Int, y: Int) -> TestColor {
  seen = List.filled_by(9, k => color(tab, x + k % 3 * 2 - 2, y + k / 3 * 2 - 2))
  TestColor {
    r: seen.sum(it => it.r) / 9,
    g: seen.sum(it => it.g) / 9,
    b: seen.sum(it => it.b) / 9,
  }
}

fn is_paper(seen: TestColor) -> Bool { seen.r > 235 and seen.g > 230 and 215 < seen.b < seen.r }

test "the page opens on tinted drops, on cream paper" {
  set_time_limit(120s)
  tab = open_page()
  rose = tint(tab, 104, 140)
  expect rose.r > rose.g + 30
  expect is_paper(color(tab, 104, 300))
}

test "a browser without WebGPU is told so" {
  expect open_tab("/").is_visible("This page needs WebGPU.")
}
