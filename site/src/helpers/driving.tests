// Helpers that open the page on a GPU, and do what a painter does.
import test_tabs { BrowserTab, css, open_blank_tab, wait }
import ./reading { rose_totals, totals }

// In this window a pixel is 50 microns, and the middle of the paper is at (320, 200). Drawing is
// slow in a test, so it's off until the test looks.
pub fn open_page() -> BrowserTab {
  tab = open_blank_tab()
  tab.add_gpu()
  tab.resize(640, 400)
  tab.set_frame_rate(15)
  tab.visit("/")
  tab.set_gpu_drawing(false)
  wait(200ms)
  tab
}

pub fn fresh_sheet() -> BrowserTab {
  tab = open_page()
  tab.click("Auto drip")
  tab.click("Fresh sheet")
  wait(400ms)
  tab
}

pub fn sheet_with_a_rose_stain() -> BrowserTab {
  tab = fresh_sheet()
  place_drop(tab, ["Rose"], 2000, 320, 150)
  move_away(tab)
  wait(18s)
  expect totals(tab) == rose_totals
  tab
}

// The drop has 47,923 specks, so there's no room for its like until a third of them have dried.
pub fn sheet_with_a_rich_drop() -> BrowserTab {
  tab = fresh_sheet()
  place_drop(tab, ["Azure", "Rose", "Gold"], 6400, 130, 150)
  tab
}

// The tray's figures take a quarter of a second to show the dripper's first drop.
pub fn reload(tab: BrowserTab) {
  tab.reload()
  tab.set_gpu_drawing(false)
  wait(300ms)
}

// Mixes just these pigments.
pub fn choose(tab: BrowserTab, pigments: List<Text>) {
  for label in ["Azure", "Rose", "Gold", "Viridian", "Vermilion", "Indigo"] {
    if (tab.attribute(label, "aria-pressed") == "true") != pigments.has(label) { tab.click(label) }
  }
}

pub fn place_drop(tab: BrowserTab, pigments: List<Text>, radius: Int, x: Int, y: Int) {
  choose(tab, pigments)
  tab.type("Drop size", "{radius}")
  tap(tab, x, y)
}

pub type Presser = mouse | finger | space_bar

// The space bar presses where the pointer last was, so that has to be at this place already.
pub fn push(tab: BrowserTab, x: Int, y: Int, presser: Presser = :mouse) {
  match presser {
    :mouse => {
      tab.point_at(css("canvas"), F64(x), F64(y))
      tab.pointer_down()
    }
    :finger => tab.finger_down(css("canvas"), F64(x), F64(y))
    :space_bar => {
      tab.focus(css("canvas"))
      tab.key_down("space")
    }
  }
}

pub fn let_go(tab: BrowserTab, presser: Presser = :mouse) {
  match presser {
    :mouse => tab.pointer_up()
    :finger => tab.finger_up()
    :space_bar => tab.key_up("space")
  }
}

pub fn tap(tab: BrowserTab, x: Int, y: Int) {
  push(tab, x, y)
  let_go(tab)
}

pub fn press_for(tab: BrowserTab, x: Int, y: Int, time: Duration) {
  push(tab, x, y)
  wait(time)
  let_go(tab)
}

// Takes the pointer off the paper, so that it draws no outline there.
pub fn move_away(tab: BrowserTab) { tab.hover("Fresh sheet") }
