// What a new painter meets.
import test_tabs { becomes_true, css, open_tab, wait }
import ../helpers/driving { fresh_sheet, let_go, open_page, push, reload, tap }
import ../helpers/reading { chosen_jars, in_jars, totals }
import ../helpers/viewing { color, is_paper, look_after, tint }

with test_tabs

test "the page says what it is and what to do" {
  expect open_tab("/").texts(css(".caption > *"))
    == ["What the Drop Leaves", "Tap to place a drop. Hold or drag to blow warm air."]
}

test "the page opens on tinted drops, on cream paper" {
  set_time_limit(480s)
  tab = open_page()
  look_after(tab, 2s)
  (azure, rose, gold) = (tint(tab, 320, 182), tint(tab, 114, 228), tint(tab, 530, 128))
  expect azure.b > azure.r + 30 and rose.r > rose.g + 30 and gold.g > gold.b + 30
  expect is_paper(color(tab, 60, 100))
}

test "README.md's first painting goes as it says, down to the tray's figures" {
  set_time_limit(480s)
  tab = fresh_sheet()
  expect totals(tab) == "655,000 in jars + 0 afloat + 0 dried = 655,000 specks"
  expect chosen_jars(tab) == ["Rose rings", "Indigo spots"]
  tap(tab, 320, 200)
  expect in_jars(tab) == "649,112"
  wait(30s)
  expect totals(tab) == "649,112 in jars + 0 afloat + 5,888 dried = 655,000 specks"

  for jar in ["Rose", "Indigo", "Gold"] { tab.click(jar) }
  tap(tab, 384, 200)
  wait(1s)
  push(tab, 384, 200)
  painted = "643,651 in jars + 0 afloat + 11,349 dried = 655,000 specks"
  expect becomes_true(20s, () => totals(tab) == painted)
  let_go(tab)

  wait(3s)
  reload(tab)
  expect totals(tab) == painted and tab.is_enabled("Save picture")
}
