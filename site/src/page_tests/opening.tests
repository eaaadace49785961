// What a new painter meets.
import test_tabs { css, open_tab }
import ../helpers/driving { open_page }
import ../helpers/viewing { color, is_paper, look_after, tint }

with test_tabs

test "the page says what it is and what to do" {
  expect open_tab("/").texts(css(".caption > *"))
    == ["What the Drop Leaves", "Tap to place a drop. Hold or drag to blow warm air."]
}

test "the page opens on tinted drops, on cream paper" {
  set_time_limit(480s)
  tab = open_page()
  look_after(tab, 2s)
  (azure, rose, gold) = (tint(tab, 320, 182), tint(tab, 114, 228), tint(tab, 530, 128))
  expect azure.b > azure.r + 30 and rose.r > rose.g + 30 and gold.g > gold.b + 30
  expect is_paper(color(tab, 60, 100))
}
