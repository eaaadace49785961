// The tray's jars and figures.
import test_tabs { css, open_tab, wait }
import ../helpers/driving { fresh_sheet, place_drop, tap }
import ../helpers/reading { chosen_jars, in_jars, totals }

with test_tabs

test "the tray mixes the next drop, and counts its specks from jar to water to paper" {
  set_time_limit(480s)
  tab = fresh_sheet()
  expect totals(tab) == "655,000 in jars + 0 afloat + 0 dried = 655,000 specks"

  // This is a quarter of a middling drop, so it has 1,600 of gold and 300 of indigo.
  tab.click("Rose")
  tab.click("Gold")
  tab.type("Drop size", "2000")
  expect chosen_jars(tab) == ["Gold rings", "Indigo spots"]
  tap(tab, 320, 150)
  wait(70ms)
  expect totals(tab) == "653,100 in jars + 1,900 afloat + 0 dried = 655,000 specks"

  wait(18s)
  expect totals(tab) == "653,100 in jars + 0 afloat + 1,900 dried = 655,000 specks"
  tab.hover("Gold")
  wait(400ms)
  expect tab.is_visible("30–36 µm: 138,400 in the jar, 0 afloat, 1,600 dried")
}

test "with no pigment chosen, the tray says that the drop is clear" {
  tab = open_tab("/")
  tab.click("Rose")
  expect not tab.is_visible("Clear drop")
  tab.click("Indigo")
  expect tab.is_visible("Clear drop")
}

test "a jar's figures keep up with its specks, while the pointer or the focus rests on it" {
  set_time_limit(480s)
  tab = fresh_sheet()
  place_drop(tab, ["Gold"], 1500, 320, 150)
  wait(70ms)
  if each(true, false) { tab.hover("Gold") } else { tab.press_in("Rose", "tab") }
  wait(1s)
  expect tab.has_text(css(".floating-panel"), "138,800 in the jar")
  wait(14s)
  expect tab.texts(css(".floating-panel"))
    == ["30–36 µm: 138,800 in the jar, 0 afloat, 1,200 dried"]
}

test "a jar says that it's empty, until Undo gives it some back" {
  set_time_limit(480s)
  tab = fresh_sheet()
  for _ in 0..7 { place_drop(tab, ["Indigo"], 6400, 320, 150) }
  expect in_jars(tab) == "630,000" and tab.texts(css(".jar-indigo")) == ["Indigo empty"]
  tab.click("Undo")
  expect in_jars(tab) == "630,424" and tab.texts(css(".jar-indigo")) == ["Indigo spots"]
}

test "a drop that overhangs the paper still has its whole dose" {
  set_time_limit(480s)
  tab = fresh_sheet()
  tab.resize(1280, 160)
  place_drop(tab, ["Gold"], 2000, 1278, 80)
  wait(20s)
  expect totals(tab) == "652,867 in jars + 0 afloat + 2,133 dried = 655,000 specks"
}
