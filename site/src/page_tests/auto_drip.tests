// Auto drip's switch. dripper.tests and world/time.tests try what it paints and rinses.
import test_tabs { wait }
import ../helpers/driving { fresh_sheet, open_page, place_drop, tap }
import ../helpers/reading { in_jars, notices, too_wet, totals }

with test_tabs

test "a tap switches the dripper off, until the painter switches it on again" {
  set_time_limit(480s)
  tab = open_page()
  expect tab.is_checked("Auto drip")
  tap(tab, 550, 80)
  wait(300ms)
  expect not tab.is_checked("Auto drip")

  left = in_jars(tab)
  wait(1s)
  expect in_jars(tab) == left
  tab.click("Auto drip")
  wait(400ms)
  expect in_jars(tab) != left
}

test "a refused tap doesn't switch the dripper off" {
  set_time_limit(480s)
  tab = open_page()
  wait(2s)
  left = in_jars(tab)
  place_drop(tab, ["Azure", "Rose", "Gold"], 6400, 550, 80)
  wait(300ms)
  expect notices(tab) == [too_wet] and tab.is_checked("Auto drip") and in_jars(tab) == left
}

test "switching the dripper off stops a rinse from taking the painter's specks" {
  set_time_limit(480s)
  tab = fresh_sheet()

  // These use over a quarter of three jars, and each of the dripper's mixtures needs one of those.
  for k in 0..12 {
    place_drop(tab, ["Viridian", "Vermilion", "Indigo"], 3200, 80 + k % 4 * 160, 1 + k / 4 * 135)
  }

  wait(45s)
  (painted, left) = (totals(tab), in_jars(tab))
  tab.click("Auto drip")
  wait(1s)
  expect totals(tab) != painted and in_jars(tab) == left

  tab.click("Auto drip")
  wait(5s)
  expect in_jars(tab) == left
}
