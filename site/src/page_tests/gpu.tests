// A browser that has no GPU, or takes it away for a while.
import test_tabs { becomes_true, open_tab, wait }
import ../helpers/driving { fresh_sheet, move_away, place_drop, tap }
import ../helpers/reading {
  bare_totals, in_jars, needs_gpu, notices, rose_totals, totals, waiting_for_gpu,
}
import ../helpers/viewing { is_paper, look_after, row }

with test_tabs

test "a browser without WebGPU is told so" { expect notices(open_tab("/")) == [needs_gpu] }

test "while its GPU is away, the page asks to be kept open, and then shows the same stain" {
  set_time_limit(480s)
  tab = fresh_sheet()
  place_drop(tab, ["Rose"], 2000, 320, 150)
  move_away(tab)
  look_after(tab, 18s)
  before = row(tab, 270, 370, 150)
  expect not before.all(is_paper)

  tab.lose_gpu(missing_for: 10s)
  wait(5s)
  expect notices(tab) == [waiting_for_gpu]
  wait(7.2s)
  expect notices(tab).is_empty()
  expect row(tab, 270, 370, 150) == before
}

test "while the GPU is away nothing dries and a tap is no step, and then drying goes on" {
  set_time_limit(480s)
  tab = fresh_sheet()
  place_drop(tab, ["Rose"], 2000, 320, 150)
  wait(1s)
  tab.lose_gpu(missing_for: 30s)
  wait(1s)
  tap(tab, 520, 150)
  paused = totals(tab)
  expect in_jars(tab) == "652,334" and paused != rose_totals
  wait(25s)
  expect totals(tab) == paused

  expect becomes_true(30s, () => totals(tab) == rose_totals)
  tab.click("Undo")
  expect totals(tab) == bare_totals
}

test "through outages of any length, a page that has had a GPU only ever says that it's waiting" {
  set_time_limit(480s)
  tab = fresh_sheet()
  always(
    () => not notices(tab).has(needs_gpu),
    () => {
      for seconds in [1, 3, 20, 2] {
        expect notices(tab).is_empty()
        tab.lose_gpu(missing_for: 1s * seconds)
        for half in 0..seconds * 2 {
          wait(450ms)
          expect notices(tab) == [waiting_for_gpu]
          if half == 9 { tab.click("Fresh sheet") }
        }

        expect becomes_true(5s, () => notices(tab).is_empty())
      }
    },
  )
}
