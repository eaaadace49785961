import test_tabs { BrowserTab, becomes_true, wait }
import ./helpers/driving { let_go, open_page, push, tap }
import ./helpers/flooding { drain }
import ./helpers/reading { bare_totals, cant_read, in_jars, notices, rose_totals, totals }
import ./painting { Painting }
import ./pipette { Recipe }
import ./sheet { Sheet }

// It's stuck at the first few looks, so the page takes most of a second to load.
shared type SlowDrawer { is_silent: Bool = false, is_empty: Bool = false, stuck_for: Int = 3 }

SlowDrawer is Drawer {
  fn look(edit self) -> Drawer.look {
    if @is_silent { return :timed_out }
    @stuck_for -= 1
    if @stuck_for >= 0 { return :stuck }
    if @is_empty { return :empty }

    var sheet = Sheet()
    drain(edit sheet, :rose, 180_000 - 2666)
    recipe = Recipe { pigments: [:gold], radius: 2000 }
    :file(Painting { sheet: sheet.snapshot(), recipe }.file())
  }
}

// The last tap is still down when the page has loaded.
fn meddle_while_loading() -> BrowserTab {
  tab = open_page()
  tab.click("Fresh sheet")
  tap(tab, 320, 150)
  push(tab, 320, 150)
  expect totals(tab) == bare_totals and notices(tab).is_empty()
  tab
}

test "nothing that's done while a kept painting loads touches it"
    with test_tabs, Drawer = SlowDrawer {} {
  set_time_limit(480s)
  tab = meddle_while_loading()
  expect becomes_true(5s, () => totals(tab) == rose_totals)
  let_go(tab)
  wait(3s)
  expect totals(tab) == rose_totals and tab.is_disabled("Undo")
  expect tab.stored_file("painting") is none and notices(tab).is_empty()
}

test "nor does it replace a painting that the browser won't hand over"
    with test_tabs, Drawer = SlowDrawer { is_silent: each(false, true), stuck_for: 9 } {
  set_time_limit(480s)
  tab = meddle_while_loading()
  expect becomes_true(11s, () => notices(tab) == [cant_read])
  let_go(tab)
  wait(3s)
  expect tab.is_checked("Auto drip") and tab.stored_file("painting") is none
}

test "if nothing was kept, a tap that's made while the page loads still falls"
    with test_tabs, Drawer = SlowDrawer { is_empty: true } {
  set_time_limit(480s)
  tab = open_page()
  tap(tab, 320, 150)
  expect totals(tab) == bare_totals
  wait(2s)
  expect in_jars(tab) == "649,112" and not tab.is_checked("Auto drip")
}
