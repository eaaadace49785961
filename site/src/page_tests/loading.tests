// Coming back to a painting that was kept, or that can't be read.
import test_tabs { BrowserTab, becomes_true, wait }
import ../helpers/driving {
  choose, fresh_sheet, let_go, open_page, place_drop, push, reload, sheet_with_a_rose_stain, tap,
}
import ../helpers/flooding { drain }
import ../helpers/reading {
  bare_totals, cant_read, chosen_jars, has_opened_afresh, in_jars, kept_file, kept_painting,
  notices, rose_totals, totals,
}
import ../helpers/viewing { look_after, row }
import ../loading { Drawer }
import ../packing { Packed }
import ../painting { Painting }
import ../pipette { Recipe }
import ../sheet { Sheet }

with test_tabs

test "a reload brings back the stain, the wet drop and the mix, and the drop goes on drying" {
  set_time_limit(900s)
  tab = sheet_with_a_rose_stain()
  look_after(tab, 70ms)
  rose = row(tab, 270, 370, 150)
  tab.set_gpu_drawing(false)
  place_drop(tab, ["Azure"], 6400, 90, 150)
  wait(6s)
  reload(tab)
  expect in_jars(tab) == "621,614" and not totals(tab).contains(" 0 afloat")
  expect chosen_jars(tab) == ["Azure rings"]
  expect tab.value("Drop size") == "6400" and not tab.is_checked("Auto drip")
  expect tab.is_disabled("Undo") and tab.is_disabled("Redo") and notices(tab).is_empty()

  // Watching it dry is no step, so it's not kept.
  file = kept_file(tab)
  expect becomes_true(60s, () => totals(tab).contains(" 0 afloat"))
  expect totals(tab) == "621,614 in jars + 0 afloat + 33,386 dried = 655,000 specks"
  look_after(tab, 70ms)
  expect row(tab, 270, 370, 150) == rose and kept_file(tab) == file
}

test "a drop of clear water comes back, with its mix and size" {
  set_time_limit(480s)
  tab = fresh_sheet()
  place_drop(tab, [], 6400, 320, 150)
  wait(2s)
  reload(tab)
  expect in_jars(tab) == "655,000" and not tab.is_checked("Auto drip")
  expect tab.is_visible("Clear drop") and tab.value("Drop size") == "6400"

  choose(tab, ["Gold"])
  tab.click("Pinch")
  tap(tab, 320, 150)
  expect in_jars(tab) == "654,232"
}

test "a file that's cut short or has a speck too many isn't used, and the page says so" {
  set_time_limit(480s)
  tab = sheet_with_a_rose_stain()
  wait(6s)
  var forged = kept_painting(tab)
  specks = forged.sheet.dried.specks()
  forged.sheet.dried = Packed.of(specks + specks[..1])
  for file in [kept_file(tab)[..9000].list(), forged.file()] {
    tab.store_file("painting", file)
    reload(tab)
    expect notices(tab) == [cant_read] and has_opened_afresh(tab)
    wait(4.4s)
    expect notices(tab) == [cant_read]
    wait(500ms)
    expect notices(tab).is_empty() and kept_file(tab) == file
  }
}

// It's stuck at the first few looks, so the page takes most of a second to load.
shared type SlowDrawer { is_silent: Bool = false, is_empty: Bool = false, stuck_for: Int = 3 }

SlowDrawer is Drawer {
  fn look(edit self) -> Drawer.look {
    if @is_silent { return :timed_out }
    @stuck_for -= 1
    if @stuck_for >= 0 { return :stuck }
    if @is_empty { return :empty }

    var sheet = Sheet()
    drain(edit sheet, :rose, 180_000 - 2666)
    recipe = Recipe { pigments: [:gold], radius: 2000 }
    :file(Painting { sheet: sheet.snapshot(), recipe }.file())
  }
}

// The last tap is still down when the page has loaded.
fn meddle_while_loading() -> BrowserTab {
  tab = open_page()
  tab.click("Fresh sheet")
  tap(tab, 320, 150)
  push(tab, 320, 150)
  expect totals(tab) == bare_totals and notices(tab).is_empty()
  tab
}

test "nothing that's done while a kept painting loads touches it" with Drawer = SlowDrawer {} {
  set_time_limit(480s)
  tab = meddle_while_loading()
  expect becomes_true(5s, () => totals(tab) == rose_totals)
  let_go(tab)
  wait(3s)
  expect totals(tab) == rose_totals and tab.is_disabled("Undo")
  expect tab.stored_file("painting") is none and notices(tab).is_empty()
}

test "nor does it replace a painting that the browser won't hand over"
    with Drawer = SlowDrawer { is_silent: each(false, true), stuck_for: 9 } {
  set_time_limit(480s)
  tab = meddle_while_loading()
  expect becomes_true(11s, () => notices(tab) == [cant_read])
  let_go(tab)
  wait(3s)
  expect tab.is_checked("Auto drip") and tab.stored_file("painting") is none
}

test "if nothing was kept, a tap that's made while the page loads still falls"
    with Drawer = SlowDrawer { is_empty: true } {
  set_time_limit(480s)
  tab = open_page()
  tap(tab, 320, 150)
  expect totals(tab) == bare_totals
  wait(2s)
  expect in_jars(tab) == "649,112" and not tab.is_checked("Auto drip")
}
