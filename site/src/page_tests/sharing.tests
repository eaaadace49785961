// Several tabs, and the one painting that the browser keeps for them.
import random
import test_tabs { BrowserTab, wait }
import ../helpers/driving { fresh_sheet, open_page, place_drop, reload, tap }
import ../helpers/reading {
  bare_totals, cant_keep, chosen_jars, in_jars, kept_file, kept_painting, notices, totals,
}

with test_tabs

const newer_totals = "649,801 in jars + 0 afloat + 5,199 dried = 655,000 specks"

// Both tabs end up hidden. The old one's drop is still wet, and the newer one has added two.
fn old_and_newer_tabs(is_old_dripping: Bool = false) -> (BrowserTab, BrowserTab) {
  old_tab = fresh_sheet()
  place_drop(old_tab, ["Indigo"], 2000, 320, 150)
  wait(3s)
  if is_old_dripping { old_tab.click("Auto drip") }
  old_tab.hide()
  wait(100ms)

  newer = open_page()
  wait(300ms)
  expect in_jars(newer) == "654,600"
  place_drop(newer, ["Rose"], 2000, 120, 150)
  place_drop(newer, ["Gold"], 2000, 520, 150)
  wait(21s)
  expect totals(newer) == newer_totals
  newer.hide()
  (old_tab, newer)
}

test "of two tabs, one that's watched overwrites nothing, and one that's painted in is kept whole" {
  set_time_limit(480s)
  (watched, one, other) = (open_page(), fresh_sheet(), fresh_sheet())
  place_drop(one, ["Indigo"], 1200, 320, 150)
  place_drop(other, ["Viridian"], 1200, 320, 150)
  wait(2s)
  for _ in 0..8 {
    wait(500ms)
    jars = kept_painting(watched).sheet.jars
    expect jars.sum() == 655_000 - 144 or jars.sum() == 655_000 - 336
    expect (kept_painting(watched).recipe.pigments == [:indigo]) == (jars.sum() == 655_000 - 144)
  }

  one.close()
  other.close()
  file = kept_file(watched)
  wait(5s)
  expect kept_file(watched) == file and totals(watched) != bare_totals
}

test "a glance at an old tab, and choosing a jar there, leave the newer painting" {
  set_time_limit(900s)
  is_closed_first = each(false, true)
  (old_tab, newer) = old_and_newer_tabs()
  if is_closed_first { newer.close() }
  old_tab.show()
  wait(10s)
  old_tab.click("Azure")
  wait(3s)
  expect notices(old_tab).is_empty()
  old_tab.close()

  last = if is_closed_first { open_page() } else { newer }
  last.show()
  reload(last)
  expect totals(last) == newer_totals
  expect chosen_jars(last) == ["Gold rings"]
}

test "a step in the old tab makes its painting the kept one, even once it's closed" {
  set_time_limit(900s)
  (old_tab, newer) = old_and_newer_tabs()
  old_tab.show()
  place_drop(old_tab, ["Indigo"], 1200, 120, 150)
  wait(1s)
  old_tab.close()

  newer.show()
  newer.click("Azure")
  wait(10s)
  reload(newer)
  expect in_jars(newer) == "654,456"
}

test "an old tab's Auto drip leaves the newer painting" {
  set_time_limit(900s)
  (old_tab, newer) = old_and_newer_tabs(is_old_dripping: true)
  file = kept_file(newer)
  old_tab.show()
  wait(60s)
  expect in_jars(old_tab) != "654,600" and notices(old_tab).is_empty()
  expect kept_file(newer) == file
}

type Deed = drop | dry_pinch | fresh_sheet | switch_auto_drip | undo | redo | mix | hide | reload

// Returns true if it was a step, an Undo or a Redo.
fn perform(tab: BrowserTab, deed: Deed) -> Bool {
  match deed {
    :drop => {
      tap(tab, 320, 150)
      true
    }
    :dry_pinch => {
      tab.click("Pinch")
      tap(tab, 638, 2)
      tab.click("Pinch")
      false
    }
    :fresh_sheet => {
      tab.click("Fresh sheet")
      true
    }
    :switch_auto_drip => {
      tab.click("Auto drip")
      tab.is_checked("Auto drip")
    }
    :undo | :redo => {
      (button, keys) = if deed == :undo { ("Undo", "ctrl+z") } else { ("Redo", "ctrl+shift+z") }
      can = tab.is_enabled(button)
      tab.press(keys)
      can
    }
    :mix => {
      tab.click("Gold")
      false
    }
    :hide => {
      tab.hide()
      wait(100ms)
      tab.show()
      false
    }
    :reload => {
      reload(tab)
      false
    }
  }
}

test "whatever is done in three tabs, what's kept is from the last with a step, Undo or Redo" {
  set_time_limit(1200s)
  var rng = random.new(each(1, 2))

  // A kept file's size of drop says which tab it came from.
  (tabs, sizes) = (List.filled_by(3, _ => fresh_sheet()), [1200, 1300, 1400])
  for index, tab in tabs {
    tab.set_frame_rate(4)
    tab.type("Drop size", "{sizes[index]}")
    tap(tab, 320, 150)
    wait(2.5s)
  }

  var keeper = 2, deeds = Deed.all[..] + Deed.all
  rng.shuffle(edit deeds)
  for deed in deeds {
    index = rng.below(3)
    tab = tabs[index]
    if perform(tab, deed) { keeper = index }
    if deed == :reload { tab.type("Drop size", "{sizes[index]}") }
    for _ in 0..2 {
      wait(2.2s)
      expect (deed, kept_painting(tab).recipe.radius) == (deed, sizes[keeper])
    }

    expect tabs.all(other => not notices(other).has(cant_keep))
  }

  // It's still that tab's once it has gone.
  reload(tabs[keeper])
  file = kept_file(tabs[keeper])
  for tab in tabs { tab.click("Azure") }
  wait(3s)
  expect kept_file(tabs[keeper]) == file
}

test "a step that a full storage held up is kept later, unless another tab has had one since" {
  set_time_limit(900s)
  is_overtaken = each(false, true)
  (one, other) = (fresh_sheet(), fresh_sheet())
  place_drop(other, ["Rose"], 2000, 320, 150)
  wait(3s)
  one.set_storage_full(true)
  place_drop(one, ["Indigo"], 1200, 320, 150)
  wait(3s)
  expect notices(one) == [cant_keep]

  one.set_storage_full(false)
  if is_overtaken { tap(other, 120, 150) }
  wait(3s)
  for _ in 0..4 {
    expect kept_painting(one).recipe.radius == if is_overtaken { 2000 } else { 1200 }
    expect notices(one).is_empty() and notices(other).is_empty()
    wait(700ms)
  }
}

test "a step takes over from one that was dated by a clock that has since been set back" {
  set_time_limit(480s)
  tab = fresh_sheet()
  tab.store(:device, "latest-act", each("9999999999999", "nonsense", "9223372036854775807"))
  place_drop(tab, ["Indigo"], 1200, 320, 150)
  wait(3s)
  expect kept_painting(tab).sheet.drops.size == 1 and notices(tab).is_empty()
}
