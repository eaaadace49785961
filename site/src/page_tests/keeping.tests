// When the painting is kept, in one tab. sharing.tests has several.
import random
import test_tabs { BrowserTab, becomes_true, css, wait }
import ../helpers/driving {
  choose, fresh_sheet, let_go, open_page, place_drop, push, reload, sheet_with_a_rose_stain, tap,
}
import ../helpers/reading {
  cant_keep, has_opened_afresh, in_jars, kept_painting, notices, rose_totals, totals,
}

with test_tabs

test "a page that's only watched keeps nothing, and opens afresh" {
  set_time_limit(900s)
  tab = open_page()
  tab.click("Gold")
  wait(60s)
  tab.hide()
  tab.show()
  reload(tab)
  expect has_opened_afresh(tab) and tab.stored_file("painting") is none
}

test "what Auto drip paints once it's been switched on is kept, and comes back with it off" {
  set_time_limit(480s)
  tab = fresh_sheet()
  tab.click("Auto drip")
  wait(4s)
  reload(tab)
  expect in_jars(tab) == "616,808" and not tab.is_checked("Auto drip") and tab.is_disabled("Undo")
}

test "a drying drop is kept every two seconds, and so is a new mix" {
  set_time_limit(480s)
  tab = fresh_sheet()
  place_drop(tab, ["Indigo"], 3000, 320, 150)
  for second in 1..=12 {
    wait(1s)

    // The keep waits for a frame, and those are four ticks apart. The drop's age is in ticks.
    expect kept_painting(tab).sheet.drops[0].age >= (second - 2) * 60 - 4
  }

  tab.click("Undo")
  wait(3s)
  tab.type("Drop size", "1700")
  wait(2.2s)
  expect kept_painting(tab).recipe.radius == 1700

  // That sheet is bare.
  reload(tab)
  expect has_opened_afresh(tab) and notices(tab).is_empty()
}

test "a new mix is kept at once, if nothing else has been for two seconds" {
  set_time_limit(480s)
  tab = fresh_sheet()
  for size in [1300, 1400, 1500] {
    wait(2.4s)
    tab.type("Drop size", "{size}")
    wait(150ms)
    expect kept_painting(tab).recipe.radius == size
  }
}

test "a reload half a second after an Undo or a drop has what that left" {
  set_time_limit(480s)
  tab = sheet_with_a_rose_stain()
  wait(3s)
  tab.click("Fresh sheet")
  wait(500ms)
  tab.click("Undo")
  wait(500ms)

  // A real reload doesn't wait for a write that begins as the page goes, and a test's may.
  expect kept_painting(tab).sheet.dried.places.size == 2666
  reload(tab)
  expect totals(tab) == rose_totals

  place_drop(tab, ["Gold"], 2000, 120, 150)
  wait(500ms)
  expect kept_painting(tab).sheet.jars.sum() == 650_201
  reload(tab)
  expect in_jars(tab) == "650,201"
}

type Act = drop | pinch | blow | auto_drip | fresh_sheet | undo | redo

// Returns once the act has been carried out. A pinch and a blow need a wet drop in the middle.
fn carry_out(tab: BrowserTab, act: Act, frame: Duration) {
  match act {
    :drop => tap(tab, 320, 150)
    :pinch => {
      tab.click("Pinch")
      tap(tab, 320, 150)
      tab.click("Pinch")
    }
    :blow => {
      push(tab, 300, 150)
      tab.point_at(css("canvas"), 340.0, 150.0)
      wait(frame)
      let_go(tab)
    }
    :auto_drip => for _ in 0..2 { tab.click("Auto drip") }
    :fresh_sheet => tab.click("Fresh sheet")
    :undo => tab.click("Undo")
    :redo => tab.click("Redo")
  }
}

test "half a second after any step, Undo or Redo, what's kept is from after it" {
  set_time_limit(900s)
  rate = each(1, 20)
  tab = fresh_sheet()
  tab.set_frame_rate(rate)
  choose(tab, ["Indigo"])

  // Each act has a size of drop to itself, which dates a file. Some come in quick bursts.
  var rng = random.new(rate), deadlines = List<(Int, Int)>(), now = 0
  for count, act in Act.all[..] + Act.all + Act.all {
    size = 1200 + count * 100
    tab.type("Drop size", "{size}")
    carry_out(tab, act, 1s / rate)
    if act == :blow { now += 1000 / rate }
    deadlines.push((now + 500, size))

    for _ in 0..if act == :redo { 10 } else { rng.between(1, 14) } {
      wait(50ms)
      now += 50
      (_, least) = deadlines.last_where(((due, _)) => due <= now) else continue
      expect kept_painting(tab).recipe.radius >= least
    }
  }
}

test "a step is kept as the tab is hidden, and while the GPU is away" {
  set_time_limit(480s)
  tab = fresh_sheet()
  place_drop(tab, ["Indigo"], 1200, 320, 150)
  tab.hide()
  wait(100ms)
  expect kept_painting(tab).sheet.drops.size == 1

  tab.show()
  tab.lose_gpu(missing_for: 20s)
  tab.click("Undo")
  wait(3s)
  expect kept_painting(tab).sheet.drops.is_empty()
}

test "when the storage is full, the page says so until it has room, and the last painting stays" {
  set_time_limit(480s)
  gets_room = each(false, true)
  tab = sheet_with_a_rose_stain()
  wait(6s)
  tab.set_storage_full(true)
  expect notices(tab).is_empty()
  place_drop(tab, ["Gold"], 2000, 120, 150)
  expect in_jars(tab) == "650,201" and becomes_true(5s, () => notices(tab) == [cant_keep])

  // It goes on trying, though the sheet has stopped changing.
  wait(20s)
  expect notices(tab) == [cant_keep]
  if gets_room {
    tab.set_storage_full(false)
    expect becomes_true(5s, () => notices(tab).is_empty())
  }

  reload(tab)
  with_gold = "650,201 in jars + 0 afloat + 4,799 dried = 655,000 specks"
  expect totals(tab) == if gets_room { with_gold } else { rose_totals }
}
