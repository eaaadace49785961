import test_tabs { BoundingBox, BrowserTab, TestColor, becomes_true, css, open_tab, wait }
import ./helpers/driving {
  fresh_sheet, let_go, move_away, open_page, place_drop, press_for, push, sheet_with_a_rich_drop,
  tap,
}
import ./helpers/reading {
  bare_totals, chosen_jars, in_jars, needs_drop, needs_gpu, notices, rose_totals, too_wet, totals,
  waiting_for_gpu,
}
import ./helpers/viewing {
  bands, circle, color, difference, is_paper, look_after, regularity, row, tint,
}

with test_tabs

test "a tap places a drop there, and holding blows warm air instead" {
  set_time_limit(480s)
  tab = fresh_sheet()
  tap(tab, 550, 80)
  push(tab, 100, 255)
  look_after(tab, 1s)
  (drop, air) = (tint(tab, 550, 80), tint(tab, 100, 255))
  expect drop.r > drop.g + 40 and drop.b > drop.g
  expect air.r > 240 and air.r > air.b + 30 and air.g > air.b
}

test "a finger goes on blowing where it is, when another one brushes the paper" {
  set_time_limit(480s)
  tab = fresh_sheet()
  tab.finger_down(css("canvas"), 100.0, 255.0)
  wait(600ms)
  tab.finger_down(css("canvas"), 550.0, 80.0, finger: 2)
  tab.finger_up(finger: 2)
  look_after(tab, 1s)
  air = tint(tab, 100, 255)
  expect air.r > 240 and air.r > air.b + 30 and is_paper(color(tab, 550, 80))
}

type Stray = finger_tap | finger_drag | mouse_move | click | right_click | space_bar | arrow

fn stray(tab: BrowserTab, kind: Stray) {
  paper = css("canvas")
  match kind {
    :finger_tap | :finger_drag => {
      tab.finger_down(paper, 550.0, 80.0, finger: 2)
      if kind == :finger_drag { tab.finger_move(paper, 400.0, 100.0, finger: 2) }
      tab.finger_up(finger: 2)
    }
    :mouse_move => tab.point_at(paper, 500.0, 60.0)
    :click => tap(tab, 450, 60)
    :right_click => tab.right_click(paper)
    :space_bar => tab.press_in(paper, "space")
    :arrow => tab.press_in(paper, "left")
  }
}

test "whatever else touches the paper, a finger's tap places one drop, and its hold none" {
  set_time_limit(480s)
  tab = fresh_sheet()

  // A drop of this size has 225 specks.
  tab.click("Rose")
  tab.type("Drop size", "1500")
  for taps, kind in Stray.all {
    for held_for in [0ms, 600ms] {
      tab.finger_down(css("canvas"), 100.0, 200.0)
      stray(tab, kind)
      wait(held_for)
      tab.finger_up()
      wait(300ms)
      expect (kind, in_jars(tab)) == (kind, (655_000 - (taps + 1) * 225).with_commas())
    }
  }
}

test "the arrow keys aim, and the space bar places a drop" {
  set_time_limit(480s)
  tab = fresh_sheet()
  tab.focus(css("canvas"))
  for _ in 0..10 { tab.press("right") }
  for _ in 0..5 { tab.press("up") }
  tab.press("space")
  look_after(tab, 1s)
  drop = tint(tab, 480, 120)
  expect drop.r > drop.g + 40 and is_paper(color(tab, 320, 200))
}

test "tabbing to the paper shows where the space bar will place a drop" {
  set_time_limit(480s)
  tab = open_page()
  tab.focus("Auto drip")
  tab.press("space")
  tab.press_in("Fresh sheet", "enter")
  tab.press_in("Azure", "shift+tab")
  look_after(tab, 300ms)
  expect tab.is_focused(css("canvas"))
  expect bands(circle(tab, 320.0, 200.0, 64.0), seen => seen.r < 232) > 15
}

test "the space bar places its drop in view, after the window has been narrowed" {
  set_time_limit(480s)
  tab = fresh_sheet()
  tab.resize(1280, 400)
  tab.focus(css("canvas"))
  for _ in 0..30 { tab.press("right") }
  tab.resize(640, 400)
  tab.press("space")
  look_after(tab, 1s)
  drop = tint(tab, 630, 200)
  expect drop.r > drop.g + 40
}

test "the space bar's drop is in view on every side, wherever the pointer was in another window" {
  set_time_limit(480s)
  tab = fresh_sheet()
  sides = [(-1, 0), (1, 0), (0, -1), (0, 1)]
  for (x, y) in sides {
    (width, height) = if x == 0 { (640, 1600) } else { (1280, 400) }
    tab.resize(width, height)
    tab.point_at(css("canvas"), F64(width / 2 + x * 630), F64(height / 2 + y * 660))
    tab.focus(css("canvas"))
    tab.resize(640, 400)
    tab.press("space")
  }

  look_after(tab, 1s)
  for (x, y) in sides {
    drop = tint(tab, 320 + x * 310, 200 + y * 190)
    expect drop.r > drop.g + 40
  }
}

test "the page opens on tinted drops, on cream paper" {
  set_time_limit(480s)
  tab = open_page()
  look_after(tab, 2s)
  (azure, rose, gold) = (tint(tab, 320, 182), tint(tab, 114, 228), tint(tab, 530, 128))
  expect azure.b > azure.r + 30 and rose.r > rose.g + 30 and gold.g > gold.b + 30
  expect is_paper(color(tab, 60, 100))
}

test "the next drop is outlined, and a wet one has a reflection, a shadow and floating specks" {
  set_time_limit(480s)
  tab = fresh_sheet()
  place_drop(tab, ["Rose", "Indigo"], 3000, 200, 150)
  tab.point_at(css("canvas"), 450.0, 150.0)
  look_after(tab, 1s)
  expect tint(tab, 175, 116).g > tint(tab, 225, 116).g + 20
  expect tint(tab, 175, 116).g > 170
  expect row(tab, 255, 275, 150).count(seen => seen.r < 235 and (seen.r - seen.g).abs() < 12) >= 2
  expect bands(circle(tab, 200.0, 150.0, 35.0), seen => seen.r < 170 and seen.b > seen.g) >= 3
  expect bands(circle(tab, 450.0, 150.0, 60.0), seen => seen.r < 232) > 15
  expect is_paper(color(tab, 450, 150))
}

test "drops dry as rings, spokes and spots" {
  set_time_limit(480s)
  tab = fresh_sheet()
  place_drop(tab, ["Azure"], 4000, 110, 160)
  place_drop(tab, ["Vermilion"], 3000, 320, 160)
  place_drop(tab, ["Rose", "Indigo"], 3000, 520, 160)
  move_away(tab)
  look_after(tab, 36s)

  expect 4 <= bands(row(tab, 110, 205, 160), seen => seen.b > seen.r + 50) <= 14

  // Spokes are dotted near the middle, so they're counted farther out, where they're solid.
  around = circle(tab, 320.0, 160.0, 48.0)
  expect 11 <= bands(around, seen => seen.r > seen.b + 70) <= 27
  expect List.filled_by(16, k => regularity(around, 11 + k)).any(share => share > 0.7)

  // The fine rose lies outside the coarse indigo, and there's bare paper beyond them.
  across = row(tab, 520, 595, 160)
  expect across.find_last_where(seen => seen.r > seen.g + 60) is some(57..=68)
  expect across[56..].all(seen => seen.r > 170) and is_paper(across[74])
  expect row(tab, 518, 523, 160).any(seen => seen.r < 120 and seen.b > seen.g)
}

test "a clear drop is seen to lift a rim, and the painting outlives a lost GPU" {
  set_time_limit(480s)
  tab = fresh_sheet()
  place_drop(tab, ["Rose"], 2000, 320, 150)
  move_away(tab)
  look_after(tab, 18s)
  rim = row(tab, 355, 367, 150).map(seen => seen.g).min() else 0

  // Every frame is drawn from here on, so the stain changes a few specks at a time.
  place_drop(tab, [], 1200, 361, 150)
  wait(2s)
  press_for(tab, 361, 150, 2.5s)
  move_away(tab)
  wait(400ms)
  expect totals(tab).contains(" 0 afloat")
  lifted = row(tab, 330, 390, 150)
  expect rim < 130 and lifted[27..34].sum(seen => seen.g) / 7 > rim + 50

  tab.lose_gpu(missing_for: 1s)
  wait(2.2s)
  for k, redrawn in row(tab, 330, 390, 150) { expect (redrawn.g - lifted[k].g).abs() <= 2 }

  tab.click("Fresh sheet")
  wait(300ms)
  expect row(tab, 330, 390, 150).all(is_paper)
}

fn sheet_with_an_indigo_heap() -> BrowserTab {
  tab = fresh_sheet()
  place_drop(tab, ["Indigo"], 1200, 320, 150)
  for _ in 0..15 {
    wait(250ms)
    tap(tab, 320, 150)
  }

  move_away(tab)
  look_after(tab, 25s)
  tab
}

test "the spot that's left by a flurry of indigo drops is indigo all through" {
  set_time_limit(480s)
  tab = sheet_with_an_indigo_heap()
  expect row(tab, 318, 322, 150).all(seen => seen.r < 100 and seen.b > seen.g + 40)
}

fn heap_pixels(tab: BrowserTab) -> List<TestColor> {
  List.filled_by(101, k => row(tab, 270, 371, 100 + k)).flatten()
}

test "a heap that has been washed three times looks as a fresh drawing of it does" {
  set_time_limit(3600s)
  tab = sheet_with_an_indigo_heap()
  expect totals(tab).contains(" 0 afloat")

  // Every frame is drawn from here on.
  for _ in 0..3 {
    place_drop(tab, [], 3200, 320, 150)
    push(tab, 320, 150)
    wait(1s)
    expect becomes_true(15s, () => totals(tab).contains(" 0 afloat"))
    wait(1s)
    let_go(tab)
  }

  move_away(tab)
  wait(1.7s)
  washed = heap_pixels(tab)
  look_after(tab, 70ms)
  fresh = heap_pixels(tab)
  expect List.filled_by(fresh.size, k => difference(washed[k], fresh[k])).max() is some(0..=5)
}

test "the tray mixes the next drop, and counts its specks from jar to water to paper" {
  set_time_limit(480s)
  tab = fresh_sheet()
  expect totals(tab) == "655,000 in jars + 0 afloat + 0 dried = 655,000 specks"

  // This is a quarter of a middling drop, so it has 1,600 of gold and 300 of indigo.
  tab.click("Rose")
  tab.click("Gold")
  tab.type("Drop size", "2000")
  expect chosen_jars(tab) == ["Gold rings", "Indigo spots"]
  tap(tab, 320, 150)
  wait(70ms)
  expect totals(tab) == "653,100 in jars + 1,900 afloat + 0 dried = 655,000 specks"

  wait(18s)
  expect totals(tab) == "653,100 in jars + 0 afloat + 1,900 dried = 655,000 specks"
  tab.hover("Gold")
  wait(400ms)
  expect tab.is_visible("30–36 µm: 138,400 in the jar, 0 afloat, 1,600 dried")
}

test "a jar's figures keep up with its specks, while the pointer or the focus rests on it" {
  set_time_limit(480s)
  tab = fresh_sheet()
  place_drop(tab, ["Gold"], 1500, 320, 150)
  wait(70ms)
  if each(true, false) { tab.hover("Gold") } else { tab.press_in("Rose", "tab") }
  wait(1s)
  expect tab.has_text(css(".floating-panel"), "138,800 in the jar")
  wait(14s)
  expect tab.texts(css(".floating-panel"))
    == ["30–36 µm: 138,800 in the jar, 0 afloat, 1,200 dried"]
}

test "a tap switches the dripper off, until the painter switches it on again" {
  set_time_limit(480s)
  tab = open_page()
  expect tab.is_checked("Auto drip")
  tap(tab, 550, 80)
  wait(300ms)
  expect not tab.is_checked("Auto drip")

  left = in_jars(tab)
  wait(1s)
  expect in_jars(tab) == left
  tab.click("Auto drip")
  wait(400ms)
  expect in_jars(tab) != left
}

test "switching the dripper off stops a rinse from taking the painter's specks" {
  set_time_limit(480s)
  tab = fresh_sheet()

  // These use over a quarter of three jars, and each of the dripper's mixtures needs one of those.
  for k in 0..12 {
    place_drop(tab, ["Viridian", "Vermilion", "Indigo"], 3200, 80 + k % 4 * 160, 1 + k / 4 * 135)
  }

  wait(45s)
  (painted, left) = (totals(tab), in_jars(tab))
  tab.click("Auto drip")
  wait(1s)
  expect totals(tab) != painted and in_jars(tab) == left

  tab.click("Auto drip")
  wait(5s)
  expect in_jars(tab) == left
}

test "a drop that the sheet has no room for doesn't fall, and the page says why" {
  set_time_limit(480s)
  tab = fresh_sheet()
  place_drop(tab, ["Azure"], 6400, 130, 150)
  tap(tab, 510, 150)
  wait(140ms)
  expect in_jars(tab) == "593,560" and notices(tab).is_empty()

  tap(tab, 320, 150)
  wait(140ms)
  expect in_jars(tab) == "593,560"
  expect notices(tab) == [too_wet]

  place_drop(tab, ["Gold"], 2000, 320, 60)
  wait(4s)
  expect notices(tab).is_empty()
  for (jar, left) in [("Azure", "138,560"), ("Gold", "137,867")] {
    tab.hover(jar)
    wait(600ms)
    expect tab.has_text(css(".floating-panel"), ": {left} in the jar")
  }
}

test "the words stay for three seconds after the last refusal, unless the sheet is changed" {
  set_time_limit(480s)
  tab = sheet_with_a_rich_drop()
  tap(tab, 320, 150)
  wait(2s)
  tap(tab, 320, 150)
  wait(2.8s)
  expect notices(tab) == [too_wet]
  wait(400ms)
  expect tab.count(css("[role=status]:empty")) == 1

  tap(tab, 320, 150)
  wait(140ms)
  expect notices(tab) == [too_wet]
  tab.click("Fresh sheet")
  wait(70ms)
  expect notices(tab).is_empty()
}

test "a refused tap doesn't switch the dripper off" {
  set_time_limit(480s)
  tab = open_page()
  wait(2s)
  left = in_jars(tab)
  place_drop(tab, ["Azure", "Rose", "Gold"], 6400, 550, 80)
  wait(300ms)
  expect notices(tab) == [too_wet] and tab.is_checked("Auto drip") and in_jars(tab) == left
}

test "on a phone, the words are in view and clear of the rest, and a tap goes through them" {
  set_time_limit(480s)
  tab = sheet_with_a_rich_drop()
  tab.resize(320, 600)
  tap(tab, 160, 300)
  wait(140ms)
  words = tab.bounding_box(css(".notices p", text: too_wet))
  expect words.x >= 0.0 and words.x + words.width <= 320.0 and words.y >= 0.0
  expect [".caption", ".tray"].all(part => not words.overlaps(tab.bounding_box(css(part))))

  // A drop of this size has 1,684 specks.
  expect in_jars(tab) == "607,077"
  tab.type("Drop size", "1200")
  tap(tab, 160, (words.y + words.height / 2.0).to_int_clamped(0, 600))
  wait(140ms)
  expect notices(tab) == [too_wet] and in_jars(tab) == "605,393"
}

test "the page says so when the limit keeps a clear drop from lifting a stain, and not otherwise" {
  set_time_limit(480s)
  is_flooded = each(true, false)
  tab = fresh_sheet()
  place_drop(tab, ["Rose"], 2000, 540, 150)
  wait(18s)
  if is_flooded {
    place_drop(tab, ["Azure", "Rose", "Gold"], 6400, 130, 150)
    place_drop(tab, ["Azure"], 6400, 130, 150)
    place_drop(tab, ["Azure"], 1300, 130, 150)
    wait(70ms)
    expect in_jars(tab) == "572,424"
  }

  expect notices(tab).is_empty()
  place_drop(tab, [], 4000, 540, 150)
  wait(1s)
  expect notices(tab).has(too_wet) == is_flooded
}

test "with no pigment chosen, the tray says that the drop is clear" {
  tab = open_tab("/")
  tab.click("Rose")
  expect not tab.is_visible("Clear drop")
  tab.click("Indigo")
  expect tab.is_visible("Clear drop")
}

test "on a phone, each jar is on the screen and wide enough to tap" {
  tab = open_tab("/")
  tab.resize(320, 600)
  boxes = tab.bounding_boxes(css(".jar"))
  expect boxes.size == 6
  expect boxes.all(box => box.width > 44.0 and box.x >= 0.0 and box.x + box.width <= 320.0)
  tab.tap("Azure")
  expect tab.attribute("Azure", "aria-pressed") == "true"
}

test "every control is in view, and at least 8 pixels from any other in its row" {
  set_time_limit(240s)
  tab = open_tab("/")
  tab.type("Drop size", "6400")

  // Some of these are on either side of a width at which the tray is rearranged.
  for width in [320, 340, 360, 390, 448, 449, 500, 624, 625, 1280] {
    tab.resize(width, 568)

    // A label takes in its slider or switch, and a slider takes in its knob.
    boxes = tab.bounding_boxes(css(".tray label, .controls button, .undo-and-save button"))
    expect boxes.size == 7 and not tab.overflows_horizontally(css(".controls"))
    for index, box in boxes {
      expect 0.0 <= box.x <= F64(width) - box.width and 0.0 <= box.y <= 568.0 - box.height
      widened = BoundingBox { ..box, x: box.x - 7.99, width: box.width + 15.98 }
      expect (width, index, boxes.count(other => other.overlaps(widened))) == (width, index, 1)
    }

    // It was 159 pixels high on a phone before Pinch, and a row is 30.
    expect tab.bounding_box(css(".tray")).height <= 189.0
  }
}

test "the page says what it is and what to do" {
  expect open_tab("/").texts(css(".caption > *"))
    == ["What the Drop Leaves", "Tap to place a drop. Hold or drag to blow warm air."]
}

test "a browser without WebGPU is told so" { expect notices(open_tab("/")) == [needs_gpu] }

test "while its GPU is away, the page asks to be kept open, and then shows the same stain" {
  set_time_limit(480s)
  tab = fresh_sheet()
  place_drop(tab, ["Rose"], 2000, 320, 150)
  move_away(tab)
  look_after(tab, 18s)
  before = row(tab, 270, 370, 150)
  expect not before.all(is_paper)

  tab.lose_gpu(missing_for: 10s)
  wait(5s)
  expect notices(tab) == [waiting_for_gpu]
  wait(7.2s)
  expect notices(tab).is_empty()
  expect row(tab, 270, 370, 150) == before
}

test "through outages of any length, a page that has had a GPU only ever says that it's waiting" {
  set_time_limit(480s)
  tab = fresh_sheet()
  always(
    () => not notices(tab).has(needs_gpu),
    () => {
      for seconds in [1, 3, 20, 2] {
        expect notices(tab).is_empty()
        tab.lose_gpu(missing_for: 1s * seconds)
        for half in 0..seconds * 2 {
          wait(450ms)
          expect notices(tab) == [waiting_for_gpu]
          if half == 9 { tab.click("Fresh sheet") }
        }

        expect becomes_true(5s, () => notices(tab).is_empty())
      }
    },
  )
}

test "the words about a pinch stand above those about a wet sheet, and outlast Fresh sheet" {
  set_time_limit(480s)
  tab = sheet_with_a_rich_drop()
  tap(tab, 320, 150)
  tab.click("Pinch")
  tap(tab, 560, 60)
  wait(1s)
  expect in_jars(tab) == "607,077" and notices(tab) == [needs_drop, too_wet]
  boxes = tab.bounding_boxes(css(".notices p"))
  expect boxes[0].y + boxes[0].height <= boxes[1].y

  tab.click("Fresh sheet")
  wait(1.7s)
  expect notices(tab) == [needs_drop]
  wait(600ms)
  expect notices(tab).is_empty()
}

test "a refused drop leaves Redo as it was, and Redo clears the words about a wet sheet" {
  set_time_limit(480s)
  tab = sheet_with_a_rich_drop()
  place_drop(tab, ["Indigo"], 1200, 560, 60)
  tab.click("Undo")
  place_drop(tab, ["Azure", "Rose", "Gold"], 6400, 320, 150)
  expect notices(tab) == [too_wet] and in_jars(tab) == "607,077" and tab.is_enabled("Redo")
  tab.click("Redo")
  expect in_jars(tab) == "606,933" and notices(tab).is_empty()
}

test "a jar says that it's empty, until Undo gives it some back" {
  set_time_limit(480s)
  tab = fresh_sheet()
  for _ in 0..7 { place_drop(tab, ["Indigo"], 6400, 320, 150) }
  expect in_jars(tab) == "630,000" and tab.texts(css(".jar-indigo")) == ["Indigo empty"]
  tab.click("Undo")
  expect in_jars(tab) == "630,424" and tab.texts(css(".jar-indigo")) == ["Indigo spots"]
}

test "while the GPU is away nothing dries and a tap is no step, and then drying goes on" {
  set_time_limit(480s)
  tab = fresh_sheet()
  place_drop(tab, ["Rose"], 2000, 320, 150)
  wait(1s)
  tab.lose_gpu(missing_for: 30s)
  wait(1s)
  tap(tab, 520, 150)
  paused = totals(tab)
  expect in_jars(tab) == "652,334" and paused != rose_totals
  wait(25s)
  expect totals(tab) == paused

  expect becomes_true(30s, () => totals(tab) == rose_totals)
  tab.click("Undo")
  expect totals(tab) == bare_totals
}

test "a drop that overhangs the paper still has its whole dose" {
  set_time_limit(480s)
  tab = fresh_sheet()
  tab.resize(1280, 160)
  place_drop(tab, ["Gold"], 2000, 1278, 80)
  wait(20s)
  expect totals(tab) == "652,867 in jars + 0 afloat + 2,133 dried = 655,000 specks"
}
