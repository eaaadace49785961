import ../helpers/flooding { drain, flood }
import ../speck { Speck }
import ../water { Water }

fn world_with_a_wet_drop(pigments: List<Pigment>, radius: Int) -> World {
  var world = World(1)
  expect world.place_drop(Recipe { pigments, radius }, origin)
  world.run(2)
  world
}

fn distance(from: Point, to: Point) -> F64 { (to.vector() - from.vector()).length() }

// Whether a pinch ends this way, and leaves the sheet, the steps and what's to come as they were.
fn World.refuses_pinch(edit self, pigments: List<Pigment>, at: Point, why: Pinched) -> Bool {
  @begin_auto_drip()
  expect @undo() and @kept().size > 0
  (before, rng) = (copy @sheet, @rng.stand_in())
  @pinch(pinch_of(pigments), at) == why
    and @sheet == before
    and @rng.stand_in() == rng
    and @history.can_redo()
    and @file_to_keep(rose_drop, false) is none
}

// How far a tap is from the nearest border.
type Inset = Int where 0 <= it <= 1100

fn pinched_at(at: Point, seed: Int) -> List<Speck> {
  var world = World(seed)
  world.sheet.place(Water.round(at, 3200, 600), [])
  expect world.pinch(pinch_of([:viridian, :indigo]), at) == :taken
  expect world.in_jars() == 655_000 - world.sheet.drops[0].specks.size
  world.sheet.drops[0].specks
}

test "a pinch adds specks within 1 mm and nothing else, and they dry with the drop's own" {
  set_time_limit(240s)
  var world = world_with_a_wet_drop([:rose], 3200)
  before = copy world.sheet
  expect world.pinch(pinch_of([:gold]), origin) == :taken
  expect world.sheet.in_jar(:gold) == 139_232 and world.in_jars() == 647_406
  expect world.sheet.drops.size == 1 and world.sheet.stain == before.stain

  (drop, earlier) = (world.sheet.drops[0], before.drops[0])
  expect drop.water == earlier.water and drop.age == earlier.age
  expect drop.specks.starts_with(earlier.specks) and drop.specks.size == earlier.specks.size + 768
  expect drop.specks[earlier.specks.size..].all(
    speck => speck.pigment == :gold
      and 30 <= speck.size <= 36
      and distance(origin, speck.at) <= 1000.0
  )

  world.run(25)
  expect world.sheet.drops.is_empty() and world.sheet.stain.specks.size == 7594

  // The current is gentle in the middle of a drop, but it carries some out of their circle.
  gold = world.sheet.stain.specks.filter(speck => speck.pigment == :gold)
  expect gold.count(speck => distance(origin, speck.at) > 1000.0) > 50
}

test "a pinch shares out a mix as the smallest drop does, and covers its circle evenly" {
  var world = world_with_a_wet_drop([], 6400)
  at = Point { x: 2000, y: 0 }
  expect world.pinch(pinch_of([:rose, :indigo]), at) == :taken
  expect world.counts().map(count => count.afloat) == [0, 720, 0, 0, 0, 108]
  expect world.in_jars() == 654_172
  for _ in 0..2 { expect world.pinch(pinch_of([:rose, :indigo]), at) == :taken }
  expect world.in_jars() == 652_516

  // Each pinch is scattered afresh. These are the quarters of two rings of the same area.
  specks = world.sheet.drops[0].specks
  expect Set.of(specks).size > 2480
  var parts = Map<(Bool, Bool, Bool), Int>()
  for speck in specks {
    parts.get_or_insert((speck.at.x < at.x, speck.at.y < 0, distance(at, speck.at) < 707.0), 0) += 1
  }

  expect parts.size == 8 and parts.all((_, count) => 250 < count < 370)
  expect specks.any(speck => distance(at, speck.at) > 990.0)
}

test "Undo takes a pinch back exactly, and Redo and a kept file have it" {
  var world = world_with_a_wet_drop([:rose], 3200), other = World(2)
  before = copy world.sheet
  _ = world.kept()
  expect world.pinch(pinch_of([:gold]), origin) == :taken
  pinched = copy world.sheet
  expect other.open(world.kept()) is :painted(_) and other.sheet == pinched
  expect world.undo() and world.sheet == before
  expect world.redo() and world.sheet == pinched
}

test "Undo brings back the wet drop from before a pinch, though it dried before the Redo" {
  set_time_limit(240s)
  var world = world_with_a_wet_drop([:rose], 3200)
  before = copy world.sheet
  expect world.pinch(pinch_of([:gold]), origin) == :taken
  pinched = copy world.sheet
  expect world.undo()
  world.run(30)
  expect world.sheet.drops.is_empty() and world.redo() and world.sheet == pinched
  expect world.undo() and world.sheet.drops.size == 1
  expect world.sheet == before
}

test "a pinch takes what's left in a low jar, and then it's no step" {
  var world = world_with_a_wet_drop([], 6400)
  drain(edit world.sheet, :indigo, 424)
  for left in [280, 136, 0] {
    expect world.pinch(pinch_of([:indigo]), origin) == :taken
      and world.sheet.in_jar(:indigo) == left
  }

  expect world.refuses_pinch([:indigo], origin, :nothing)
  expect world.pinch(pinch_of([:gold, :indigo]), origin) == :taken
  expect world.sheet.in_jar(:gold) == 140_000 - 576
}

test "a pinch needs a wet drop under the tap itself, and a jar" {
  set_time_limit(240s)
  var world = world_with_a_wet_drop([:rose], 2000)
  beside = Point { x: world.sheet.drops[0].water.edge[0] + 50, y: 0 }
  expect world.refuses_pinch([:gold], beside, :no_drop)
  expect world.refuses_pinch([], beside, :no_drop)
  expect world.refuses_pinch([], origin, :nothing)
  world.run(18)
  expect world.refuses_pinch([:gold], origin, :no_drop)
}

test "specks that would land beyond the edge or in the shallows stay in their jars" {
  var world = World(1)
  world.sheet.place(Water.round(origin, 6000, 600), [])
  expect world.pinch(pinch_of([:gold]), Point { x: 5830, y: 0 }) == :taken
  drop = world.sheet.drops[0]
  expect 300 < drop.specks.size < 450 and world.sheet.in_jar(:gold) == 140_000 - drop.specks.size
  expect drop.specks.all(speck => distance(origin, speck.at) < 5860.0)

  // This water is deep enough for azure, and not for indigo.
  thin = Point { x: 20_000, y: 0 }
  world.sheet.place(Water.round(thin, 6000, 50), [])
  expect world.refuses_pinch([:indigo], thin, :nothing)
  expect world.pinch(pinch_of([:azure, :indigo]), thin) == :taken
  expect world.sheet.drops[1].specks.size == 810 and world.sheet.in_jar(:indigo) == 25_000
}

test "by any border or corner, a pinch is the part of one in the middle that lands on the paper" (
  across: Inset?,
  down: Inset?,
  is_left: Bool,
  is_top: Bool,
  seed: u8,
) {
  set_time_limit(240s)
  at = Point {
    x: across.map(inset => if is_left { inset - 32_000 } else { 31_999 - inset }) else 0,
    y: down.map(inset => if is_top { inset - 32_000 } else { 31_999 - inset }) else 0,
  }

  landed = pinched_at(origin, seed)
    .map(speck => (speck.pigment, speck.size, at.x + speck.at.x, at.y + speck.at.y))
    .filter(((_, _, x, y)) => -32_000 <= x < 32_000 and -32_000 <= y < 32_000)
  specks = pinched_at(at, seed)
  expect specks.size == landed.size
  expect specks.map(speck => (speck.pigment, speck.size, Int(speck.at.x), Int(speck.at.y)))
    == landed
}

test "of two drops under the tap, the deeper takes the pinch" {
  (first, second) = each((20, 400), (400, 20))
  var world = World(1)
  for height in [first, second] { world.sheet.place(Water.round(origin, 4000, height), []) }
  expect world.pinch(pinch_of([:gold]), origin) == :taken
  expect world.sheet.drops.map(drop => drop.specks.size)
    == if first > second { [768, 0] } else { [0, 768] }
}

test "a pinch may make exactly 80,000 afloat, and is refused whole if it would make more" {
  extra = each(0, 1)
  var world = world_with_a_wet_drop([], 4000)
  flood(edit world.sheet, :azure, 80_000 - 768 + extra)
  if extra == 0 {
    expect world.pinch(pinch_of([:gold]), origin) == :taken and world.sheet.afloat() == 80_000
  } else {
    expect world.refuses_pinch([:gold], origin, :too_wet)
    expect world.refuses_pinch([:gold], Point { x: 9000, y: 0 }, :no_drop)
  }
}

test "a pinch stops a rinse, unless it takes nothing" {
  set_time_limit(480s)
  var world = crowded_world_with_a_rinse()
  center = world.sheet.drops[0].water.center
  pigments: List<Pigment> = each([], [:gold])
  expect (world.pinch(pinch_of(pigments), center) == :taken) == (pigments.size > 0)
  world.run(2)
  expect world.dripper.is_soaked_rinse(world.sheet.drops[0]) == pigments.is_empty()
}

test "on the fullest sheet, a pinch takes the last specks in the jars, and Undo returns them" {
  set_time_limit(240s)
  var world = World(1)
  for pigment in Pigment.all {
    drain(edit world.sheet, pigment, if pigment == :azure { 79_500 } else { 100 })
  }

  flood(edit world.sheet, :azure, 79_400)
  before = copy world.sheet
  expect world.pinch(pinch_of(Pigment.all), before.drops[0].water.center) == :taken

  // An even share of indigo is only 54.
  expect world.counts().map(count => count.in_jar) == [0, 0, 0, 0, 0, 46]
  expect world.undo() and world.sheet == before
}
