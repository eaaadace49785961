import codec
import vectors { vec2 }
import ./breeze { calm }
import ./flooding { drain, flood }
import ./measuring { retreat }
import ./scene { Dot }
import ./speck { Speck }
import ./water { Water, ray_count }

fn World.run(edit self, seconds: Int) {
  for _ in 0..seconds * ticks_per_second { @tick(calm) }
}

test "the scenes have each speck that settles, once" {
  var world = World(1)
  expect world.place_drop(Recipe { pigments: [:rose], radius: 1200 }, Point { x: 0, y: 0 })
  world.run(3)
  early = world.next_scene(false, 17).settled
  world.run(20)
  expect early.size > 0
    and early + world.next_scene(false, 17).settled == world.sheet.stain.specks.map(to_dot)
}

test "a scene has each drop's own edge" {
  var world = World(1)
  expect world.place_drop(Recipe { pigments: [], radius: 1500 }, Point { x: -5000, y: 100 })
  expect world.place_drop(Recipe { pigments: [], radius: 2500 }, Point { x: 5000, y: 200 })
  world.run(1)
  scene = world.next_scene(each(false, true), 17)
  expect scene.pools.map(pool => pool.center.to_f64())
    == [vec2(-5000.0, 100.0), vec2(5000.0, 200.0)]
  for index, pool in scene.pools {
    rims = scene.rims[Int(pool.first_rim)..][..ray_count]
    expect rims.map(rim => rim.reach)
      == world.sheet.drops[index].water.edge.map(reach => F32(reach))
  }
}

test "clear water lifts part of the stain under it, and lays it down somewhere else" {
  var world = World(1)
  expect world.place_drop(Recipe { pigments: [:rose], radius: 1500 }, Point { x: 0, y: 0 })
  world.run(20)
  before = copy world.sheet.stain.specks
  under = before.count(speck => speck.at.x > 900)

  expect world.place_drop(Recipe { pigments: [], radius: 2000 }, Point { x: 2200, y: 0 })
  world.run(30)
  after = world.sheet.stain.specks
  stayed = before.count(speck => speck.at.x > 900 and after.has(speck))
  expect after.size == before.size
  expect under / 20 < stayed < under / 4
  expect before.all(speck => speck.at.x > -100 or after.has(speck))
  expect before.all(speck => speck.at.x < 1700) and after.any(speck => speck.at.x > 1700)
}

test "drops that spread into each other become one, with the specks of both" {
  var world = World(1)
  expect world.place_drop(Recipe { pigments: [:rose], radius: 1500 }, Point { x: -1200, y: 0 })
  expect world.place_drop(Recipe { pigments: [:gold], radius: 1500 }, Point { x: 9000, y: 0 })
  expect world.place_drop(Recipe { pigments: [:azure], radius: 1500 }, Point { x: 1200, y: 0 })
  world.tick(calm)
  expect world.sheet.drops.size == 3

  world.run(1)
  expect world.sheet.drops.map(drop => Set.of(drop.specks.map(speck => speck.pigment)).size)
    == [1, 2]
}

test "warm air dries the drop under it long before its twin" {
  var world = World(1)
  for x in [-5000, 5000] {
    expect world.place_drop(Recipe { pigments: [:gold], radius: 2000 }, Point { x, y: 0 })
  }

  for _ in 0..5 * ticks_per_second { world.tick(Breeze { at: vec2(5000.0, 0.0), strength: 1.0 }) }
  expect world.sheet.drops.map(drop => drop.water.center.x) == [-5000]
  world.run(5)
  expect world.sheet.drops.size == 1
}

test "a drop of the starting size dries in 20 to 25 seconds" {
  set_time_limit(240s)
  seed = each(1, 2, 3)
  var world = World(seed)
  at = Point { x: seed * 3100 - 6000, y: seed * 1700 }
  expect world.place_drop(Recipe { pigments: [:rose, :indigo], radius: 3200 }, at)
  world.run(20)
  expect world.sheet.drops.size == 1
  world.run(5)
  expect world.sheet.drops.is_empty()
}

// So little paper is in view that the dripper has no room for a second drop beside a wet one.
const narrow_view = vec2(4000.0, 4000.0)

fn crowded_world_with_a_rinse() -> World {
  var world = World(1)

  // The heap dries a jar at a time, since a world never has all of it afloat.
  for pigment in Pigment.all {
    heap = List.filled_by(pigment.supply / 3, k => {
      Speck { pigment, size: 9, at: Point { x: k % 1000, y: k / 100 } }
    })

    world.sheet.place(Water.round(Point { x: 0, y: 0 }, 8000, 10), heap)
    world.run(1)
  }

  expect world.sheet.stain.specks.size == Pigment.all.sum(pigment => pigment.supply / 3)

  world.dripper.stand_aside()
  while world.sheet.drops.is_empty() { world.tick_auto_drip(narrow_view) }
  world
}

test "left alone with a crowded sheet, the dripper rinses it and refills the jars" {
  set_time_limit(480s)
  var sitting = Sitting { world: crowded_world_with_a_rinse(), tends_rinse: true }
  heap_size = sitting.world.sheet.stain.specks.size
  sitting.expect_dry_within(9)

  // The heap is more than can be afloat at once, so one rinse takes just about that limit.
  expect 78_000 < heap_size - sitting.world.sheet.stain.specks.size <= 80_000
  expect sitting.world.counts().all(count => count.in_jar > count.pigment.supply * 3 / 4)
}

test "a rinse that the painter has placed a drop in is never drawn back up" {
  set_time_limit(480s)
  var world = crowded_world_with_a_rinse()
  gold = world.sheet.in_jar(:gold)
  expect world.place_drop(Recipe { pigments: [:gold], radius: 2000 }, Point { x: 0, y: 0 })
  for _ in 0..4 * ticks_per_second {
    world.tick_auto_drip(narrow_view)
    world.tick(calm)
  }

  expect world.sheet.in_jar(:gold) == gold - Pigment.gold.dose / 3
}

test "a flurry of the largest drops keeps to the limit on floating specks" {
  var world = World(1)
  for tap in 0..6 {
    has_fallen =
      world.place_drop(Recipe { pigments: Pigment.all, radius: 6400 }, Point { x: 0, y: 0 })
    expect has_fallen == (tap < 2)
  }

  expect world.sheet.drops.map(drop => drop.specks.size) == [38_144, 38_144]
}

test "at the limit, clear water falls, and is too wet to lift only if there's a stain under it" {
  set_time_limit(240s)
  (afloat, x) = each((80_000, 0), (80_000, 12_000), (0, 0))
  var world = World(1), is_too_wet = false
  expect world.place_drop(Recipe { pigments: [:rose], radius: 2000 }, Point { x: 0, y: 0 })
  world.run(20)
  dried = world.sheet.stain.specks.size
  flood(edit world.sheet, :azure, afloat)

  expect world.place_drop(Recipe { pigments: [], radius: 4000 }, Point { x, y: 0 })
  for _ in 0..soaking.soaking_ticks {
    world.tick(calm)
    is_too_wet = is_too_wet or world.is_too_wet_to_lift()
  }

  left = world.sheet.stain.specks.size
  expect is_too_wet == (afloat > 0 and x == 0)
  expect if afloat > 0 { left == dried } else { left < dried / 4 }
  world.tick(calm)
  expect not world.is_too_wet_to_lift()
}

// These are near enough together for drops to meet, and some are at the paper's corner.
type Near = Int where -3 <= it <= 3
type Act = drop(Pigment, Near, Near) | blow(Near, Near) | rest

fn place(x: Near, y: Near) -> Point { Point { x: 29_299 + x * 900, y: 29_299 + y * 900 } }

test "whatever the painter does, it all dries in the end" (acts: [Act; 6]) {
  set_time_limit(480s)
  var world = World(1)
  for act in acts {
    if act is :drop(pigment, x, y) {
      expect world.place_drop(Recipe { pigments: [pigment], radius: 1200 }, place(x, y))
    }

    air = if act is :blow(x, y) {
      Breeze { at: place(x, y).vector(), strength: 1.0, sweep: vec2(400.0, 0.0) }
    } else {
      calm
    }

    for _ in 0..25 { world.tick(air) }
  }

  world.run(30)
  expect world.sheet.drops.is_empty()
  expect world.counts().all(count => count.in_jar + count.dried == count.pigment.supply)
}

// This says how many times each speck has been drawn and not rubbed out. `smudged_at` is when the
// first was rubbed out, in milliseconds.
type PlainPicture { counts: Map<Dot, Int> = Map(), smudged_at: Int? = none }

fn PlainPicture.update(edit self, drawn: [Dot], rubbed_out: [Dot], now: Int) {
  for dot in drawn { @counts.get_or_insert(dot, 0) += 1 }
  for dot in rubbed_out { @counts.get_or_insert(dot, 0) -= 1 }
  if @smudged_at is none and not rubbed_out.is_empty() { @smudged_at = now }
}

// A world, with a picture that follows its scenes as the page's is. With `tends_rinse`, the
// dripper has its turns until the sheet is dry.
unique type Sitting {
  world: World,
  tends_rinse: Bool = false,
  picture: PlainPicture = PlainPicture {},
  draft: PlainPicture = PlainPicture {},
  now: Int = 0,
  joins: Int = 0,
  lifted: Int = 0,
}

// Takes four ticks to a frame, as a slow device does, and measures the joins as they come.
fn Sitting.watch(edit self, frames: Int, air: Breeze = calm) {
  for _ in 0..frames {
    for _ in 0..4 {
      if @tends_rinse and not @world.sheet.drops.is_empty() { @world.tick_auto_drip(narrow_view) }
      @measure_next_join()
      @world.tick(air)
      expect @world.sheet.afloat() <= 80_000
    }

    @draw(false)
  }
}

fn Sitting.measure_next_join(edit self) {
  (earlier, later) = touching_drops(@world.sheet) else return
  (one, other) = (@world.sheet.drops[earlier].water, @world.sheet.drops[later].water)
  both = merging.joined(one, other)
  expect retreat(one, both) < 1.0 and retreat(other, both) < 1.0
  @joins += 1
}

fn Sitting.draw(edit self, is_fresh: Bool) {
  @now += 67
  expect @now - (@picture.smudged_at else @now) <= 3000
  scene = @world.next_scene(is_fresh, 67)
  if is_fresh or scene.starts_bare { (@picture, @draft) = (PlainPicture {}, PlainPicture {}) }
  @picture.update(scene.settled, scene.lifted, @now)
  if scene.draft != :absent { @draft.update(scene.drafted, scene.lifted, @now) }
  if scene.draft == :finished { @picture = replace(edit @draft, PlainPicture {}) }
  @lifted += scene.lifted.size
}

fn Sitting.shows_the_stain(self) -> Bool {
  var extra = copy @picture.counts
  for speck in @world.sheet.stain.specks { extra.get_or_insert(to_dot(speck), 0) -= 1 }
  extra.all((_, count) => count == 0)
}

fn Sitting.expect_dry_within(edit self, seconds: Int) {
  @watch(seconds * ticks_per_second / 4)
  expect @world.sheet.drops.is_empty() and @shows_the_stain()
  expect @world.counts().all(count => count.in_jar + count.dried == count.pigment.supply)
}

test "dozens of the largest drops empty a jar, run into one puddle, and dry" {
  set_time_limit(240s)
  var sitting = Sitting { world: World(1) }
  for k in 0..36 {
    at = Point { x: 6000 + k % 6 * 5000, y: k / 6 * 4000 }
    expect sitting.world.place_drop(Recipe { pigments: [:indigo], radius: 6400 }, at)
    sitting.watch(2)
  }

  sitting.watch(15)
  expect sitting.world.sheet.drops.size == 1 and sitting.joins >= 30
  sitting.expect_dry_within(240)

  // An empty jar adds nothing to a mixture, and takes nothing from the rest of it.
  expect sitting.world.place_drop(
    Recipe { pigments: [:gold, :indigo], radius: 2000 },
    Point { x: 0, y: 0 },
  )
  counts = sitting.world.counts()
  expect counts.has(Count { pigment: :indigo, in_jar: 0, afloat: 0, dried: 25_000 })
  expect counts.has(Count { pigment: :gold, in_jar: 138_400, afloat: 1600, dried: 0 })
}

test "a sheet at the limit lifts no more of its stain than there's room for" {
  set_time_limit(240s)
  var sitting = Sitting { world: World(1) }
  expect sitting.world.place_drop(
    Recipe { pigments: [:vermilion], radius: 3000 },
    Point { x: 0, y: 0 },
  )
  sitting.expect_dry_within(40)

  // These have 79,683 specks in all.
  for k, radius in [6400, 5600, 3400, 1300] {
    expect sitting.world.place_drop(
      Recipe { pigments: Pigment.all, radius },
      Point { x: k * 900, y: 0 },
    )
  }

  (room, dried) = (sitting.world.sheet.room_afloat(), sitting.world.sheet.stain.specks.size)

  // They join in pairs, and each pair blooms afresh before it joins the other.
  sitting.watch(12)
  expect sitting.world.sheet.drops.size == 1 and sitting.world.sheet.afloat() == 80_000
  expect sitting.world.sheet.stain.specks.size == dried - room and sitting.shows_the_stain()
}

test "in a long sitting, no join loses ground, the picture keeps up, and it all dries" {
  set_time_limit(480s)
  seed = each(1, 2, 3)
  var sitting = Sitting { world: World(seed) }, rng = random.new(seed)

  // The last sitting hangs over the paper's corner.
  middle = vec2(10_000.0, -10_000.0) * F64(seed)
  for _ in 0..60 {
    at = middle + (vec2(rng.float(), rng.float()) - 0.5) * 16_000.0
    match rng.below(8) {
      0..=2 => {
        pigments = rng.sample([Pigment.viridian, :vermilion, :indigo], rng.below(3))
        expect sitting.world.place_drop(
          Recipe { pigments, radius: rng.between(1200, 6400) },
          Point.nearest(at),
        )
      }
      3..=4 => {
        sweep = point.direction(rng.float() * 6.0) * 400.0
        sitting.watch(rng.below(60), air: Breeze { at, strength: 1.0, sweep })
      }
      5..=6 => sitting.watch(rng.below(120))
      else => {
        expect sitting.shows_the_stain()

        // The window is resized while some changes are still to be drawn.
        sitting.world.tick(calm)
        sitting.draw(true)
      }
    }
  }

  sitting.expect_dry_within(180)
  expect sitting.joins >= 10 and sitting.lifted > 1000
}

test "a painter who never stops washing doesn't keep a smudged picture from being replaced" {
  set_time_limit(240s)
  var sitting = Sitting { world: World(1) }
  expect sitting.world.place_drop(Recipe { pigments: [:rose], radius: 3000 }, Point { x: 0, y: 0 })
  sitting.expect_dry_within(30)
  for _ in 0..12 {
    expect sitting.world.place_drop(Recipe { pigments: [], radius: 2400 }, Point { x: 0, y: 0 })
    sitting.watch(10)
    expect sitting.shows_the_stain()
  }

  expect sitting.lifted > 5000
}

test "even a stain of every speck is drawn afresh in order, and a little at a time" {
  set_time_limit(240s)
  var world = World(1), drafts = List<List<Dot>>(), draft = List<Dot>()
  for pigment in Pigment.all { drain(edit world.sheet, pigment, 1000) }
  expect world.place_drop(Recipe { pigments: [:rose], radius: 1200 }, Point { x: 0, y: 0 })
  world.run(15)
  expect world.next_scene(true, 17).settled.size == 649_960

  expect world.place_drop(Recipe { pigments: [], radius: 2000 }, Point { x: 0, y: 0 })
  for frame in 0..5 * ticks_per_second {
    world.tick(calm)
    scene = world.next_scene(false, 17)
    expect scene.drafted.size < 15_000
    if frame > soaking.soaking_ticks + 2 * ticks_per_second { expect scene.draft == :absent }
    draft.extend(scene.drafted)
    if scene.draft == :finished { drafts.push(replace(edit draft, [])) }
  }

  last = drafts.last() else panic("a lift begins a draft")
  expect last.size > 649_000 and world.sheet.stain.specks.map(to_dot).starts_with(last)
}

const rose_drop = Recipe { pigments: [:rose], radius: 2000 }

fn world_with_a_rose_stain() -> World {
  var world = World(1)
  expect world.place_drop(rose_drop, Point { x: 0, y: 0 })
  world.run(18)
  expect world.sheet.drops.is_empty() and world.sheet.stain.specks.size == 2666
  world
}

test "Undo puts every speck of a lifted stain back, and Redo every speck of the new one" {
  set_time_limit(240s)
  var world = world_with_a_rose_stain()
  first = copy world.sheet
  expect world.place_drop(Recipe { pigments: [:gold], radius: 2000 }, Point { x: 1500, y: 0 })
  world.run(18)
  second = copy world.sheet
  expect second.stain.specks.size == 4799
    and not second.stain.specks.starts_with(first.stain.specks)

  expect world.undo() and world.sheet == first and world.sheet.in_jar(:gold) == 140_000
  expect world.redo() and world.sheet == second
  expect not world.redo() and world.sheet == second
}

test "a refused drop is no step, and a drop that Undo brings back goes on drying" {
  set_time_limit(240s)
  var world = World(1)
  azure = Recipe { pigments: [:azure], radius: 6400 }
  expect world.place_drop(azure, Point { x: -16_000, y: 0 })
  for _ in 0..15 { world.tick(calm) }
  before = copy world.sheet
  expect world.place_drop(azure, Point { x: 0, y: 0 })
  for _ in 0..15 { world.tick(calm) }
  expect not world.place_drop(azure, Point { x: 16_000, y: 0 })

  expect world.undo() and world.sheet == before and world.sheet.in_jar(:azure) == 169_280
  world.run(60)
  expect world.sheet.drops.is_empty() and world.sheet.stain.specks.size == 30_720
}

test "Undo and Redo stop a rinse, which then dries where it is" {
  set_time_limit(480s)
  var world = crowded_world_with_a_rinse()
  world.begin_blowing()
  world.begin_auto_drip()
  expect world.undo()
  if each(false, true) { expect world.redo() }

  // The drop is still there, and the dripper no longer takes anything from it.
  jars = world.counts().map(count => count.in_jar)
  for _ in 0..soaking.soaking_ticks + 5 {
    world.tick(calm)
    expect not world.dripper.is_soaked_rinse(world.sheet.drops[0])
  }

  expect world.counts().map(count => count.in_jar) == jars
}

// The rules for Undo and Redo, with whole copies of the sheet. Only a step changes `starts`, which
// has the sheet from just before each one. `later` has the sheet at each Undo that can be reversed.
type PlainHistory { starts: List<Sheet> = [], later: List<Sheet> = [] }

fn PlainHistory.done(self) -> Int { @starts.size - @later.size }

fn PlainHistory.step_from(edit self, take sheet: Sheet) {
  @starts.truncate(@done())
  @starts.push(sheet)
  if @starts.size > 20 { _ = @starts.remove(0) }
  @later.clear()
}

test "in a long sitting, Undo and Redo agree with plain copies, and the picture follows" {
  set_time_limit(480s)
  seed = each(1, 2, 3)
  var sitting = Sitting { world: World(seed) }, plain = PlainHistory {}, rng = random.new(seed)
  var deepest = 0, redone = 0, pinches = 0
  for turn in 0..240 {
    edit world = sitting.world
    before = copy world.sheet

    // It has spells of painting, and spells of going back and forth.
    match if turn % 80 < 45 { rng.between(-2, 8) } else { rng.between(6, 19) } {
      -2..=-1 => {
        at = before.drops.last()?.water.center else Point { x: 0, y: 0 }
        if world.pinch(Recipe { pigments: [:indigo], radius: 1200 }, at) == :taken {
          plain.step_from(before)
          pinches += 1
        }
      }
      0..=3 => {
        at = Point { x: rng.between(-3000, 3000), y: rng.between(-3000, 3000) }
        expect world.place_drop(Recipe { pigments: [:vermilion], radius: 1200 }, at)
        plain.step_from(before)
      }
      4 => {
        world.start_over(turn)
        expect world.sheet == Sheet()
        plain.step_from(before)
      }
      5 => {
        world.begin_auto_drip()
        plain.step_from(before)
      }
      6 => {
        world.begin_blowing()
        if before.drops.size > 0 { plain.step_from(before) }
      }
      7 => for _ in 0..200 { world.tick(calm) }
      8..=16 => {
        expect world.undo() == (plain.done() > 0)
        expect world.sheet == (plain.starts.get(plain.done() - 1) else before)
        if plain.done() > 0 { plain.later.push(before) }
      }
      else => {
        expect world.redo() == (plain.later.size > 0)
        if plain.later.size > 0 { redone += 1 }
        expect world.sheet == (plain.later.pop() else before)
      }
    }

    expect world.can_undo_and_redo() == (plain.done() > 0, plain.later.size > 0)
    deepest = max(deepest, plain.done())
    sitting.watch(rng.between(1, 6))
    expect sitting.shows_the_stain()
  }

  expect deepest == 20 and redone > 5 and pinches > 5 and sitting.lifted > 0
}

fn World.kept(edit self) -> List<u8> {
  @file_to_keep(rose_drop, false) else panic("there's something new to keep")
}

test "a kept sheet comes back speck for speck, with no steps, and dries as the first one does" {
  set_time_limit(240s)
  var world = world_with_a_rose_stain(), sitting = Sitting { world: World(2) }
  expect world.place_drop(Recipe { pigments: [:gold], radius: 2000 }, Point { x: 1500, y: 0 })
  world.run(each(0, 1, 9))
  sitting.draw(true)
  expect sitting.world.open(world.kept()) == Opened.painted(recipe: rose_drop)
  expect sitting.world.sheet == world.sheet and sitting.world.can_undo_and_redo() == (false, false)

  sitting.world.rng = world.rng
  sitting.expect_dry_within(18)
  world.run(18)
  expect sitting.world.sheet == world.sheet
  expect sitting.world.file_to_keep(rose_drop, true) is none
}

test "a world that's only watched has nothing to keep" {
  var world = World(1)
  world.begin_blowing()
  for _ in 0..100 {
    world.tick_auto_drip(vec2(32_000.0, 20_000.0))
    world.tick(calm)
  }

  expect not world.place_drop(
    Recipe { pigments: [:azure, :rose, :gold], radius: 6400 },
    Point { x: 0, y: 0 },
  )
  expect not world.undo() and not world.redo() and not world.report_act()
  expect world.file_to_keep(rose_drop, each(false, true)) is none
}

test "a dry sheet is kept again only if it or the mix has changed, or the last file was lost" {
  set_time_limit(240s)
  var world = world_with_a_rose_stain()
  file = world.kept()
  world.run(1)
  expect world.file_to_keep(rose_drop, false) is none
  expect world.file_to_keep(rose_drop, true) == file
  expect world.file_to_keep(Recipe { ..rose_drop, radius: 2100 }, false) is not none
  expect world.kept() == file

  expect world.undo() and World(2).open(world.kept()) == :bare
  expect world.redo() and world.kept() == file
}

test "a drop of clear water isn't a bare sheet" {
  var world = World(1)
  expect world.place_drop(Recipe { pigments: [], radius: 2000 }, Point { x: 0, y: 0 })
  expect World(2).open(world.kept()) is :painted(_)
}

test "none of a file is used if it's damaged, or has a speck too many" {
  set_time_limit(240s)
  var world = world_with_a_rose_stain(), snapshot = world.sheet.snapshot(), other = World(2)
  snapshot.jars[Int(Pigment.rose)] += 1
  file = each(world.kept()[..9000].list(), Painting { sheet: snapshot, recipe: rose_drop }.file())
  expect other.open(file) == :unreadable and other.sheet == Sheet()
}

test "the fullest sheet is kept in four megabytes, and comes back" {
  set_time_limit(240s)
  var world = World(1), other = World(2)
  for pigment in Pigment.all {
    drain(edit world.sheet, pigment, if pigment == :azure { 80_000 } else { 0 })
  }

  flood(edit world.sheet, :azure, 80_000)
  world.begin_blowing()
  file = world.kept()
  expect file.size < 4_000_000
  expect other.open(file) is :painted(_) and other.sheet == world.sheet
}

const origin = Point { x: 0, y: 0 }

// The size is far from a pinch's own, which it mustn't affect.
fn mix(pigments: List<Pigment>) -> Recipe { Recipe { pigments, radius: 6400 } }

fn world_with_a_wet_drop(pigments: List<Pigment>, radius: Int) -> World {
  var world = World(1)
  expect world.place_drop(Recipe { pigments, radius }, origin)
  world.run(2)
  world
}

fn distance(from: Point, to: Point) -> F64 { (to.vector() - from.vector()).length() }

fn World.in_jars(self) -> Int { @counts().sum(count => count.in_jar) }

// Whether a pinch ends this way, and leaves the sheet, the steps and what's to come as they were.
fn World.refuses_pinch(edit self, pigments: List<Pigment>, at: Point, why: Pinched) -> Bool {
  @begin_auto_drip()
  expect @undo() and @kept().size > 0
  (before, rng) = (copy @sheet, @rng.stand_in())
  @pinch(mix(pigments), at) == why
    and @sheet == before
    and @rng.stand_in() == rng
    and @history.can_redo()
    and @file_to_keep(rose_drop, false) is none
}

test "a pinch adds specks within 1 mm and nothing else, and they dry with the drop's own" {
  set_time_limit(240s)
  var world = world_with_a_wet_drop([:rose], 3200)
  before = copy world.sheet
  expect world.pinch(mix([:gold]), origin) == :taken
  expect world.sheet.in_jar(:gold) == 139_232 and world.in_jars() == 647_406
  expect world.sheet.drops.size == 1 and world.sheet.stain == before.stain

  (drop, earlier) = (world.sheet.drops[0], before.drops[0])
  expect drop.water == earlier.water and drop.age == earlier.age
  expect drop.specks.starts_with(earlier.specks) and drop.specks.size == earlier.specks.size + 768
  expect drop.specks[earlier.specks.size..].all(
    speck => speck.pigment == :gold
      and 30 <= speck.size <= 36
      and distance(origin, speck.at) <= 1000.0
  )

  world.run(25)
  expect world.sheet.drops.is_empty() and world.sheet.stain.specks.size == 7594

  // The current is gentle in the middle of a drop, but it carries some out of their circle.
  gold = world.sheet.stain.specks.filter(speck => speck.pigment == :gold)
  expect gold.count(speck => distance(origin, speck.at) > 1000.0) > 50
}

test "a pinch shares out a mix as the smallest drop does, and covers its circle evenly" {
  var world = world_with_a_wet_drop([], 6400)
  at = Point { x: 2000, y: 0 }
  expect world.pinch(mix([:rose, :indigo]), at) == :taken
  expect world.counts().map(count => count.afloat) == [0, 720, 0, 0, 0, 108]
  expect world.in_jars() == 654_172
  for _ in 0..2 { expect world.pinch(mix([:rose, :indigo]), at) == :taken }
  expect world.in_jars() == 652_516

  // Each pinch is scattered afresh. These are the quarters of two rings of the same area.
  specks = world.sheet.drops[0].specks
  expect Set.of(specks).size > 2480
  var parts = Map<(Bool, Bool, Bool), Int>()
  for speck in specks {
    parts.get_or_insert((speck.at.x < at.x, speck.at.y < 0, distance(at, speck.at) < 707.0), 0) += 1
  }

  expect parts.size == 8 and parts.all((_, count) => 250 < count < 370)
  expect specks.any(speck => distance(at, speck.at) > 990.0)
}

test "Undo takes a pinch back exactly, and Redo and a kept file have it" {
  var world = world_with_a_wet_drop([:rose], 3200), other = World(2)
  before = copy world.sheet
  _ = world.kept()
  expect world.pinch(mix([:gold]), origin) == :taken
  pinched = copy world.sheet
  expect other.open(world.kept()) is :painted(_) and other.sheet == pinched
  expect world.undo() and world.sheet == before
  expect world.redo() and world.sheet == pinched
}

test "Undo brings back the wet drop from before a pinch, though it dried before the Redo" {
  set_time_limit(240s)
  var world = world_with_a_wet_drop([:rose], 3200)
  before = copy world.sheet
  expect world.pinch(mix([:gold]), origin) == :taken
  pinched = copy world.sheet
  expect world.undo()
  world.run(30)
  expect world.sheet.drops.is_empty() and world.redo() and world.sheet == pinched
  expect world.undo() and world.sheet.drops.size == 1
  expect world.sheet == before
}

test "a pinch takes what's left in a low jar, and then it's no step" {
  var world = world_with_a_wet_drop([], 6400)
  drain(edit world.sheet, :indigo, 424)
  for left in [280, 136, 0] {
    expect world.pinch(mix([:indigo]), origin) == :taken and world.sheet.in_jar(:indigo) == left
  }

  expect world.refuses_pinch([:indigo], origin, :nothing)
  expect world.pinch(mix([:gold, :indigo]), origin) == :taken
  expect world.sheet.in_jar(:gold) == 140_000 - 576
}

test "a pinch needs a wet drop under the tap itself, and a jar" {
  set_time_limit(240s)
  var world = world_with_a_wet_drop([:rose], 2000)
  beside = Point { x: world.sheet.drops[0].water.edge[0] + 50, y: 0 }
  expect world.refuses_pinch([:gold], beside, :no_drop)
  expect world.refuses_pinch([], beside, :no_drop)
  expect world.refuses_pinch([], origin, :nothing)
  world.run(18)
  expect world.refuses_pinch([:gold], origin, :no_drop)
}

test "specks that would land beyond the edge or in the shallows stay in their jars" {
  var world = World(1)
  world.sheet.place(Water.round(origin, 6000, 600), [])
  expect world.pinch(mix([:gold]), Point { x: 5830, y: 0 }) == :taken
  drop = world.sheet.drops[0]
  expect 300 < drop.specks.size < 450 and world.sheet.in_jar(:gold) == 140_000 - drop.specks.size
  expect drop.specks.all(speck => distance(origin, speck.at) < 5860.0)

  // This water is deep enough for azure, and not for indigo.
  thin = Point { x: 20_000, y: 0 }
  world.sheet.place(Water.round(thin, 6000, 50), [])
  expect world.refuses_pinch([:indigo], thin, :nothing)
  expect world.pinch(mix([:azure, :indigo]), thin) == :taken
  expect world.sheet.drops[1].specks.size == 810 and world.sheet.in_jar(:indigo) == 25_000
}

// How far a tap is from the nearest border.
type Inset = Int where 0 <= it <= 1100

fn pinched_at(at: Point, seed: Int) -> List<Speck> {
  var world = World(seed)
  world.sheet.place(Water.round(at, 3200, 600), [])
  expect world.pinch(mix([:viridian, :indigo]), at) == :taken
  expect world.in_jars() == 655_000 - world.sheet.drops[0].specks.size
  world.sheet.drops[0].specks
}

test "by any border or corner, a pinch is the part of one in the middle that lands on the paper" (
  across: Inset?,
  down: Inset?,
  is_left: Bool,
  is_top: Bool,
  seed: u8,
) {
  set_time_limit(240s)
  at = Point {
    x: across.map(inset => if is_left { inset - 32_000 } else { 31_999 - inset }) else 0,
    y: down.map(inset => if is_top { inset - 32_000 } else { 31_999 - inset }) else 0,
  }

  landed = pinched_at(origin, seed)
    .map(speck => (speck.pigment, speck.size, at.x + speck.at.x, at.y + speck.at.y))
    .filter(((_, _, x, y)) => -32_000 <= x < 32_000 and -32_000 <= y < 32_000)
  specks = pinched_at(at, seed)
  expect specks.size == landed.size
  expect specks.map(speck => (speck.pigment, speck.size, Int(speck.at.x), Int(speck.at.y)))
    == landed
}

test "of two drops under the tap, the deeper takes the pinch" {
  (first, second) = each((20, 400), (400, 20))
  var world = World(1)
  for height in [first, second] { world.sheet.place(Water.round(origin, 4000, height), []) }
  expect world.pinch(mix([:gold]), origin) == :taken
  expect world.sheet.drops.map(drop => drop.specks.size)
    == if first > second { [768, 0] } else { [0, 768] }
}

test "a pinch may make exactly 80,000 afloat, and is refused whole if it would make more" {
  extra = each(0, 1)
  var world = world_with_a_wet_drop([], 4000)
  flood(edit world.sheet, :azure, 80_000 - 768 + extra)
  if extra == 0 {
    expect world.pinch(mix([:gold]), origin) == :taken and world.sheet.afloat() == 80_000
  } else {
    expect world.refuses_pinch([:gold], origin, :too_wet)
    expect world.refuses_pinch([:gold], Point { x: 9000, y: 0 }, :no_drop)
  }
}

test "a pinch stops a rinse, unless it takes nothing" {
  set_time_limit(480s)
  var world = crowded_world_with_a_rinse()
  center = world.sheet.drops[0].water.center
  pigments: List<Pigment> = each([], [:gold])
  expect (world.pinch(mix(pigments), center) == :taken) == (pigments.size > 0)
  world.run(2)
  expect world.dripper.is_soaked_rinse(world.sheet.drops[0]) == pigments.is_empty()
}

test "a painting that was kept before there were pinches opens, and its wet drop takes one" {
  file = codec.from_hex(
    "82641cb17b831942f386019dea06400d03001fbf0200e022020060ea000050c30000a8610000a10708416f47dd65"
      + "ca8e69c4a6c831cb828badf8b2387719480d1b008c864700e91880"
      + "d007".repeat(128)
      + "822c2fddfbea0188cc0a8741775880"
      + "00".repeat(129)
      + "822c2fddfb4040820941f1ad19d00761c04408df099d06"
  ) else panic("it's hex")
  var world = World(1)
  at = Point { x: -120, y: 3400 }
  expect world.open(file) == Opened.painted(recipe: rose_drop)
  expect world.sheet.drops[0].water == Water.round(at, 2000, 300)
  expect world.sheet.drops[0].specks == [Speck { pigment: :rose, size: 20, at }]
  expect world.pinch(mix([:gold]), at) == :taken and world.in_jars() == 655_000 - 1 - 768
}

test "on the fullest sheet, a pinch takes the last specks in the jars, and Undo returns them" {
  set_time_limit(240s)
  var world = World(1)
  for pigment in Pigment.all {
    drain(edit world.sheet, pigment, if pigment == :azure { 79_500 } else { 100 })
  }

  flood(edit world.sheet, :azure, 79_400)
  before = copy world.sheet
  expect world.pinch(mix(Pigment.all), before.drops[0].water.center) == :taken

  // An even share of indigo is only 54.
  expect world.counts().map(count => count.in_jar) == [0, 0, 0, 0, 0, 46]
  expect world.undo() and world.sheet == before
}
