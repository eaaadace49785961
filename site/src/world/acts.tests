import ../breeze { calm }

test "a flurry of the largest drops keeps to the limit on floating specks" {
  var world = World(1)
  for tap in 0..6 {
    has_fallen = world.place_drop(Recipe { pigments: Pigment.all, radius: 6400 }, origin)
    expect has_fallen == (tap < 2)
  }

  expect world.sheet.drops.map(drop => drop.specks.size) == [38_144, 38_144]
}

test "a refused drop is no step, and a drop that Undo brings back goes on drying" {
  set_time_limit(240s)
  var world = World(1)
  azure = Recipe { pigments: [:azure], radius: 6400 }
  expect world.place_drop(azure, Point { x: -16_000, y: 0 })
  for _ in 0..15 { world.tick(calm) }
  before = copy world.sheet
  expect world.place_drop(azure, origin)
  for _ in 0..15 { world.tick(calm) }
  expect not world.place_drop(azure, Point { x: 16_000, y: 0 })

  expect world.undo() and world.sheet == before and world.sheet.in_jar(:azure) == 169_280
  world.run(60)
  expect world.sheet.drops.is_empty() and world.sheet.stain.specks.size == 30_720
}

test "Undo puts every speck of a lifted stain back, and Redo every speck of the new one" {
  set_time_limit(240s)
  var world = world_with_a_rose_stain()
  first = copy world.sheet
  expect world.place_drop(Recipe { pigments: [:gold], radius: 2000 }, Point { x: 1500, y: 0 })
  world.run(18)
  second = copy world.sheet
  expect second.stain.specks.size == 4799
    and not second.stain.specks.starts_with(first.stain.specks)

  expect world.undo() and world.sheet == first and world.sheet.in_jar(:gold) == 140_000
  expect world.redo() and world.sheet == second
  expect not world.redo() and world.sheet == second
}

test "Undo and Redo stop a rinse, which then dries where it is" {
  set_time_limit(480s)
  var world = crowded_world_with_a_rinse()
  world.begin_blowing()
  world.begin_auto_drip()
  expect world.undo()
  if each(false, true) { expect world.redo() }

  // The drop is still there, and the dripper no longer takes anything from it.
  jars = world.counts().map(count => count.in_jar)
  for _ in 0..soaking.soaking_ticks + 5 {
    world.tick(calm)
    expect not world.dripper.is_soaked_rinse(world.sheet.drops[0])
  }

  expect world.counts().map(count => count.in_jar) == jars
}

// The rules for Undo and Redo, with whole copies of the sheet. Only a step changes `starts`, which
// has the sheet from just before each one. `later` has the sheet at each Undo that can be reversed.
type PlainHistory { starts: List<Sheet> = [], later: List<Sheet> = [] }

fn PlainHistory.done(self) -> Int { @starts.size - @later.size }

fn PlainHistory.step_from(edit self, take sheet: Sheet) {
  @starts.truncate(@done())
  @starts.push(sheet)
  if @starts.size > 20 { _ = @starts.remove(0) }
  @later.clear()
}

test "in a long sitting, Undo and Redo agree with plain copies, and the picture follows" {
  set_time_limit(480s)
  seed = each(1, 2, 3)
  var sitting = Sitting { world: World(seed) }, plain = PlainHistory {}, rng = random.new(seed)
  var deepest = 0, redone = 0, pinches = 0
  for turn in 0..240 {
    edit world = sitting.world
    before = copy world.sheet

    // It has spells of painting, and spells of going back and forth.
    match if turn % 80 < 45 { rng.between(-2, 8) } else { rng.between(6, 19) } {
      -2..=-1 => {
        at = before.drops.last()?.water.center else origin
        if world.pinch(Recipe { pigments: [:indigo], radius: 1200 }, at) == :taken {
          plain.step_from(before)
          pinches += 1
        }
      }
      0..=3 => {
        at = Point { x: rng.between(-3000, 3000), y: rng.between(-3000, 3000) }
        expect world.place_drop(Recipe { pigments: [:vermilion], radius: 1200 }, at)
        plain.step_from(before)
      }
      4 => {
        world.start_over(turn)
        expect world.sheet == Sheet()
        plain.step_from(before)
      }
      5 => {
        world.begin_auto_drip()
        plain.step_from(before)
      }
      6 => {
        world.begin_blowing()
        if before.drops.size > 0 { plain.step_from(before) }
      }
      7 => for _ in 0..200 { world.tick(calm) }
      8..=16 => {
        expect world.undo() == (plain.done() > 0)
        expect world.sheet == (plain.starts.get(plain.done() - 1) else before)
        if plain.done() > 0 { plain.later.push(before) }
      }
      else => {
        expect world.redo() == (plain.later.size > 0)
        if plain.later.size > 0 { redone += 1 }
        expect world.sheet == (plain.later.pop() else before)
      }
    }

    expect world.can_undo_and_redo() == (plain.done() > 0, plain.later.size > 0)
    deepest = max(deepest, plain.done())
    sitting.watch(rng.between(1, 6))
    expect sitting.shows_the_stain()
  }

  expect deepest == 20 and redone > 5 and pinches > 5 and sitting.lifted > 0
}
