import vectors { vec2 }
import ../breeze { calm }
import ../helpers/flooding { flood }

test "a drop of the starting size dries in 20 to 25 seconds" {
  set_time_limit(240s)
  seed = each(1, 2, 3)
  var world = World(seed)
  at = Point { x: seed * 3100 - 6000, y: seed * 1700 }
  expect world.place_drop(Recipe { pigments: [:rose, :indigo], radius: 3200 }, at)
  world.run(20)
  expect world.sheet.drops.size == 1
  world.run(5)
  expect world.sheet.drops.is_empty()
}

test "warm air dries the drop under it long before its twin" {
  var world = World(1)
  for x in [-5000, 5000] {
    expect world.place_drop(Recipe { pigments: [:gold], radius: 2000 }, Point { x, y: 0 })
  }

  for _ in 0..5 * ticks_per_second { world.tick(Breeze { at: vec2(5000.0, 0.0), strength: 1.0 }) }
  expect world.sheet.drops.map(drop => drop.water.center.x) == [-5000]
  world.run(5)
  expect world.sheet.drops.size == 1
}

test "drops that spread into each other become one, with the specks of both" {
  var world = World(1)
  expect world.place_drop(Recipe { pigments: [:rose], radius: 1500 }, Point { x: -1200, y: 0 })
  expect world.place_drop(Recipe { pigments: [:gold], radius: 1500 }, Point { x: 9000, y: 0 })
  expect world.place_drop(Recipe { pigments: [:azure], radius: 1500 }, Point { x: 1200, y: 0 })
  world.tick(calm)
  expect world.sheet.drops.size == 3

  world.run(1)
  expect world.sheet.drops.map(drop => Set.of(drop.specks.map(speck => speck.pigment)).size)
    == [1, 2]
}

test "clear water lifts part of the stain under it, and lays it down somewhere else" {
  var world = World(1)
  expect world.place_drop(Recipe { pigments: [:rose], radius: 1500 }, origin)
  world.run(20)
  before = copy world.sheet.stain.specks
  under = before.count(speck => speck.at.x > 900)

  expect world.place_drop(Recipe { pigments: [], radius: 2000 }, Point { x: 2200, y: 0 })
  world.run(30)
  after = world.sheet.stain.specks
  stayed = before.count(speck => speck.at.x > 900 and after.has(speck))
  expect after.size == before.size
  expect under / 20 < stayed < under / 4
  expect before.all(speck => speck.at.x > -100 or after.has(speck))
  expect before.all(speck => speck.at.x < 1700) and after.any(speck => speck.at.x > 1700)
}

test "at the limit, clear water falls, and is too wet to lift only if there's a stain under it" {
  set_time_limit(240s)
  (afloat, x) = each((80_000, 0), (80_000, 12_000), (0, 0))
  var world = World(1), is_too_wet = false
  expect world.place_drop(Recipe { pigments: [:rose], radius: 2000 }, origin)
  world.run(20)
  dried = world.sheet.stain.specks.size
  flood(edit world.sheet, :azure, afloat)

  expect world.place_drop(Recipe { pigments: [], radius: 4000 }, Point { x, y: 0 })
  for _ in 0..soaking.soaking_ticks {
    world.tick(calm)
    is_too_wet = is_too_wet or world.is_too_wet_to_lift()
  }

  left = world.sheet.stain.specks.size
  expect is_too_wet == (afloat > 0 and x == 0)
  expect if afloat > 0 { left == dried } else { left < dried / 4 }
  world.tick(calm)
  expect not world.is_too_wet_to_lift()
}

test "a sheet at the limit lifts no more of its stain than there's room for" {
  set_time_limit(240s)
  var sitting = Sitting { world: World(1) }
  expect sitting.world.place_drop(Recipe { pigments: [:vermilion], radius: 3000 }, origin)
  sitting.expect_dry_within(40)

  // These have 79,683 specks in all.
  for k, radius in [6400, 5600, 3400, 1300] {
    expect sitting.world.place_drop(
      Recipe { pigments: Pigment.all, radius },
      Point { x: k * 900, y: 0 },
    )
  }

  (room, dried) = (sitting.world.sheet.room_afloat(), sitting.world.sheet.stain.specks.size)

  // They join in pairs, and each pair blooms afresh before it joins the other.
  sitting.watch(12)
  expect sitting.world.sheet.drops.size == 1 and sitting.world.sheet.afloat() == 80_000
  expect sitting.world.sheet.stain.specks.size == dried - room and sitting.shows_the_stain()
}

test "left alone with a crowded sheet, the dripper rinses it and refills the jars" {
  set_time_limit(480s)
  var sitting = Sitting { world: crowded_world_with_a_rinse(), tends_rinse: true }
  heap_size = sitting.world.sheet.stain.specks.size
  sitting.expect_dry_within(9)

  // The heap is more than can be afloat at once, so one rinse takes just about that limit.
  expect 78_000 < heap_size - sitting.world.sheet.stain.specks.size <= 80_000
  expect sitting.world.counts().all(count => count.in_jar > count.pigment.supply * 3 / 4)
}

test "a rinse that the painter has placed a drop in is never drawn back up" {
  set_time_limit(480s)
  var world = crowded_world_with_a_rinse()
  gold = world.sheet.in_jar(:gold)
  expect world.place_drop(Recipe { pigments: [:gold], radius: 2000 }, origin)
  for _ in 0..4 * ticks_per_second {
    world.tick_auto_drip(narrow_view)
    world.tick(calm)
  }

  expect world.sheet.in_jar(:gold) == gold - Pigment.gold.dose / 3
}

// These are near enough together for drops to meet, and some are at the paper's corner.
type Near = Int where -3 <= it <= 3
type Deed = drop(Pigment, Near, Near) | blow(Near, Near) | rest

fn place(x: Near, y: Near) -> Point { Point { x: 29_299 + x * 900, y: 29_299 + y * 900 } }

test "whatever the painter does, it all dries in the end" (deeds: [Deed; 6]) {
  set_time_limit(480s)
  var world = World(1)
  for deed in deeds {
    if deed is :drop(pigment, x, y) {
      expect world.place_drop(Recipe { pigments: [pigment], radius: 1200 }, place(x, y))
    }

    air = if deed is :blow(x, y) {
      Breeze { at: place(x, y).vector(), strength: 1.0, sweep: vec2(400.0, 0.0) }
    } else {
      calm
    }

    for _ in 0..25 { world.tick(air) }
  }

  world.run(30)
  expect world.sheet.drops.is_empty()
  expect world.counts().all(count => count.in_jar + count.dried == count.pigment.supply)
}

test "dozens of the largest drops empty a jar, run into one puddle, and dry" {
  set_time_limit(240s)
  var sitting = Sitting { world: World(1) }
  for k in 0..36 {
    at = Point { x: 6000 + k % 6 * 5000, y: k / 6 * 4000 }
    expect sitting.world.place_drop(Recipe { pigments: [:indigo], radius: 6400 }, at)
    sitting.watch(2)
  }

  sitting.watch(15)
  expect sitting.world.sheet.drops.size == 1 and sitting.joins >= 30
  sitting.expect_dry_within(240)

  // An empty jar adds nothing to a mixture, and takes nothing from the rest of it.
  expect sitting.world.place_drop(Recipe { pigments: [:gold, :indigo], radius: 2000 }, origin)
  counts = sitting.world.counts()
  expect counts.has(Count { pigment: :indigo, in_jar: 0, afloat: 0, dried: 25_000 })
  expect counts.has(Count { pigment: :gold, in_jar: 138_400, afloat: 1600, dried: 0 })
}

test "in a long sitting, no join loses ground, the picture keeps up, and it all dries" {
  set_time_limit(480s)
  seed = each(1, 2, 3)
  var sitting = Sitting { world: World(seed) }, rng = random.new(seed)

  // The last sitting hangs over the paper's corner.
  middle = vec2(10_000.0, -10_000.0) * F64(seed)
  for _ in 0..60 {
    at = middle + (vec2(rng.float(), rng.float()) - 0.5) * 16_000.0
    match rng.below(8) {
      0..=2 => {
        pigments = rng.sample([Pigment.viridian, :vermilion, :indigo], rng.below(3))
        expect sitting.world.place_drop(
          Recipe { pigments, radius: rng.between(1200, 6400) },
          Point.nearest(at),
        )
      }
      3..=4 => {
        sweep = point.direction(rng.float() * 6.0) * 400.0
        sitting.watch(rng.below(60), air: Breeze { at, strength: 1.0, sweep })
      }
      5..=6 => sitting.watch(rng.below(120))
      else => {
        expect sitting.shows_the_stain()

        // The window is resized while some changes are still to be drawn.
        sitting.world.tick(calm)
        sitting.draw(true)
      }
    }
  }

  sitting.expect_dry_within(180)
  expect sitting.joins >= 10 and sitting.lifted > 1000
}
