import vectors { vec2 }
import ./breeze { calm }
import ./speck { Speck }
import ./water { Water, ray_count }

fn World.run(edit self, seconds: Int) {
  for _ in 0..seconds * steps_per_second { @step(calm) }
}

test "the scenes have each speck that settles, once" {
  var world = World(1)
  world.drip(Recipe { pigments: [:rose], radius: 1200 }, Point { x: 0, y: 0 })
  world.run(3)
  early = world.next_scene(false).settled
  world.run(20)
  expect early.size > 0
    and early + world.next_scene(false).settled == world.sheet.stain.specks.map(pack)
}

test "a scene has each drop's own edge" {
  var world = World(1)
  world.drip(Recipe { pigments: [], radius: 1500 }, Point { x: -5000, y: 100 })
  world.drip(Recipe { pigments: [], radius: 2500 }, Point { x: 5000, y: 200 })
  world.run(1)
  scene = world.next_scene(each(false, true))
  expect scene.pools.map(pool => pool.center.to_f64())
    == [vec2(-5000.0, 100.0), vec2(5000.0, 200.0)]
  for index, pool in scene.pools {
    rims = scene.rims[Int(pool.first_rim)..][..ray_count]
    expect rims.map(rim => rim.reach)
      == world.sheet.drops[index].water.edge.map(reach => F32(reach))
  }
}

test "clear water lifts part of the stain under it, and lays it down somewhere else" {
  var world = World(1)
  world.drip(Recipe { pigments: [:rose], radius: 1500 }, Point { x: 0, y: 0 })
  world.run(20)
  before = copy world.sheet.stain.specks
  under = before.count(speck => speck.at.x > 900)

  world.drip(Recipe { pigments: [], radius: 2000 }, Point { x: 2200, y: 0 })
  world.run(30)
  after = world.sheet.stain.specks
  stayed = before.count(speck => speck.at.x > 900 and after.has(speck))
  expect after.size == before.size
  expect under / 20 < stayed < under / 4
  expect before.all(speck => speck.at.x > -100 or after.has(speck))
  expect before.all(speck => speck.at.x < 1700) and after.any(speck => speck.at.x > 1700)
}

test "drops that spread into each other become one, with the specks of both" {
  var world = World(1)
  world.drip(Recipe { pigments: [:rose], radius: 1500 }, Point { x: -1200, y: 0 })
  world.drip(Recipe { pigments: [:gold], radius: 1500 }, Point { x: 9000, y: 0 })
  world.drip(Recipe { pigments: [:azure], radius: 1500 }, Point { x: 1200, y: 0 })
  world.step(calm)
  expect world.sheet.drops.size == 3

  world.run(1)
  expect world.sheet.drops.map(drop => Set.of(drop.specks.map(speck => speck.pigment)).size)
    == [1, 2]
}

test "warm air dries the drop under it long before its twin" {
  var world = World(1)
  for x in [-5000, 5000] {
    world.drip(Recipe { pigments: [:gold], radius: 2000 }, Point { x, y: 0 })
  }

  for _ in 0..5 * steps_per_second { world.step(Breeze { at: vec2(5000.0, 0.0), strength: 1.0 }) }
  expect world.sheet.drops.map(drop => drop.water.center.x) == [-5000]
  world.run(5)
  expect world.sheet.drops.size == 1
}

test "left alone with a crowded sheet, the dripper rinses it and refills the jars" {
  var world = World(1)
  heap = Pigment.all.flat_map(pigment => List.filled_by(pigment.supply / 3, k => {
    Speck { pigment, size: 9, at: Point { x: k % 1000, y: k / 100 } }
  }))

  world.sheet.place(Water.round(Point { x: 0, y: 0 }, 8000, 10), heap)
  world.run(1)
  expect world.sheet.stain.specks.size == heap.size

  world.dripper.stand_aside()
  while world.sheet.drops.is_empty() { world.leave_alone(vec2(4000.0, 4000.0)) }
  world.run(9)
  expect world.sheet.drops.is_empty()

  // The heap is more than can be afloat at once, so one rinse takes just about that limit.
  expect 78_000 < heap.size - world.sheet.stain.specks.size <= 80_000
  expect world.counts().all(count => count.in_jar > count.pigment.supply * 3 / 4)
}

test "a flurry of the largest drops keeps to the limit on floating specks" {
  var world = World(1)
  for _ in 0..6 {
    world.drip(Recipe { pigments: Pigment.all, radius: 6400 }, Point { x: 0, y: 0 })
  }

  expect 79_990 < world.sheet.afloat() <= 80_000
}

// These are near enough together for drops to meet, and some are at the paper's corner.
type Near = Int where -3 <= it <= 3
type Act = drip(Pigment, Near, Near) | blow(Near, Near) | rest

fn place(x: Near, y: Near) -> Point { Point { x: 29_299 + x * 900, y: 29_299 + y * 900 } }

test "whatever the painter does, it all dries in the end" (acts: [Act; 6]) {
  set_time_limit(120s)
  var world = World(1)
  for act in acts {
    if act is :drip(pigment, x, y) {
      world.drip(Recipe { pigments: [pigment], radius: 1200 }, place(x, y))
    }

    air = if act is :blow(x, y) {
      Breeze { at: place(x, y).vector(), strength: 1.0, sweep: vec2(400.0, 0.0) }
    } else {
      calm
    }

    for _ in 0..25 { world.step(air) }
  }

  world.run(30)
  expect world.sheet.drops.is_empty()
  expect world.counts().all(count => count.in_jar + count.dried == count.pigment.supply)
}
