import vectors { vec2 }
import ../breeze { calm }
import ../helpers/flooding { drain }
import ../scene { Dot }
import ../water { ray_count }

test "the scenes have each speck that settles, once" {
  var world = World(1)
  expect world.place_drop(Recipe { pigments: [:rose], radius: 1200 }, origin)
  world.run(3)
  early = world.next_scene(false, 17).settled
  world.run(20)
  expect early.size > 0
    and early + world.next_scene(false, 17).settled == world.sheet.stain.specks.map(to_dot)
}

test "a scene has each drop's own edge" {
  var world = World(1)
  expect world.place_drop(Recipe { pigments: [], radius: 1500 }, Point { x: -5000, y: 100 })
  expect world.place_drop(Recipe { pigments: [], radius: 2500 }, Point { x: 5000, y: 200 })
  world.run(1)
  scene = world.next_scene(each(false, true), 17)
  expect scene.pools.map(pool => pool.center.to_f64())
    == [vec2(-5000.0, 100.0), vec2(5000.0, 200.0)]
  for index, pool in scene.pools {
    rims = scene.rims[Int(pool.first_rim)..][..ray_count]
    expect rims.map(rim => rim.reach)
      == world.sheet.drops[index].water.edge.map(reach => F32(reach))
  }
}

test "a painter who never stops washing doesn't keep a smudged picture from being replaced" {
  set_time_limit(240s)
  var sitting = Sitting { world: World(1) }
  expect sitting.world.place_drop(Recipe { pigments: [:rose], radius: 3000 }, origin)
  sitting.expect_dry_within(30)
  for _ in 0..12 {
    expect sitting.world.place_drop(Recipe { pigments: [], radius: 2400 }, origin)
    sitting.watch(10)
    expect sitting.shows_the_stain()
  }

  expect sitting.lifted > 5000
}

test "even a stain of every speck is drawn afresh in order, and a little at a time" {
  set_time_limit(240s)
  var world = World(1), drafts = List<List<Dot>>(), draft = List<Dot>()
  for pigment in Pigment.all { drain(edit world.sheet, pigment, 1000) }
  expect world.place_drop(Recipe { pigments: [:rose], radius: 1200 }, origin)
  world.run(15)
  expect world.next_scene(true, 17).settled.size == 649_960

  expect world.place_drop(Recipe { pigments: [], radius: 2000 }, origin)
  for frame in 0..5 * ticks_per_second {
    world.tick(calm)
    scene = world.next_scene(false, 17)
    expect scene.drafted.size < 15_000
    if frame > soaking.soaking_ticks + 2 * ticks_per_second { expect scene.draft == :absent }
    draft.extend(scene.drafted)
    if scene.draft == :finished { drafts.push(replace(edit draft, [])) }
  }

  last = drafts.last() else panic("a lift begins a draft")
  expect last.size > 649_000 and world.sheet.stain.specks.map(to_dot).starts_with(last)
}
