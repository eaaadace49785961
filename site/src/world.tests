fn World.run(edit self, seconds: Int) {
  for _ in 0..seconds * steps_per_second { @step() }
}

test "the scenes have each speck that settles, once" {
  var world = World(1)
  world.drip(Recipe { pigments: [:rose], radius: 1200 }, Point { x: 0, y: 0 })
  world.run(3)
  early = world.next_scene(false).settled
  world.run(20)
  expect early.size > 0
    and early + world.next_scene(false).settled == world.sheet.stain.specks.map(pack)
}
