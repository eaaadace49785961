// The sheet as time passes. Nothing here draws, so the painting outlives the GPU that shows it.
import random { Rng }
import ./currents
import ./pipette { Recipe }
import ./point { Point }
import ./scene { Dot, Scene, pack }
import ./sheet { Sheet }

pub const steps_per_second = 60

// `settled` has the specks that have dried since the last scene.
pub unique type World { sheet: Sheet, rng: Rng, settled: List<Dot> = [] }

export fn World.new(seed: Int) -> World { World { sheet: Sheet(), rng: random.new(seed) } }

export fn World.drip(edit self, recipe: Recipe, at: Point) {
  recipe.drip(edit @sheet, at, edit @rng)
}

// If the picture `is_fresh`, it has only bare paper, and so it's given the whole stain.
export fn World.next_scene(edit self, is_fresh: Bool) -> Scene {
  if is_fresh { @settled = @sheet.stain.specks.map(pack) }
  var scene = Scene { settled: replace(edit @settled, []) }
  for drop in @sheet.drops { scene.add(drop) }
  scene
}

export fn World.step(edit self) {
  for index in 0..@sheet.drops.size { @dry(index) }
  @sheet.forget_dried_drops()
}

fn World.dry(edit self, index: Size) {
  loss = currents.evaporation(@sheet.drops[index].water)
  moves = currents.moves(@sheet.drops[index], @sheet.stain, edit @rng)
  dried_before = @sheet.stain.specks.size
  @sheet.dry(index, loss, moves)
  @settled.append(@sheet.stain.specks[dried_before..].map(pack))
}
