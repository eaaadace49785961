// The sheet as time passes. Nothing here draws, so the painting outlives the GPU that shows it.
import random { Rng }
import ./breeze { Breeze }
import ./currents
import ./dripper { Dripper }
import ./drop { Drop }
import ./merging
import ./pigment { Pigment }
import ./pipette { Recipe }
import ./point { Point, Vector }
import ./scene { Scene, pack }
import ./sheet { Count, Sheet }
import ./soaking

pub const steps_per_second = 60
const blooming_steps = 22

// `unseen` collects the changes to the stain, for the next scene.
pub unique type World {
  sheet: Sheet,
  rng: Rng,
  dripper: Dripper = Dripper(),
  unseen: Scene = Scene {},
}

export fn World.new(seed: Int) -> World { World { sheet: Sheet(), rng: random.new(seed) } }

export fn World.drip(edit self, recipe: Recipe, at: Point) {
  recipe.drip(edit @sheet, at, edit @rng)
  @dripper.stand_aside()
}

// Gives the dripper its turn. `shown` is the width and height of the paper that's in view.
export fn World.leave_alone(edit self, shown: Vector) {
  @dripper.step(edit @sheet, shown, edit @rng)
}

export fn World.counts(self) -> List<Count> { Pigment.all.map(pigment => @sheet.count(pigment)) }

// If the picture `is_fresh`, it has only bare paper, and so it's given the whole stain.
export fn World.next_scene(edit self, is_fresh: Bool) -> Scene {
  if is_fresh { @unseen = Scene { settled: @sheet.stain.specks.map(pack) } }
  var scene = replace(edit @unseen, Scene {})
  for drop in @sheet.drops { scene.add(drop) }
  scene
}

export fn World.step(edit self, air: Breeze) {
  for index in 0..@sheet.drops.size {
    @unseen.lifted.append(soaking.soak(edit @sheet, index, edit @rng).map(pack))
  }

  dried_before = @sheet.stain.specks.size
  while @touching_drops() is some((earlier, later)) { @sheet.join(earlier, later) }
  for index in 0..@sheet.drops.size { @dry(index, air) }
  @sheet.forget_dried_drops()
  @unseen.settled.append(@sheet.stain.specks[dried_before..].map(pack))
}

fn World.touching_drops(self) -> (Size, Size)? {
  for later, drop in @sheet.drops {
    for earlier in 0..later {
      if are_ready_to_join(@sheet.drops[earlier], drop) { return (earlier, later) }
    }
  }

  none
}

// A drop that falls into another spreads through it first, so that its color blooms.
fn are_ready_to_join(one: Drop, other: Drop) -> Bool {
  smaller_age = if one.water.radius < other.water.radius { one.age } else { other.age }
  smaller_age >= blooming_steps and merging.are_touching(one.water, other.water)
}

fn World.dry(edit self, index: Size, air: Breeze) {
  var loss = currents.evaporation(@sheet.drops[index].water, air)
  if @dripper.is_drawing_up(@sheet.drops[index]) {
    @sheet.draw_up(index, @sheet.drops[index].specks.size / 45 + 1)
    loss *= 9
  }

  moves = currents.moves(@sheet.drops[index], @sheet.stain, air, edit @rng)
  @sheet.dry(index, air, loss, moves)
}
