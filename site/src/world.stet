// The sheet as time passes. Nothing here draws, so the painting outlives the GPU that shows it.
import ./currents
import ./dice { Dice }
import ./pipette { Recipe }
import ./point { Point }
import ./sheet { Sheet }
import ./speck { Speck }

pub const steps_per_second = 60

// How the stain has changed since it was last drawn.
pub data News { settled: List<Speck> = [] }

pub type World { pub readonly sheet: Sheet, dice: Dice, news: News = News {} }

pub fn World.new(seed: Int) -> World { World { sheet: Sheet(), dice: Dice(seed) } }

pub fn World.drip(edit self, recipe: Recipe, at: Point) { recipe.drip(edit @sheet, at, edit @dice) }

pub fn World.take_news(edit self) -> News { replace(edit @news, News {}) }

pub fn World.step(edit self) {
  for index in 0..@sheet.drops.size { @dry(index) }
  @sheet.forget_dried_drops()
}

fn World.dry(edit self, index: Size) {
  loss = currents.evaporation(@sheet.drops[index].water)
  moves = currents.moves(@sheet.drops[index], @sheet.stain, edit @dice)
  dried_before = @sheet.stain.specks.size
  @sheet.dry(index, loss, moves)
  @news.settled.extend(@sheet.stain.specks[dried_before..])
}
