// A pinch, which is a step if it takes any speck.
part of world

// A pinch takes `nothing` if the jars give no speck that lands on the paper, in deep enough water.
pub type Pinched = taken | nothing | no_drop | too_wet

// Adds dry pigment to a drop. The world is left as it was unless the result is `taken`.
export fn World.pinch(edit self, mix: Recipe, at: Point) -> Pinched {
  claim never panics
  claim terminates
  spec smallest = Recipe { pigments: mix.pigments, radius: 1200 }
  claim (result == :no_drop) == not is_wet_at(old @sheet, at)
  claim (result == :too_wet) == (is_wet_at(old @sheet, at) and not fits(smallest, old @sheet))
  claim if result == :nothing { may_take_nothing(smallest, at, old @sheet) }
  claim if result == :taken { has_been_pinched(smallest, at, old @sheet, @sheet) }
  claim if result == :taken { is_step_from(old @sheet, old @history, @history) }
  claim if result != :taken { identical(self, old self) }

  index = @sheet.drop_at(at) else return :no_drop
  recipe = pinch.measure(mix)
  if not recipe.has_room_on(@sheet) { return :too_wet }

  var rng = @rng
  scattered = pinch.scatter(recipe, @sheet, at, edit rng)
  specks = scattered.filter(speck => @sheet.drops[index].water.covers(speck))
  if specks.is_empty() { return :nothing }

  prove is_pinch(specks, smallest, at, @sheet, @sheet.drops[index].water)
  @begin_step()
  @dripper.stand_aside()
  @sheet.sprinkle(index, specks)
  @rng = rng
  :taken
}
