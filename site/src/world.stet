// The sheet as time passes. Nothing here draws, so the painting outlives the GPU that shows it.
import random { Rng }
import ./breeze { Breeze }
import ./currents
import ./drafting { Drafter, drafting_time }
import ./dripper { Dripper }
import ./drop { Drop }
import ./history { History, is_redo, is_step_from, is_undo }
import ./merging
import ./painting { Painting }
import ./pigment { Pigment }
import ./pipette { Recipe, fits, has_been_pinched, has_fallen_whole, is_pinch, may_take_nothing }
import ./point { Point, Vector }
import ./scene { Dot, Gap, Scene, pack, too_many_drops }
import ./sheet { Count, Sheet, floating_on, has_same_jars, holds_sheet, is_wet_at }
import ./soaking
import ./speck { Speck }

pub const steps_per_second = 60
const blooming_steps = 22

// `unseen` collects the changes to the stain, for the next scene. `sent` is what the scenes so
// far add up to. `kept_with` is the mix that the sheet was last kept with, unless it has changed.
// `has_acted` says that there's been a step, an Undo or a Redo since the page last asked.
pub unique type World {
  sheet: Sheet,
  rng: Rng,
  history: History = History(),
  kept_with: Recipe? = none,
  has_acted: Bool = false,
  dripper: Dripper = Dripper(),
  was_lift_held_back: Bool = false,
  unseen: Scene = Scene {},
  drafter: Drafter = Drafter(),
  sent: ProofOnly<Layers> = proof_only(Layers {}),
}
  // No change to the stain goes unreported, and none is reported twice.
  claim @unseen.starts_bare
    or adds_up_to(patched(@sent.shown, @unseen.settled, @unseen.lifted, 0), @sheet.stain.specks)
  claim @unseen.afloat.is_empty() and @unseen.draft == :absent
  // A GPU's sums round, so rubbing out may leave a trace. With one more gap, this is three seconds.
  claim @sent.shown.smudged_for <= 2500
  claim is_on_course(@drafter, @sent)
  // This limits the work in a frame.
  claim floating_on(@sheet) <= 80_000
  // Nothing else is a step, or disturbs the ones that were taken. So watching never is.
  claim every method except [
    drip,
    pinch,
    start_over,
    begin_dripping,
    begin_blowing,
    begin_step,
    undo,
    redo,
  ] {
    identical(@history, old @history) and (old @has_acted or not @has_acted)
  }
  // Each of those is reported, unless it did nothing.
  claim every method except [report_act] {
    @has_acted or (not old @has_acted and identical(@history, old @history))
  }
  // No change to the sheet is taken to have been kept.
  claim every method except [file_to_keep, soak, join, dry] {
    @kept_with is none or (@kept_with == old @kept_with and identical(@sheet, old @sheet))
  }

spec fn is_file_of(file: [u8], sheet: Sheet, recipe: Recipe) -> Bool {
  Painting.read(file) is some(kept) and holds_sheet(kept.sheet, sheet) and kept.recipe == recipe
}

// The stain as it's shown, and the hidden draft that's to replace it.
spec data Layers { shown: Patches = Patches {}, draft: Patches = Patches {} }

// The specks that a layer has been told to draw and to rub out, since it was bare paper.
// `smudged_for` counts the milliseconds since the first was rubbed out.
spec data Patches { drawn: List<Dot> = [], rubbed_out: List<Dot> = [], smudged_for: Int = 0 }

// What a picture does with a scene.
spec fn after_scene(before: Layers, scene: Scene, gap: Int) -> Layers {
  layers = if scene.starts_bare { Layers {} } else { before }
  shown = patched(layers.shown, scene.settled, scene.lifted, gap)
  draft = patched(layers.draft, scene.drafted, scene.lifted, gap)
  match scene.draft {
    :absent => Layers { shown, draft: layers.draft }
    :under_way => Layers { shown, draft }
    :finished => Layers { shown: draft }
  }
}

spec fn patched(patches: Patches, drawn: [Dot], rubbed_out: [Dot], gap: Int) -> Patches {
  Patches {
    drawn: patches.drawn + drawn,
    rubbed_out: patches.rubbed_out + rubbed_out,
    smudged_for: if patches.rubbed_out.is_empty() { 0 } else { patches.smudged_for + gap },
  }
}

// A smudged picture has a draft under way, which will match it and be finished in time.
spec fn is_on_course(drafter: Drafter, sent: Layers) -> Bool {
  (shown, draft) = (sent.shown, sent.draft)
  if drafter.time_left == 0 {
    return shown.rubbed_out.is_empty() and draft == Patches {} and not drafter.is_smudged
  }

  drafter.is_smudged == not draft.rubbed_out.is_empty()
    and 0 <= draft.smudged_for <= drafting_time - drafter.time_left
    and 0 <= shown.smudged_for <= 2500 - drafter.time_left
    and every dot: Dot {
      showing(draft, dot) + drafter.to_draw.count_of(dot) == showing(shown, dot)
    }
}

spec fn showing(patches: Patches, dot: Dot) -> Int {
  patches.drawn.count_of(dot) - patches.rubbed_out.count_of(dot)
}

spec fn adds_up_to(patches: Patches, specks: [Speck]) -> Bool {
  every dot: Dot { showing(patches, dot) == specks.map(pack).count_of(dot) }
}

export fn World.new(seed: Int) -> World {
  claim never panics
  claim terminates
  claim not result.history.has_steps() and not result.has_acted

  World { sheet: Sheet(), rng: random.new(seed) }
}

// Returns false if the sheet is too wet for the drop.
export fn World.drip(edit self, recipe: Recipe, at: Point) -> Bool {
  claim never panics
  claim terminates
  claim result == fits(recipe, old @sheet)
  claim if result { has_fallen_whole(recipe, old @sheet, @sheet) }
  claim if result { is_step_from(old @sheet, old @history, @history) }
  claim if not result { identical(self, old self) }

  if not recipe.has_room_on(@sheet) { return false }
  @begin_step()
  @dripper.stand_aside()
  recipe.drip(edit @sheet, at, edit @rng)
}

// A pinch takes `nothing` if the jars give no speck that lands on the paper, in deep enough water.
pub type Pinched = taken | nothing | no_drop | too_wet

// Adds dry pigment to a drop. The world is left as it was unless the result is `taken`.
export fn World.pinch(edit self, mix: Recipe, at: Point) -> Pinched {
  claim never panics
  claim terminates
  spec smallest = Recipe { pigments: mix.pigments, radius: 1200 }
  claim (result == :no_drop) == not is_wet_at(old @sheet, at)
  claim (result == :too_wet) == (is_wet_at(old @sheet, at) and not fits(smallest, old @sheet))
  claim if result == :nothing { may_take_nothing(smallest, at, old @sheet) }
  claim if result == :taken { has_been_pinched(smallest, at, old @sheet, @sheet) }
  claim if result == :taken { is_step_from(old @sheet, old @history, @history) }
  claim if result != :taken { identical(self, old self) }

  index = @sheet.drop_at(at) else return :no_drop
  recipe = mix.for_pinch()
  if not recipe.has_room_on(@sheet) { return :too_wet }

  var rng = @rng
  scattered = recipe.scatter(@sheet, at, edit rng)
  specks = scattered.filter(speck => @sheet.drops[index].water.covers(speck))
  if specks.is_empty() { return :nothing }

  prove is_pinch(specks, smallest, at, @sheet, @sheet.drops[index].water)
  @begin_step()
  @dripper.stand_aside()
  @sheet.sprinkle(index, specks)
  @rng = rng
  :taken
}

// Takes a fresh sheet, with full jars.
export fn World.start_over(edit self, seed: Int) {
  claim never panics
  claim terminates
  claim is_step_from(old @sheet, old @history, @history)

  @begin_step()
  (@sheet, @rng, @dripper) = (Sheet(), random.new(seed), Dripper())
  @unseen = Scene { starts_bare: true }
}

// Call this as the painter switches the dripper on.
export fn World.begin_dripping(edit self) {
  claim never panics
  claim terminates
  claim is_step_from(@sheet, old @history, @history) and identical(@sheet, old @sheet)

  @begin_step()
}

// Call this before a press blows its first air. That does nothing to a dry sheet, so it's no step.
export fn World.begin_blowing(edit self) {
  claim never panics
  claim terminates
  claim identical(@sheet, old @sheet)
  claim if @sheet.drops.is_empty() {
    identical(self, old self)
  } else {
    is_step_from(@sheet, old @history, @history)
  }

  if not @sheet.drops.is_empty() { @begin_step() }
}

fn World.begin_step(edit self) {
  claim is_step_from(@sheet, old @history, @history)
    and identical(@sheet, old @sheet)
    and @kept_with is none

  @history.record(@sheet)
  (@kept_with, @has_acted) = (none, true)
}

// These two return false, and change nothing, if there's nothing to do.
export fn World.undo(edit self) -> Bool {
  claim never panics
  claim terminates
  claim result == old @history.can_undo()
  claim if result { is_undo(old @sheet, @sheet, old @history, @history) }
  claim if not result { identical(self, old self) }

  if not @history.can_undo() { return false }
  @make_way()
  @has_acted = true
  @history.undo(edit @sheet)
  true
}

export fn World.redo(edit self) -> Bool {
  claim never panics
  claim terminates
  claim result == old @history.can_redo()
  claim if result { is_redo(@sheet, old @history, @history) }
  claim if not result { identical(self, old self) }

  if not @history.can_redo() { return false }
  @make_way()
  @has_acted = true
  @history.redo(edit @sheet)
  true
}

// Forgets what was planned for this sheet, since another is about to come back in its place.
fn World.make_way(edit self) {
  claim identical(@sheet, old @sheet) and @unseen.starts_bare and @kept_with is none

  @dripper.stand_aside()
  (@unseen, @kept_with) = (Scene { starts_bare: true }, none)
}

// Whether there's been a step, an Undo or a Redo since this was last called.
export fn World.report_act(edit self) -> Bool {
  claim never panics
  claim terminates
  claim result == old @has_acted and not @has_acted

  replace(edit @has_acted, false)
}

export fn World.can_undo_and_redo(self) -> (Bool, Bool) {
  claim never panics
  claim terminates

  (@history.can_undo(), @history.can_redo())
}

// Returns none if the painter has only watched, or if there's nothing new to keep. If the last file
// `was_lost`, it's made again.
export fn World.file_to_keep(edit self, recipe: Recipe, was_lost: Bool) -> List<u8>? {
  claim never panics
  claim terminates
  claim if result is some(file) { @history.has_steps() and is_file_of(file, @sheet, recipe) }
  claim if @history.has_steps() and (was_lost or old @kept_with != recipe) { result is not none }
  claim identical(@sheet, old @sheet)

  if not @history.has_steps() or (@kept_with == recipe and not was_lost) { return none }
  @kept_with = recipe
  Painting { sheet: @sheet.snapshot(), recipe }.file()
}

pub type Opened = painted(recipe: Recipe) | bare | unreadable

// Brings back a kept painting. The world is left as it was unless the result is `painted`.
export fn World.open(edit self, file: [u8]) -> Opened {
  claim never panics
  claim terminates
  claim if result is :painted(recipe) {
    is_file_of(file, @sheet, recipe)
  } else {
    identical(self, old self)
  }

  // Whatever a world could have kept comes back, speck for speck, unless it's bare.
  claim every sheet: Sheet {
    every recipe: Recipe {
      if is_file_of(file, sheet, recipe) and floating_on(sheet) <= 80_000 {
        if sheet.drops.size + sheet.stain.specks.size == 0 {
          result == :bare
        } else {
          result == Opened.painted(recipe: recipe) and identical(@sheet, sheet)
        }
      }
    }
  }

  kept = Painting.read(file) else return :unreadable
  sheet = Sheet.of(kept.sheet) else return :unreadable
  if sheet.drops.is_empty() and sheet.stain.specks.is_empty() { return :bare }
  @make_way()
  @sheet = sheet
  :painted(recipe: kept.recipe)
}

// Gives the dripper its turn. `shown` is the width and height of the paper that's in view.
export fn World.leave_alone(edit self, shown: Vector) {
  claim never panics
  claim terminates

  @dripper.step(edit @sheet, shown, edit @rng)
  @kept_with = none
}

export fn World.counts(self) -> List<Count> {
  claim never panics
  claim terminates
  claim result.map(count => count.pigment) == Pigment.all
  claim every count in result {
    count.in_jar + count.afloat + count.dried == count.pigment.supply
  }

  Pigment.all.map(pigment => @sheet.count(pigment))
}

// If the picture `is_fresh`, it has only bare paper, and so it's given the whole stain. So is one
// that shows another sheet.
export fn World.next_scene(edit self, is_fresh: Bool, gap: Gap) -> Scene {
  claim never panics except [too_many_drops]
  claim terminates
  claim @sent == after_scene(if is_fresh { Layers {} } else { old @sent }, result, gap)
  claim adds_up_to(@sent.shown, @sheet.stain.specks)
  claim result.afloat == @sheet.drops.flat_map(drop => drop.specks.map(pack))
  claim identical(@sheet, old @sheet)

  if is_fresh or @unseen.starts_bare {
    @sent = proof_only(Layers {})
    @drafter = Drafter()
    @unseen = Scene { starts_bare: true, settled: @sheet.stain.specks.map(pack) }
  }

  var scene = replace(edit @unseen, Scene {})
  for drop in @sheet.drops { scene.add(drop) }
  @drafter.advance(edit scene, @sheet.stain.specks, gap)
  @sent = proof_only(after_scene(@sent, scene, gap))
  scene
}

// All that's on the sheet, for a picture of its own.
export fn World.whole_scene(self) -> Scene {
  claim never panics except [too_many_drops]
  claim terminates
  claim result.settled == @sheet.stain.specks.map(pack) and result.lifted.is_empty()
  claim result.afloat == @sheet.drops.flat_map(drop => drop.specks.map(pack))

  var scene = Scene { settled: @sheet.stain.specks.map(pack) }
  for drop in @sheet.drops { scene.add(drop) }
  scene
}

export fn World.step(edit self, air: Breeze) {
  claim never panics except [drop.too_old, merging.too_much_water]
  claim terminates

  // Time and air take no pigment off the paper. Only the dripper's turn can do that.
  claim has_same_jars(old @sheet, @sheet)

  @was_lift_held_back = false
  if @sheet.drops.is_empty() { return }
  @kept_with = none
  for index in 0..@sheet.drops.size { @soak(index) }
  while @touching_drops() is some((earlier, later)) { @join(earlier, later) }
  for index in 0..@sheet.drops.size { @dry(index, air) }
  @sheet.forget_dried_drops()
}

// Whether, in the last step, the limit on floating specks kept a drop from lifting one.
export fn World.is_too_wet_to_lift(self) -> Bool {
  claim never panics
  claim terminates

  @was_lift_held_back
}

fn World.soak(edit self, index: Size) {
  require index < @sheet.drops.size

  soaked = soaking.soak(edit @sheet, index, edit @rng)
  @unseen.lifted.append(soaked.lifted.map(pack))
  if soaked.is_held_back { @was_lift_held_back = true }
}

fn World.join(edit self, earlier: Size, later: Size) {
  require earlier < later < @sheet.drops.size

  dried_before = @sheet.stain.specks.size
  @sheet.join(earlier, later)
  @unseen.settled.append(@sheet.stain.specks[dried_before..].map(pack))
}

fn World.touching_drops(self) -> (Size, Size)? {
  for later, drop in @sheet.drops {
    for earlier in 0..later {
      if are_ready_to_join(@sheet.drops[earlier], drop) { return (earlier, later) }
    }
  }

  none
}

// A drop that falls into another spreads through it first, so that its color blooms.
fn are_ready_to_join(one: Drop, other: Drop) -> Bool {
  smaller_age = if one.water.radius < other.water.radius { one.age } else { other.age }
  smaller_age >= blooming_steps and merging.are_touching(one.water, other.water)
}

fn World.dry(edit self, index: Size, air: Breeze) {
  require index < @sheet.drops.size

  var loss = currents.evaporation(@sheet.drops[index].water, air)
  if @dripper.is_soaked_rinse(@sheet.drops[index]) { loss *= 9 }
  moves = currents.moves(@sheet.drops[index], @sheet.stain, air, edit @rng)
  dried_before = @sheet.stain.specks.size
  @sheet.dry(index, air, loss, moves)
  @unseen.settled.append(@sheet.stain.specks[dried_before..].map(pack))
}
