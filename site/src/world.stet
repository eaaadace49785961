// The sheet, with its history and all else that goes with it, and the rules that every change
// keeps. Nothing here draws, so the painting outlives the GPU that shows it.
import random { Rng }
import ./breeze { Breeze }
import ./currents
import ./drafting { Drafter }
import ./dripper { Dripper }
import ./drop { Drop }
import ./history { History, is_redo, is_step_from, is_undo }
import ./merging
import ./painting { Painting }
import ./picture_model { Drawings, adds_up_to, after_scene, is_on_course, drawn_on }
import ./pigment { Pigment }
import ./pinch { has_been_pinched, is_pinch, may_take_nothing }
import ./pipette { Recipe, fits, has_fallen_whole }
import ./point { Point, Vector }
import ./scene { Gap, Scene, to_dot, too_many_drops }
import ./sheet { Count, Sheet, floating_on, has_same_jars, holds_sheet, is_wet_at }
import ./soaking

part world/time, world/acts, world/pinches, world/files, world/scenes

// `unseen` collects the changes to the stain, for the next scene. `sent` is what the scenes so
// far add up to. `kept_with` is the mix that the sheet was last kept with, unless it has changed.
// `has_acted` says that there's been a step, an Undo or a Redo since the page last asked.
pub unique type World {
  sheet: Sheet,
  rng: Rng,
  history: History = History(),
  kept_with: Recipe? = none,
  has_acted: Bool = false,
  dripper: Dripper = Dripper(),
  was_lift_held_back: Bool = false,
  unseen: Scene = Scene {},
  drafter: Drafter = Drafter(),
  sent: ProofOnly<Drawings> = proof_only(Drawings {}),
}
  // No change to the stain goes unreported, and none is reported twice.
  claim @unseen.starts_bare
    or adds_up_to(drawn_on(@sent.shown, @unseen.settled, @unseen.lifted, 0), @sheet.stain.specks)
  claim @unseen.afloat.is_empty() and @unseen.draft == :absent
  // A GPU's sums round, so rubbing out may leave a trace. With one more gap, this is three seconds.
  claim @sent.shown.smudged_for <= 2500
  claim is_on_course(@drafter, @sent)
  // This limits the work in a frame.
  claim floating_on(@sheet) <= 80_000
  // Nothing else is a step, or disturbs the ones that were taken. So watching never is.
  claim every method except [
    place_drop,
    pinch,
    start_over,
    begin_auto_drip,
    begin_blowing,
    begin_step,
    undo,
    redo,
    retrace,
  ] {
    identical(@history, old @history) and (old @has_acted or not @has_acted)
  }
  // Each of those is reported, unless it did nothing.
  claim every method except [report_act] {
    @has_acted or (not old @has_acted and identical(@history, old @history))
  }
  // No change to the sheet is taken to have been kept.
  claim every method except [file_to_keep, soak, join_and_dry] {
    @kept_with is none or (@kept_with == old @kept_with and identical(@sheet, old @sheet))
  }

export fn World.new(seed: Int) -> World {
  claim never panics
  claim terminates
  claim not result.history.has_steps() and not result.has_acted

  World { sheet: Sheet(), rng: random.new(seed) }
}

export fn World.counts(self) -> List<Count> {
  claim never panics
  claim terminates
  claim result.map(count => count.pigment) == Pigment.all
  claim every count in result {
    count.in_jar + count.afloat + count.dried == count.pigment.supply
  }

  Pigment.all.map(pigment => @sheet.count(pigment))
}
