// Carries out what the painter asks of the world, and brings the page up to date with the result.
import ./display
import ./easel
import ./keeping
import ./notices
import ./requests { Request }
import ./saving
import ./tray
import ./world { World }

pub fn new_seed() -> Int { Random.below(1 << 30) }

pub fn carry_out(edit world: World, request: Request) {
  match request {
    :drop(at) => {
      if not display.is_ready { return }
      if world.place_drop(tray.recipe, at) { tray.stop_auto_drip() } else { notices.say(:too_wet) }
    }
    :pinch(at) => {
      if not display.is_ready { return }
      match world.pinch(tray.recipe, at) {
        :taken => tray.stop_auto_drip()
        :nothing => {}
        :no_drop => notices.say(:no_drop)
        :too_wet => notices.say(:too_wet)
      }
    }
    :fresh_sheet => {
      world.start_over(new_seed())
      notices.clear(:too_wet)
    }
    :auto_drip => world.begin_auto_drip()
    :undo => if world.undo() { stop_everything() }
    :redo => if world.redo() { stop_everything() }
    :save_picture => if display.is_ready { saving.save(world.whole_scene()) }
  }

  follow_up(edit world)
}

// One tick of the world, with the painter's air, and with Auto drip if that's on.
pub fn tick(edit world: World, now: F64) {
  if easel.tick_hand(now) {
    world.begin_blowing()
    follow_up(edit world)
  }

  if tray.is_auto_drip_on { world.tick_auto_drip(easel.paper_shown()) }
  world.tick(easel.hand.air)
  if world.is_too_wet_to_lift() { notices.say(:too_wet) }
}

// Call this after anything that may have been a step, an Undo or a Redo.
fn follow_up(edit world: World) {
  claim before keeping.take_over() { last World.report_act returned true }
  claim after World.report_act returned true { keeping.take_over called }

  if world.report_act() { keeping.take_over() }
  tray.update(world)
}

// Nothing that was under way may disturb a sheet that has come back.
fn stop_everything() {
  tray.stop_auto_drip()
  easel.stop_hand()
  notices.clear(:too_wet)
}
