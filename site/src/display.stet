// Finds the GPU, and draws the world on the canvas with it.
import browser
import gpu
import graphics
import ./cursor { Cursor }
import ./easel
import ./picture { Picture }
import ./pinch { pinch_reach }
import ./scene { Gap }
import ./tray
import ./world { World }

// A GPU that's `away` has been here before, and one that's `missing` never has.
pub type GpuState = starting | ready | away | missing

pub var gpu_state = GpuState.starting
pub live is_ready = @gpu_state == :ready

var picture: Picture? = none

// A browser may take its GPU away, as after a long sleep, and then have none for a while.
task find_gpu {
  loop {
    if await gpu.start() {
      @gpu_state = :ready
      await gpu.lost()
      @gpu_state = :away
      @picture = none
    } else if @gpu_state == :starting {
      @gpu_state = :missing
    }

    await sleep(2s)
  }
}

pub fn draw(canvas: HTMLCanvasElement, edit world: World, now: F64, gap: Gap) {
  graphics.resize_to_display(canvas)
  is_fresh = @picture?.fits(canvas) != true
  if is_fresh { @picture = Picture(canvas.width, canvas.height) }
  if edit @picture is some(picture) {
    picture.draw(canvas, world.next_scene(is_fresh, gap), cursor_at(now))
  }
}

fn cursor_at(now: F64) -> Cursor {
  radius: Int = if tray.is_pinching { pinch_reach } else { tray.recipe.radius }
  Cursor {
    at: easel.hand.at.to_f32(),
    drop_radius: if easel.is_hovering { F32(radius) } else { 0 },
    air_at: easel.hand.air.at.to_f32(),
    air_strength: F32(easel.hand.air.strength),
    // An F32 would grow too coarse for a clock that was never set back.
    time: F32((now / 1000.0).floor_mod(100.0)),
  }
}
