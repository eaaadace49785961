// The canvas, and what the painter does on it.
import browser
import vectors { vec2 }
import ./camera
import ./hand { Hand }
import ./point { Point }

pub var canvas: HTMLCanvasElement? = none
pub var hand = Hand()

// A finger doesn't hover, so it has no use for the outline of the next drop.
pub var is_hovering = false

var taps: List<Point> = []

pub fn take_taps() -> List<Point> { replace(edit @taps, []) }

pub fn step_hand() { @hand.step() }

fn follow(event: PointerEvent) {
  window = vec2(max(event.width, 1.0), max(event.height, 1.0))
  shown = camera.paper_shown(window.x / window.y)
  @hand.move_to((vec2(event.x, event.y) / window - 0.5) * shown)
  @is_hovering = not event.touch
}

fn press(event: PointerEvent) {
  follow(event)
  if event.button == 0 { @hand.push() }
}

fn release() {
  if @hand.let_go() is some(at) { @taps.push(at) }
}

pub view Easel() {
  <canvas
    role="img"
    aria-label="Drops of tinted water, drying on paper into rings, spokes and spots."
    on.mount={@canvas = element}
    on.pointerdown={press(event)}
    on.pointermove={follow(event)}
    on.pointerup={release()}
    on.pointercancel={_ = @hand.let_go()}
    on.pointerleave={@is_hovering = false}
  ></canvas>
}
