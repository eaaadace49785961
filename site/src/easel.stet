// The canvas, and what the painter does on it.
import browser
import vectors { vec2 }
import ./camera
import ./hand { Hand }
import ./point { Point, Vector }
import ./requests
import ./tray

const key_stride = 800.0

pub var canvas: HTMLCanvasElement? = none
pub var hand = Hand()

// A finger doesn't hover, so it has no use for the outline of the next drop.
pub var is_hovering = false

// A press belongs to whatever began it, so that a stray finger can't move it or end it.
type Presser = pointer(id: Int) | space_bar
var presser: Presser? = none

// Returns true if a press has just begun to blow.
pub fn tick_hand(now: F64) -> Bool { @hand.tick(now) }

// Ends any press, and places no drop.
pub fn stop_hand() {
  @presser = none
  @hand.stop()
}

// The width and height of the paper that's in view. The canvas fills the window.
pub fn paper_shown() -> Vector {
  (width, height) = Window.size()
  camera.for_window(F32(max(width, 1)) / F32(max(height, 1))).size.to_f64()
}

fn follow(event: PointerEvent) {
  if @presser is some(:pointer(id)) and id != event.id { return }
  window = vec2(max(event.width, 1.0), max(event.height, 1.0))
  @hand.move_to((vec2(event.x, event.y) / window - 0.5) * paper_shown())
  @is_hovering = not event.touch
}

fn press(event: PointerEvent) {
  follow(event)
  if event.button == 0 { push(:pointer(id: event.id), event.time_stamp) }
}

// A press is timed by its own events, since frames may be far apart and handlers may run late.
fn push(by: Presser, time: F64) {
  if @presser is not none { return }
  @presser = by
  @hand.push(time)
}

fn release(by: Presser, time: F64) {
  if @presser != by { return }
  @presser = none
  if @hand.let_go(time) is some(at) {
    requests.add(if tray.is_pinching { :pinch(at: at) } else { :drop(at: at) })
  }
}

fn cancel_press() {
  @presser = none
  @hand.cancel()
}

// The arrow keys move the hand, and the space bar is its button.
fn press_key(event: KeyEvent) {
  match event.key {
    "ArrowLeft" => nudge(-1.0, 0.0)
    "ArrowRight" => nudge(1.0, 0.0)
    "ArrowUp" => nudge(0.0, -1.0)
    "ArrowDown" => nudge(0.0, 1.0)
    " " => {
      show_aim()

      // A key that's still held after its press was ended doesn't begin another.
      if not event.repeat { push(:space_bar, event.time_stamp) }
    }
    else => return
  }

  event.prevent_default()
}

// A Tab that brings the focus here is let go here.
fn lift_key(event: KeyEvent) {
  if event.key == " " { release(:space_bar, event.time_stamp) }
  if event.key == "Tab" { show_aim() }
}

// A drag, or a change in the window's size, may have left the hand out of view.
fn show_aim() { nudge(0.0, 0.0) }

fn nudge(x: F64, y: F64) {
  if @presser is some(:pointer(_)) { return }
  @is_hovering = true
  corner = paper_shown() / 2.0
  @hand.move_to((@hand.at + vec2(x, y) * key_stride).min(corner).max(corner * -1.0))
}

pub view Easel() {
  <canvas
    role="application"
    tabindex="0"
    aria-label="Drops of tinted water, drying on paper into rings, spokes and spots. The arrow keys aim. Tap Space to {tray.tap_effect}, or hold it to blow."
    on.mount={@canvas = element}
    on.pointerdown={press(event)}
    on.pointermove={follow(event)}
    on.pointerup={release(:pointer(id: event.id), event.time_stamp)}
    on.pointercancel={if @presser == Presser.pointer(id: event.id) { cancel_press() }}
    on.keydown={press_key(event)}
    on.keyup={lift_key(event)}
    on.blur={cancel_press()}
    on.pointerleave={@is_hovering = false}
  ></canvas>
}
