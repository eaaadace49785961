// What the pointer means. A quick tap asks for a drop, and holding or dragging blows warm air.
import vectors { vec2 }
import ./breeze { Breeze, calm }
import ./point { Point, Vector }

// A press that lasts more steps than this, or strays farther, is no longer a tap.
const longest_tap = 18
const widest_tap = 500.0

const fastest_sweep = 400.0

// A press that's `about_to_blow` is no longer a tap, but has moved no air yet.
type Press = released | tapping(from: Vector, steps: Int) | about_to_blow | blowing

pub type Hand { pub readonly at: Vector, press: Press, pub readonly air: Breeze }

pub fn Hand.new() -> Hand { Hand { at: vec2(0.0, 0.0), press: :released, air: calm } }

pub fn Hand.move_to(edit self, at: Vector) {
  @at = at
  if @press is :tapping(from, _) and (at - from).length() > widest_tap { @press = :about_to_blow }
}

pub fn Hand.push(edit self) {
  if @press != :released { return }
  @press = :tapping(from: @at, steps: 0)

  // A finger that lands somewhere new hasn't swept across the paper on its way there.
  @air = Breeze { at: @at, strength: 0.0 }
}

// Returns where a drop should fall, if the press was a tap.
pub fn Hand.let_go(edit self) -> Point? {
  if replace(edit @press, :released) is :tapping(from, _) { Point.nearest(from) } else { none }
}

// Ends any press, and stills the air at once.
pub fn Hand.stop(edit self) { (@press, @air) = (:released, calm) }

// The air swells and dies away smoothly, and trails a little behind the hand. Returns true at the
// one step of a press when it begins to blow.
pub fn Hand.step(edit self) -> ignorable Bool {
  if @press is :tapping(from, steps) {
    @press = if steps < longest_tap {
      :tapping(from: from, steps: steps + 1)
    } else {
      :about_to_blow
    }
  }

  begins_to_blow = @press == :about_to_blow
  if begins_to_blow { @press = :blowing }

  is_blowing = @press == :blowing
  lag = if is_blowing { (@at - @air.at) * 0.3 } else { vec2(0.0, 0.0) }
  sweep = lag * (fastest_sweep / max(lag.length(), fastest_sweep))
  strength = (@air.strength + (if is_blowing { 0.08 } else { -0.06 })).clamp(0.0, 1.0)
  @air = Breeze { at: @air.at + lag, strength, sweep }
  begins_to_blow
}
