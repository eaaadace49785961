// What the pointer means. A quick tap asks for a drop, and holding or dragging blows warm air.
import vectors { vec2 }
import ./breeze { Breeze, calm }
import ./point { Point, Vector }

// A press that lasts longer than this, or strays farther, is no longer a tap. Times are in
// milliseconds, on the clock that events and frames share.
const longest_tap = 300.0
const widest_tap = 500.0

const fastest_sweep = 400.0

// A press that's `down` has moved no air yet.
type Press = released | down | blowing

// Where and when a press began.
data Start { at: Vector, time: F64 }

// `still_since` is there for as long as a press hasn't strayed.
pub type Hand {
  pub readonly at: Vector,
  press: Press,
  still_since: Start? = none,
  pub readonly air: Breeze,
}

pub fn Hand.new() -> Hand { Hand { at: vec2(0.0, 0.0), press: :released, air: calm } }

pub fn Hand.move_to(edit self, at: Vector) {
  @at = at
  if @still_since is some(start) and (at - start.at).length() > widest_tap { @still_since = none }
}

pub fn Hand.push(edit self, now: F64) {
  if @press != :released { return }
  (@press, @still_since) = (:down, Start { at: @at, time: now })

  // A finger that lands somewhere new hasn't swept across the paper on its way there.
  @air = Breeze { at: @at, strength: 0.0 }
}

// Returns where a drop should fall, if the press was a tap. That goes by its length alone, since a
// busy page may hear of its end only after a later frame.
pub fn Hand.let_go(edit self, now: F64) -> Point? {
  claim if old @still_since is some(start) {
    (if now - start.time <= 250.0 { result is not none })
      and (if now - start.time >= 350.0 { result is none })
  } else {
    result is none
  }

  tapped = @tap_at(now)
  @cancel()
  tapped
}

fn Hand.tap_at(self, now: F64) -> Point? {
  start = try @still_since
  if now - start.time <= longest_tap { Point.nearest(start.at) } else { none }
}

// Ends any press, and lets the air die away.
pub fn Hand.cancel(edit self) { (@press, @still_since) = (:released, none) }

// Ends any press, and stills the air at once.
pub fn Hand.stop(edit self) {
  @cancel()
  @air = calm
}

// The air swells and dies away smoothly, and trails a little behind the hand. Returns true at the
// one tick of a press when it begins to blow. `now` is the time of the frame.
pub fn Hand.tick(edit self, now: F64) -> ignorable Bool {
  claim result == (old @press != :blowing and @press == :blowing)
  claim if old @press != :released and @still_since is some(start) {
    (if now - start.time <= 250.0 { not result })
      and (if now - start.time >= 350.0 { @press == :blowing })
  }

  begins_to_blow = @press == :down and @tap_at(now) is none
  if begins_to_blow { @press = :blowing }

  is_blowing = @press == :blowing
  lag = if is_blowing { (@at - @air.at) * 0.3 } else { vec2(0.0, 0.0) }
  sweep = lag * (fastest_sweep / max(lag.length(), fastest_sweep))
  strength = (@air.strength + (if is_blowing { 0.08 } else { -0.06 })).clamp(0.0, 1.0)
  @air = Breeze { at: @air.at + lag, strength, sweep }
  begins_to_blow
}
