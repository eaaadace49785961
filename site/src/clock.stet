// Turns the browser's frames, which come at any rate, into the world's ticks, which come at one.
import ./scene { Gap, longest_gap }
import ./world { ticks_per_second }

// If frames are slower than this can make up for, the world slows down with them. Catching up would
// make the next frame slower still, and a tab that was hidden would have all that time to make up.
const most_ticks_in_a_frame = 4.0

// Being this much of a tick ahead keeps frames that are one tick apart from wavering between no
// ticks and two. The limit leaves room for it, so that a slow frame doesn't use it up.
const head_start = 0.25

// Frames' times are in milliseconds.
pub type FrameClock { last_frame: F64, ticks_due: F64 }

pub fn FrameClock.new(first_frame: F64) -> FrameClock {
  FrameClock { last_frame: first_frame, ticks_due: head_start }
}

// Call this at each frame. It returns the time since the last one.
pub fn FrameClock.advance(edit self, now: F64) -> Gap {
  passed = now - @last_frame
  @last_frame = now
  @ticks_due =
    min(@ticks_due + passed / 1000.0 * F64(ticks_per_second), most_ticks_in_a_frame + head_start)
  passed.ceil().to_int_clamped(0, longest_gap)
}

// Returns false if no more ticks are due.
pub fn FrameClock.take_tick(edit self) -> Bool {
  is_due = @ticks_due >= 1.0
  if is_due { @ticks_due -= 1.0 }
  is_due
}
