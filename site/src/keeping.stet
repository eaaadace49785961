// When the painting is kept, in the browser's one file. That happens:
// - soon after each act, which is a step, an Undo or a Redo (`time_acts`);
// - as the tab is hidden (`watch_for_leaving`);
// - at a frame, if none has kept it for two seconds (`keep_at_frame`).
// Each time, it's written only if there's something new, and only by the tab that it belongs to.
import ./ownership
import ./tray
import ./world { World }

pub const key = "painting"

// The frame that shows an act has enough to do, so the keep waits this long.
const delay_after_act = 20ms

// With that delay, a burst of acts is kept four times a second.
const rest_between_acts = 230ms

const frame_gap_ms = 2000.0

var has_unkept_act = false
var kept_at_frame = -frame_gap_ms

// The tasks here can't reach the world. So they set this, and the task that holds the world wakes
// and calls `keep_if_due`.
pub var is_due = false

// This is true from a write that fails until one that works, or until another tab takes over.
pub var has_failed = false

// Call this after each act.
pub fn take_over() {
  ownership.take_over()
  @has_unkept_act = true
}

// An act has to be kept within half a second, including the write, and frames may be slower than
// that. So this goes by a timer.
task time_acts {
  loop {
    await until @has_unkept_act
    await sleep(delay_after_act)
    await until not store.running
    (@has_unkept_act, @is_due) = (false, true)
    await sleep(rest_between_acts)
  }
}

// A hidden tab gets no frames, and may be closed without another word.
task watch_for_leaving {
  loop {
    await Window.wait_for(["visibilitychange"])
    if not Window.is_visible() { @is_due = true }
  }
}

pub fn keep_if_due(edit world: World) {
  if replace(edit @is_due, false) { _ = keep(edit world) }
}

// This is for what changes without an act: drying, Auto drip's painting and the mix. A frame that
// has nothing to keep doesn't start the wait again, so on a quiet sheet a new mix is kept at once.
pub fn keep_at_frame(edit world: World, now: F64) {
  if now - @kept_at_frame >= frame_gap_ms and not store.running and keep(edit world) {
    @kept_at_frame = now
  }
}

// Returns false if there's nothing to keep.
fn keep(edit world: World) -> Bool {
  claim before store(file) { last World.file_to_keep returned offered and offered == file }
  claim ownership.take_over never called

  if not ownership.is_keeper() {
    stand_down()
    return false
  }

  store(world.file_to_keep(tray.recipe, @has_failed) else return false)
  true
}

// A write replaces all of the file or none. Another tab may have taken over while this waited its
// turn. And a full storage may have refused the note of this tab's act, which has to be there
// first, or an older tab would write over this file.
pub action store(bytes: List<u8>) {
  queue if running

  claim before Storage.set_file {
    last ownership.is_keeper returned true and last ownership.note_act returned true
  }

  if not ownership.is_keeper() {
    stand_down()
    return
  }

  file = Files.from_bytes(key, "application/octet-stream", bytes)
  @has_failed = not (ownership.note_act() and await Storage.set_file(key, file))
}

// A tab that another has taken over from has nothing to keep, so it no longer says that it can't.
fn stand_down() {
  if ownership.give_way() { @has_failed = false }
}
