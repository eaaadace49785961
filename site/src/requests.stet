// What the painter has asked of the world. Only one task can hold that, so requests wait here for
// it, in order.
import ./point { Point }

pub type Request =
  | drop(at: Point)
  | pinch(at: Point)
  | fresh_sheet
  | auto_drip
  | undo
  | redo
  | save_picture

var waiting: List<Request> = []
pub live are_waiting = not @waiting.is_empty()

pub fn add(request: Request) { @waiting.push(request) }

pub fn take_all() -> List<Request> { replace(edit @waiting, []) }
