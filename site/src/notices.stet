// The words that the page shows when something can't be done.
import ./display
import ./keeping

// These answer something that has just happened, and then go by themselves.
pub table Notice | stays_for: Duration | words: Str {
  unreadable     | 5s                  | "Your last painting couldn't be read."
  no_drop        | 3s                  | "A pinch needs a wet drop."
  too_wet        | 3s                  | "The sheet is too wet. Let it dry, or blow on it."
}

// The page shows a notice for as long as this runs for it.
pub action say(notice: Notice) {
  restart if running for notice

  await sleep(notice.stays_for)
}

pub fn clear(notice: Notice) { say.stop_for(notice) }

// A screen reader only hears of changes to a region that was already there.
pub view Notices() {
  <div class="notices" role="status">
    if display.gpu_state == :missing { <p class="alert">"This page needs WebGPU."</p> }
    if display.gpu_state == :away {
      <p class="alert">"Waiting for the graphics to come back. Keep this page open."</p>
    }
    <WhileSaid notice={:unreadable}/>
    if keeping.has_failed {
      <p class="alert warning">"This browser can't keep your painting. Save a picture of it."</p>
    }
    <WhileSaid notice={:no_drop}/>
    <WhileSaid notice={:too_wet}/>
  </div>
}

view WhileSaid(notice: Notice) {
  if say.running_for(notice) { <p class="alert warning">{notice.words}</p> }
}
