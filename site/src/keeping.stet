// The one file that the browser keeps. A write replaces all of it or none, whichever tab makes it.
// It belongs to the tab that had the latest act, which is a step, an Undo or a Redo.
import ./requests

const key = "painting"

// The time of the latest act in any tab is noted here, where it outlasts that tab.
const act_key = "latest-act"

// The time of this tab's latest act, until another tab is found to have had a later one.
var acted_at: Moment? = none

var has_unkept_act = false

// This is true from a write that fails until one that works, or until another tab takes over.
pub var has_failed = false

// Reading is behind a port so that a test can make it fail. The page waits for it
// before it opens, so a browser that never answers is given up on.
pub port Drawer {
  look() within 10s -> file(List<u8>) | empty | stuck
}

pub data BrowserDrawer {}

pub BrowserDrawer is Drawer {
  fn look(self) -> Drawer.look {
    match await Storage.get_file(key) {
      :found(file) => if await Files.read_bytes(file) is some(bytes) {
        :file(bytes)
      } else {
        :stuck
      }
      :missing => :empty
      :failed(_) => :stuck
    }
  }
}

pub type Found = file(List<u8>) | nothing | unreadable

// A browser may fail to read a file that's there, and then read it at the next try.
pub fn fetch() -> Found {
  for _ in 0..4 {
    match await Drawer.look() {
      :file(bytes) => return :file(bytes)
      :empty => return :nothing
      :stuck => await sleep(250ms)
      else => break
    }
  }

  :unreadable
}

// Call this after each act. It comes after every earlier one, even if the clock has been set back.
pub fn take_over() {
  now = Clock.now()
  @acted_at = if noted_act() is some(noted) and noted >= now { noted + 1ms } else { now }
  @has_unkept_act = true
  _ = note_act()
}

pub fn is_keeper() -> Bool {
  if @acted_at is some(own) and noted_act() is some(noted) and noted.ms() > own.ms() {
    (@acted_at, @has_failed) = (none, false)
  }

  @acted_at is not none
}

fn noted_act() -> Moment? {
  Moment.checked_from_ms(try (try Storage.get(:device, act_key)).to_int())
}

// Returns false if other tabs can't be told of this one's act.
fn note_act() -> Bool {
  own = @acted_at else return false
  noted_act()?.ms() == own.ms() or Storage.set(:device, act_key, "{own.ms()}")
}

// Another tab may have taken over while this waited its turn. And a full storage may have refused
// the note, which has to be there first, or an older tab would write over this file.
pub action store(bytes: List<u8>) {
  queue if running

  claim before Storage.set_file { last is_keeper returned true and last note_act returned true }

  if not is_keeper() { return }
  file = Files.from_bytes(key, "application/octet-stream", bytes)
  @has_failed = not (note_act() and await Storage.set_file(key, file))
}

// An act has to be kept within half a second, and frames may be slower than that. A burst of acts
// is kept four times a second, which leaves the rest of that time for the write.
task keep_acts {
  loop {
    await until @has_unkept_act

    // The frame that shows an act has enough to do.
    await sleep(20ms)
    await until not store.running
    @has_unkept_act = false
    requests.add(:keep)
    await sleep(230ms)
  }
}

// A hidden tab gets no frames, and may be closed without another word.
task keep_on_leaving {
  loop {
    await Window.wait_for(["visibilitychange"])
    if not Window.is_visible() { requests.add(:keep) }
  }
}
