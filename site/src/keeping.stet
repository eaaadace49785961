// The one file that the browser keeps. A write replaces all of it or none, whichever tab makes it.
import ./requests

const key = "painting"

// This is true from a write that fails until one that works.
pub var has_failed = false

// Reading is behind a port so that a test can make it fail. The page waits for it
// before it opens, so a browser that never answers is given up on.
pub port Drawer {
  look() within 10s -> file(List<u8>) | empty | stuck
}

pub data BrowserDrawer {}

pub BrowserDrawer is Drawer {
  fn look(self) -> Drawer.look {
    match await Storage.get_file(key) {
      :found(file) => if await Files.read_bytes(file) is some(bytes) {
        :file(bytes)
      } else {
        :stuck
      }
      :missing => :empty
      :failed(_) => :stuck
    }
  }
}

pub type Found = file(List<u8>) | nothing | unreadable

// A browser may fail to read a file that's there, and then read it at the next try.
pub fn fetch() -> Found {
  for _ in 0..4 {
    match await Drawer.look() {
      :file(bytes) => return :file(bytes)
      :empty => return :nothing
      :stuck => await sleep(250ms)
      else => break
    }
  }

  :unreadable
}

pub action store(bytes: List<u8>) {
  queue if running

  file = Files.from_bytes(key, "application/octet-stream", bytes)
  @has_failed = not await Storage.set_file(key, file)
}

// A hidden tab gets no frames, and may be closed without another word.
task keep_on_leaving {
  loop {
    await Window.wait_for(["visibilitychange"])
    if not Window.is_visible() { requests.add(:keep) }
  }
}
