// Reads the kept painting as the page opens.
import ./keeping

// Reading is behind a port so that a test can make it fail. The page waits for it
// before it opens, so a browser that never answers is given up on.
pub port Drawer {
  look() within 10s -> file(List<u8>) | empty | stuck
}

pub data BrowserDrawer {}

pub BrowserDrawer is Drawer {
  fn look(self) -> Drawer.look {
    match await Storage.get_file(keeping.key) {
      :found(file) => if await Files.read_bytes(file) is some(bytes) {
        :file(bytes)
      } else {
        :stuck
      }
      :missing => :empty
      :failed(_) => :stuck
    }
  }
}

pub type Found = file(List<u8>) | nothing | unreadable

// A browser may fail to read a file that's there, and then read it at the next try.
pub fn fetch() -> Found {
  for _ in 0..4 {
    match await Drawer.look() {
      :file(bytes) => return :file(bytes)
      :empty => return :nothing
      :stuck => await sleep(250ms)
      else => break
    }
  }

  :unreadable
}
