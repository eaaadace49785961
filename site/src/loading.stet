// Brings back the kept painting as the page opens.
import ./display
import ./easel
import ./keeping
import ./notices
import ./requests
import ./tray
import ./world { Opened, World }

// Reading is behind a port so that a test can make it fail. The page waits for it
// before it opens, so a browser that never answers is given up on.
pub port Drawer {
  look() within 10s -> file(List<u8>) | empty | stuck
}

pub data BrowserDrawer {}

pub BrowserDrawer is Drawer {
  fn look(self) -> Drawer.look {
    match await Storage.get_file(keeping.key) {
      :found(file) => if await Files.read_bytes(file) is some(bytes) {
        :file(bytes)
      } else {
        :stuck
      }
      :missing => :empty
      :failed(_) => :stuck
    }
  }
}

// Requests wait meanwhile, since the page can't yet say what a tap would fall on, or if it would.
pub fn load(edit world: World) {
  found = await fetch()
  await until display.gpu_state != :starting
  open(edit world, found)
}

type Found = file(List<u8>) | nothing | unreadable

// A browser may fail to read a file that's there, and then read it at the next try.
fn fetch() -> Found {
  for _ in 0..4 {
    match await Drawer.look() {
      :file(bytes) => return :file(bytes)
      :empty => return :nothing
      :stuck => await sleep(250ms)
      else => break
    }
  }

  :unreadable
}

fn open(edit world: World, found: Found) {
  opened: Opened = match found {
    :file(bytes) => world.open(bytes)
    :nothing => :bare
    :unreadable => :unreadable
  }

  match opened {
    :bare => return
    :unreadable => notices.say(:unreadable)
    :painted(recipe) => {
      tray.mix(recipe)
      tray.stop_auto_drip()
    }
  }

  // The painter hadn't seen what was kept, so nothing that they've done so far may replace it.
  _ = requests.take_all()
  easel.stop_hand()
  tray.update(world)
}
