// The page: its markup, and the loop that runs the world and draws it.
import site
import widgets/shortcuts { Command }
import ./acting
import ./clock { FrameClock }
import ./display
import ./easel { Easel }
import ./keeping
import ./loading { BrowserDrawer, Drawer }
import ./notices { Notices }
import ./ownership
import ./requests { Request }
import ./tray { Tray }
import ./world { World }

// Only `keep` stores a file, and all else that writes to storage is this tab's taking over.
claim never uses Storage.set_file except [keeping.keep]
claim never uses Storage.set except [keeping.keep, ownership.take_over]

// Only `follow_up` takes over, and it can't do so without the act's being kept.
claim never uses keeping.take_over except [acting.follow_up]
claim never uses ownership.take_over except [keeping.take_over]

with Drawer = BrowserDrawer {}

// Tens of thousands of specks move at every tick, which Wasm does several times as quickly.
const config = site.Config { wasm: ["site/src/world"] }

// This task alone holds the world. The rest of the page leaves requests for it.
task play {
  run while easel.canvas is some(canvas)

  var world = World(acting.new_seed())
  await loading.load(edit world)

  var clock = FrameClock(await Window.next_frame())
  loop {
    frame = await next_frame_or_work()
    for request in requests.take_all() { acting.carry_out(edit world, request) }
    keeping.keep_if_due(edit world)
    now = frame else continue
    keeping.keep_at_frame(edit world, now)

    gap = clock.advance(now)
    if not display.is_ready { continue }
    while clock.take_tick() { acting.tick(edit world, now) }
    display.draw(canvas, edit world, now, gap)
    tray.update_at_frame(world, now)
  }
}

// Returns the frame's time, or none if there's work that doesn't wait for a frame. A request
// doesn't, so that a press which Undo ends can't place a drop in between.
fn next_frame_or_work() -> F64? {
  await race(
    () => some(await Window.next_frame()),
    () => {
      await until requests.are_waiting or keeping.is_due
      none
    },
  )
}

const commands = [
  Command { id: Request.undo, label: "Undo", keys: "mod+z" },
  Command { id: Request.redo, label: "Redo", keys: "mod+shift+z" },
]

view Page() {
  var listener = shortcuts.Listener()

  <main
    class="light"
    on.keydown={if @listener.press(event, commands) is some(request) { requests.add(request) }}
  >
    <Easel/>
    <hgroup class="caption">
      <h1>"What the Drop Leaves"</h1>
      <p>"Tap to {tray.tap_effect}. Hold or drag to blow warm air."</p>
    </hgroup>
    <Tray can_save={display.is_ready}/>
    <Notices/>
  </main>
}
