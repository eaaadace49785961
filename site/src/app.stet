// The page: it ticks the world 60 times a second, and draws it on each frame.
import site
import widgets/shortcuts { Command }
import ./display
import ./easel { Easel }
import ./keeping
import ./loading { BrowserDrawer, Drawer, Found }
import ./notices { Notices }
import ./ownership
import ./requests { Request }
import ./saving
import ./scene { longest_gap }
import ./tray { Tray }
import ./world { Opened, World, ticks_per_second }

// Only `keep` stores a file. All else that's stored is the note of which tab it belongs to, and
// only `follow_up` makes that this one.
claim never uses Storage.set_file except [keeping.keep]
claim never uses Storage.set except [keeping.keep, ownership.take_over]
claim never uses ownership.take_over except [follow_up]

with Drawer = BrowserDrawer {}

// Tens of thousands of specks move at every tick, which Wasm does several times as quickly.
const config = site.Config { wasm: ["site/src/world"] }

// Counting every floating speck takes a while, and nobody could read the figures any faster than
// this.
const counting_gap_ms = 250.0

task play {
  run while easel.canvas is some(canvas)

  var world = World(new_seed()), last_count = -counting_gap_ms

  // Requests wait meanwhile, since the page can't yet say what a tap would fall on, or if it would.
  found = await loading.fetch()
  await until display.gpu_state != :starting
  open(edit world, found)

  // Starting with a fraction of a tick keeps the frames from wavering between no ticks and two.
  var last_frame = await Window.next_frame(), ticks_due = 0.25
  loop {
    frame = await next_frame_or_work()
    for request in requests.take_all() { carry_out(edit world, request) }
    keeping.keep_if_due(edit world)
    now = frame else continue
    keeping.keep_at_frame(edit world, now)

    // Ticks are all the same length. A hidden tab gets no frames, so the gap is limited.
    ticks_due = min(ticks_due + (now - last_frame) / 1000.0 * F64(ticks_per_second), 4.25)
    gap = (now - last_frame).ceil().to_int_clamped(0, longest_gap)
    last_frame = now
    if not display.is_ready { continue }

    while ticks_due >= 1.0 {
      tick(edit world, now)
      ticks_due -= 1.0
    }

    display.draw(canvas, edit world, now, gap)
    if now - last_count >= counting_gap_ms {
      update_tray(world)
      last_count = now
    }
  }
}

fn new_seed() -> Int { Random.below(1 << 30) }

fn open(edit world: World, found: Found) {
  opened: Opened = match found {
    :file(bytes) => world.open(bytes)
    :nothing => :bare
    :unreadable => :unreadable
  }

  match opened {
    :bare => return
    :unreadable => notices.say(:unreadable)
    :painted(recipe) => {
      tray.mix(recipe)
      tray.stop_auto_drip()
    }
  }

  // The painter hadn't seen what was kept, so nothing that they've done so far may replace it.
  _ = requests.take_all()
  easel.stop_hand()
  update_tray(world)
}

// Returns the frame's time, or none if there's work that doesn't wait for a frame. A request
// doesn't, so that a press which Undo ends can't place a drop in between.
fn next_frame_or_work() -> F64? {
  await race(
    () => some(await Window.next_frame()),
    () => {
      await until requests.are_waiting or keeping.is_due
      none
    },
  )
}

fn carry_out(edit world: World, request: Request) {
  match request {
    :drop(at) => {
      if not display.is_ready { return }
      if world.place_drop(tray.recipe, at) { tray.stop_auto_drip() } else { notices.say(:too_wet) }
    }
    :pinch(at) => {
      if not display.is_ready { return }
      match world.pinch(tray.recipe, at) {
        :taken => tray.stop_auto_drip()
        :nothing => {}
        :no_drop => notices.say(:no_drop)
        :too_wet => notices.say(:too_wet)
      }
    }
    :fresh_sheet => {
      world.start_over(new_seed())
      notices.clear(:too_wet)
    }
    :auto_drip => world.begin_auto_drip()
    :undo => if world.undo() { stop_everything() }
    :redo => if world.redo() { stop_everything() }
    :save_picture => if display.is_ready { saving.save(world.whole_scene()) }
  }

  follow_up(edit world)
}

// Call this after anything that may have been a step, an Undo or a Redo.
fn follow_up(edit world: World) {
  claim before keeping.take_over() { last World.report_act returned true }
  claim after World.report_act returned true { keeping.take_over called }

  if world.report_act() { keeping.take_over() }
  update_tray(world)
}

// Nothing that was under way may disturb a sheet that has come back.
fn stop_everything() {
  tray.stop_auto_drip()
  easel.stop_hand()
  notices.clear(:too_wet)
}

fn update_tray(world: World) {
  (can_undo, can_redo) = world.can_undo_and_redo()
  tray.show(world.counts())
  tray.offer(can_undo, can_redo)
}

fn tick(edit world: World, now: F64) {
  if easel.tick_hand(now) {
    world.begin_blowing()
    follow_up(edit world)
  }

  if tray.is_auto_drip_on { world.tick_auto_drip(easel.paper_shown()) }
  world.tick(easel.hand.air)
  if world.is_too_wet_to_lift() { notices.say(:too_wet) }
}

const commands = [
  Command { id: Request.undo, label: "Undo", keys: "mod+z" },
  Command { id: Request.redo, label: "Redo", keys: "mod+shift+z" },
]

view Page() {
  var listener = shortcuts.Listener()

  <main
    class="light"
    on.keydown={if @listener.press(event, commands) is some(request) { requests.add(request) }}
  >
    <Easel/>
    <hgroup class="caption">
      <h1>"What the Drop Leaves"</h1>
      <p>"Tap to {tray.tap_effect}. Hold or drag to blow warm air."</p>
    </hgroup>
    <Tray can_save={display.is_ready}/>
    <Notices/>
  </main>
}
