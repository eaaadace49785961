// The tray of jars and controls, where the painter mixes the next drop.
import icons { Icon }
import widgets/floating { Placement }
import widgets/tooltips { HoverCard }
import ./pigment { Pigment }
import ./pipette { Radius, Recipe, largest_radius, smallest_radius }
import ./requests
import ./sheet { Count }
import ./world { World }

// Counting every floating speck takes a while, and nobody could read the figures any faster than
// this.
const counting_gap_ms = 250.0

var chosen: List<Pigment> = [:rose, :indigo]
var radius: Radius = 3200
pub live recipe = Recipe { pigments: @chosen, radius: @radius }

var counts: List<Count> =
  Pigment.all.map(pigment => Count { pigment, in_jar: pigment.supply, afloat: 0, dried: 0 })

var counted_at_frame = -counting_gap_ms

pub var is_auto_drip_on = true

pub var is_pinching = false
pub live tap_effect = if @is_pinching { "add a pinch" } else { "place a drop" }

var can_undo = false
var can_redo = false

pub fn update(world: World) {
  @counts = world.counts()
  (@can_undo, @can_redo) = world.can_undo_and_redo()
}

pub fn update_at_frame(world: World, now: F64) {
  if now - @counted_at_frame >= counting_gap_ms {
    update(world)
    @counted_at_frame = now
  }
}

pub fn mix(kept: Recipe) { (@chosen, @radius) = (kept.pigments, kept.radius) }

// The painter's first drop or pinch calls this, so that their work is never rinsed away unasked.
pub fn stop_auto_drip() { @is_auto_drip_on = false }

fn switch_auto_drip(is_on: Bool) {
  @is_auto_drip_on = is_on
  if is_on { requests.add(:auto_drip) }
}

fn toggle(pigment: Pigment) {
  @chosen = Pigment.all.filter(other => @chosen.has(other) != (other == pigment))
}

pub view Tray(can_save: Bool) {
  <section class="tray" aria-label="Paint box">
    <div class="jars" role="group" aria-label="Pigments in the next drop, from fine to coarse">
      for count in @counts key count.pigment {
        <div class="jar-place"><Jar count={count}/></div>
      }
    </div>
    <div class="controls">
      <label class="size">
        <span>
          if @chosen.is_empty() { "Clear drop" } else { "Drop size" }
        </span>
        <input
          type="range"
          aria-label="Drop size"
          min={smallest_radius}
          max={largest_radius}
          step="100"
          value={edit @radius}
        />
      </label>
      <div class="switches">
        <label>
          <input
            type="checkbox"
            role="switch"
            checked={@is_auto_drip_on}
            on.change={switch_auto_drip(checked)}
          />
          "Auto drip"
        </label>
        <label><input type="checkbox" role="switch" checked={edit @is_pinching}/>"Pinch"</label>
      </div>
      <button class="ghost small" on.click={requests.add(:fresh_sheet)}>
        <Icon name={icons.rotate_ccw}/>"Fresh sheet"
      </button>
    </div>
    <div class="foot">
      <Totals/>
      <UndoAndSave can_save={can_save}/>
    </div>
  </section>
}

view UndoAndSave(can_save: Bool) {
  <div class="undo-and-save">
    <button class="ghost small" disabled={not @can_undo} on.click={requests.add(:undo)}>
      <Icon name={icons.undo_2}/>"Undo"
    </button>
    <button class="ghost small" disabled={not @can_redo} on.click={requests.add(:redo)}>
      <Icon name={icons.redo_2}/>"Redo"
    </button>
    <button class="ghost small" disabled={not can_save} on.click={requests.add(:save_picture)}>
      <Icon name={icons.download}/>"Save picture"
    </button>
  </div>
}

// A plain tooltip wouldn't keep up with the figures, since it reads its text only as it opens.
view Jar(count: Count) {
  <HoverCard
    popup_label={"Where the {count.pigment.name} is"}
    placement={Placement { side: :top, align: :center }}
    popup_class="figures"
    delay={300ms}
  >
    view label() { <JarButton count={count}/> }
    "{count.pigment.smallest}–{count.pigment.largest} µm: {count.in_jar.with_commas()} in the jar, "
    "{count.afloat.with_commas()} afloat, {count.dried.with_commas()} dried"
  </HoverCard>
}

view JarButton(count: Count) {
  live pigment = count.pigment

  <button
    class="plain jar jar-{@pigment.name}"
    aria-label={@pigment.label}
    aria-pressed={@chosen.has(@pigment)}
    on.click={toggle(@pigment)}
  >
    <span class="glass">
      <span class="powder" style.height="{(count.in_jar * 100).ceil_div(@pigment.supply)}%"></span>
    </span>
    <span>{@pigment.label}</span>
    <small>
      if count.in_jar == 0 { "empty" } else { "{@pigment.habit.name}" }
    </small>
  </button>
}

view Totals() {
  live in_jars = @counts.sum(count => count.in_jar)
  live afloat = @counts.sum(count => count.afloat)
  live dried = @counts.sum(count => count.dried)

  <p class="totals muted">
    "{@in_jars.with_commas()} in jars + {@afloat.with_commas()} afloat + "
    "{@dried.with_commas()} dried = {(@in_jars + @afloat + @dried).with_commas()} specks"
  </p>
}
