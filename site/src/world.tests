// What the world's tests share. The tests themselves are in world/, beside the part that they try.
import vectors { vec2 }
import ./breeze { calm }
import ./helpers/measuring { retreat }
import ./scene { Dot }
import ./speck { Speck }
import ./water { Water }

const origin = Point { x: 0, y: 0 }
const rose_drop = Recipe { pigments: [:rose], radius: 2000 }

// So little paper is in view that the dripper has no room for a second drop beside a wet one.
const narrow_view = vec2(4000.0, 4000.0)

// The size is far from a pinch's own, which it mustn't affect.
fn pinch_of(pigments: List<Pigment>) -> Recipe { Recipe { pigments, radius: 6400 } }

fn World.run(edit self, seconds: Int) {
  for _ in 0..seconds * ticks_per_second { @tick(calm) }
}

fn World.in_jars(self) -> Int { @counts().sum(count => count.in_jar) }

fn World.kept(edit self) -> List<u8> {
  @file_to_keep(rose_drop, false) else panic("there's something new to keep")
}

fn world_with_a_rose_stain() -> World {
  var world = World(1)
  expect world.place_drop(rose_drop, origin)
  world.run(18)
  expect world.sheet.drops.is_empty() and world.sheet.stain.specks.size == 2666
  world
}

fn crowded_world_with_a_rinse() -> World {
  var world = World(1)

  // The heap dries a jar at a time, since a world never has all of it afloat.
  for pigment in Pigment.all {
    heap = List.filled_by(pigment.supply / 3, k => {
      Speck { pigment, size: 9, at: Point { x: k % 1000, y: k / 100 } }
    })

    world.sheet.place(Water.round(origin, 8000, 10), heap)
    world.run(1)
  }

  expect world.sheet.stain.specks.size == Pigment.all.sum(pigment => pigment.supply / 3)

  world.dripper.stand_aside()
  while world.sheet.drops.is_empty() { world.tick_auto_drip(narrow_view) }
  world
}

// This says how many times each speck has been drawn and not rubbed out. `smudged_at` is when the
// first was rubbed out, in milliseconds.
type PlainPicture { counts: Map<Dot, Int> = Map(), smudged_at: Int? = none }

fn PlainPicture.update(edit self, drawn: [Dot], rubbed_out: [Dot], now: Int) {
  for dot in drawn { @counts.get_or_insert(dot, 0) += 1 }
  for dot in rubbed_out { @counts.get_or_insert(dot, 0) -= 1 }
  if @smudged_at is none and not rubbed_out.is_empty() { @smudged_at = now }
}

// A world, with a picture that follows its scenes as the page's is. With `tends_rinse`, the
// dripper has its turns until the sheet is dry.
unique type Sitting {
  world: World,
  tends_rinse: Bool = false,
  picture: PlainPicture = PlainPicture {},
  draft: PlainPicture = PlainPicture {},
  now: Int = 0,
  joins: Int = 0,
  lifted: Int = 0,
}

// Takes four ticks to a frame, as a slow device does, and measures the joins as they come.
fn Sitting.watch(edit self, frames: Int, air: Breeze = calm) {
  for _ in 0..frames {
    for _ in 0..4 {
      if @tends_rinse and not @world.sheet.drops.is_empty() { @world.tick_auto_drip(narrow_view) }
      @measure_next_join()
      @world.tick(air)
      expect @world.sheet.afloat() <= 80_000
    }

    @draw(false)
  }
}

fn Sitting.measure_next_join(edit self) {
  (earlier, later) = touching_drops(@world.sheet) else return
  (one, other) = (@world.sheet.drops[earlier].water, @world.sheet.drops[later].water)
  both = merging.joined(one, other)
  expect retreat(one, both) < 1.0 and retreat(other, both) < 1.0
  @joins += 1
}

fn Sitting.draw(edit self, is_fresh: Bool) {
  @now += 67
  expect @now - (@picture.smudged_at else @now) <= 3000
  scene = @world.next_scene(is_fresh, 67)
  if is_fresh or scene.starts_bare { (@picture, @draft) = (PlainPicture {}, PlainPicture {}) }
  @picture.update(scene.settled, scene.lifted, @now)
  if scene.draft != :absent { @draft.update(scene.drafted, scene.lifted, @now) }
  if scene.draft == :finished { @picture = replace(edit @draft, PlainPicture {}) }
  @lifted += scene.lifted.size
}

fn Sitting.shows_the_stain(self) -> Bool {
  var extra = copy @picture.counts
  for speck in @world.sheet.stain.specks { extra.get_or_insert(to_dot(speck), 0) -= 1 }
  extra.all((_, count) => count == 0)
}

fn Sitting.expect_dry_within(edit self, seconds: Int) {
  @watch(seconds * ticks_per_second / 4)
  expect @world.sheet.drops.is_empty() and @shows_the_stain()
  expect @world.counts().all(count => count.in_jar + count.dried == count.pigment.supply)
}
