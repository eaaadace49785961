import codec
import vectors { vec2 }
import ../breeze { calm }
import ../helpers/flooding { drain, flood }
import ../speck { Speck }
import ../water { Water }

test "a kept sheet comes back speck for speck, with no steps, and dries as the first one does" {
  set_time_limit(240s)
  var world = world_with_a_rose_stain(), sitting = Sitting { world: World(2) }
  expect world.place_drop(Recipe { pigments: [:gold], radius: 2000 }, Point { x: 1500, y: 0 })
  world.run(each(0, 1, 9))
  sitting.draw(true)
  expect sitting.world.open(world.kept()) == Opened.painted(recipe: rose_drop)
  expect sitting.world.sheet == world.sheet and sitting.world.can_undo_and_redo() == (false, false)

  sitting.world.rng = world.rng
  sitting.expect_dry_within(18)
  world.run(18)
  expect sitting.world.sheet == world.sheet
  expect sitting.world.file_to_keep(rose_drop, true) is none
}

test "a world that's only watched has nothing to keep" {
  var world = World(1)
  world.begin_blowing()
  for _ in 0..100 {
    world.tick_auto_drip(vec2(32_000.0, 20_000.0))
    world.tick(calm)
  }

  expect not world.place_drop(Recipe { pigments: [:azure, :rose, :gold], radius: 6400 }, origin)
  expect not world.undo() and not world.redo() and not world.report_act()
  expect world.file_to_keep(rose_drop, each(false, true)) is none
}

test "a dry sheet is kept again only if it or the mix has changed, or the last file was lost" {
  set_time_limit(240s)
  var world = world_with_a_rose_stain()
  file = world.kept()
  world.run(1)
  expect world.file_to_keep(rose_drop, false) is none
  expect world.file_to_keep(rose_drop, true) == file
  expect world.file_to_keep(Recipe { ..rose_drop, radius: 2100 }, false) is not none
  expect world.kept() == file

  expect world.undo() and World(2).open(world.kept()) == :bare
  expect world.redo() and world.kept() == file
}

test "a drop of clear water isn't a bare sheet" {
  var world = World(1)
  expect world.place_drop(Recipe { pigments: [], radius: 2000 }, origin)
  expect World(2).open(world.kept()) is :painted(_)
}

test "none of a file is used if it's damaged, or has a speck too many" {
  set_time_limit(240s)
  var world = world_with_a_rose_stain(), snapshot = world.sheet.snapshot(), other = World(2)
  snapshot.jars[Int(Pigment.rose)] += 1
  file = each(world.kept()[..9000].list(), Painting { sheet: snapshot, recipe: rose_drop }.file())
  expect other.open(file) == :unreadable and other.sheet == Sheet()
}

test "the fullest sheet is kept in four megabytes, and comes back" {
  set_time_limit(240s)
  var world = World(1), other = World(2)
  for pigment in Pigment.all {
    drain(edit world.sheet, pigment, if pigment == :azure { 80_000 } else { 0 })
  }

  flood(edit world.sheet, :azure, 80_000)
  world.begin_blowing()
  file = world.kept()
  expect file.size < 4_000_000
  expect other.open(file) is :painted(_) and other.sheet == world.sheet
}

test "a painting that was kept before there were pinches opens, and its wet drop takes one" {
  file = codec.from_hex(
    "82641cb17b831942f386019dea06400d03001fbf0200e022020060ea000050c30000a8610000a10708416f47dd65"
      + "ca8e69c4a6c831cb828badf8b2387719480d1b008c864700e91880"
      + "d007".repeat(128)
      + "822c2fddfbea0188cc0a8741775880"
      + "00".repeat(129)
      + "822c2fddfb4040820941f1ad19d00761c04408df099d06"
  ) else panic("it's hex")
  var world = World(1)
  at = Point { x: -120, y: 3400 }
  expect world.open(file) == Opened.painted(recipe: rose_drop)
  expect world.sheet.drops[0].water == Water.round(at, 2000, 300)
  expect world.sheet.drops[0].specks == [Speck { pigment: :rose, size: 20, at }]
  expect world.pinch(pinch_of([:gold]), at) == :taken and world.in_jars() == 655_000 - 1 - 768
}
