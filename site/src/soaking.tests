import ./breeze { calm }
import ./drop { Move }
import ./helpers/flooding { flood }
import ./point { Point }

const middle = Point { x: 0, y: 0 }

type Room = Int where 0 <= it <= 12
type StainSize = Int where 0 <= it <= 900

fn soak_with_room(room: Int, stain_size: StainSize, seed: Int) -> Soaked {
  var sheet = Sheet(), rng = random.new(seed)
  stain = List.filled(stain_size, Speck { pigment: :rose, size: 20, at: middle })
  sheet.place(Water.round(middle, 2000, 400), stain)
  sheet.dry(0, calm, 99_000_000_000, stain.map(_ => Move { to: middle }))
  flood(edit sheet, :azure, 80_000 - room)
  sheet.place(Water.round(middle, 2000, 400), [])
  soak(edit sheet, 2, edit rng)
}

test "a soak is held back just when it would have lifted more on a dry sheet" (
  room: Room,
  stain_size: StainSize,
  seed: Int,
) {
  set_time_limit(240s)
  (wet, dry) = (soak_with_room(room, stain_size, seed), soak_with_room(80_000, stain_size, seed))
  expect wet.lifted.size == min(dry.lifted.size, room) and not dry.is_held_back
  expect wet.is_held_back == (dry.lifted.size > room)
}
