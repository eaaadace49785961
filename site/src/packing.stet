// Specks in six bytes each, for the sheets that are put by. Kept paintings rely on these numbers.
import ./pigment { Pigment }
import ./point { Point, paper_reach }
import ./speck { Speck }

const across = 2 * paper_reach
const sizes = 100

type Place = u32 where it < across * across
type Kind = u16 where it < sizes * Pigment.all.size

pub data Packed { places: List<Place>, kinds: List<Kind> } where places.size == kinds.size

pub fn Packed.of(specks: [Speck]) -> Packed {
  claim holds(result, specks) and is_packed_from(result, specks)

  Packed { places: specks.map(place_of), kinds: specks.map(kind_of) }
}

pub fn Packed.push(edit self, speck: Speck) {
  @places.push(place_of(speck))
  @kinds.push(kind_of(speck))
}

pub fn Packed.swap_remove(edit self, index: Size) {
  require index < @places.size

  _ = @places.swap_remove(index)
  _ = @kinds.swap_remove(index)
}

pub spec fn is_packed_from(packed: Packed, specks: [Speck]) -> Bool {
  packed.places == specks.map(place_of) and packed.kinds == specks.map(kind_of)
}

pub fn Packed.specks(self) -> List<Speck> {
  claim holds(self, result)

  List.filled_by(@places.size, index => speck_of(@places[index], @kinds[index]))
}

// It unpacks to just these specks, in this order.
pub spec fn holds(packed: Packed, specks: [Speck]) -> Bool {
  specks.size == packed.places.size and every index in 0..specks.size {
    specks[index] == speck_of(packed.places[index], packed.kinds[index])
  }
}

fn place_of(speck: Speck) -> Place {
  u32((speck.at.y + paper_reach) * across + speck.at.x + paper_reach)
}

fn kind_of(speck: Speck) -> Kind { u16(Int(speck.pigment) * sizes + speck.size - 1) }

fn speck_of(place: Place, kind: Kind) -> Speck {
  Speck {
    pigment: Pigment.all[Int(kind) / sizes],
    size: Int(kind) % sizes + 1,
    at: Point { x: Int(place) % across - paper_reach, y: Int(place) / across - paper_reach },
  }
}

test "specks are unpacked as they were packed" (specks: List<Speck>) {
  expect Packed.of(specks).specks() == specks
}
