// What the world hands over to be drawn.
import shading { Vec2, vec2 }
import ./point { paper_reach }
import ./speck { Speck }

// `settled` has the specks that have dried since the last scene.
pub data Scene { settled: List<Dot>, afloat: List<Dot> }

// A speck, packed into one word so that tens of thousands reach the GPU quickly.
pub type Dot = u64

pub data Unpacked { at: Vec2, size: F32, pigment: u32 }

pub fn pack(speck: Speck) -> Dot {
  place = u64(speck.at.x + paper_reach) | (u64(speck.at.y + paper_reach) << 16)
  place | (u64(speck.size) << 32) | (u64(Int(speck.pigment)) << 48)
}

pub fn unpack(dot: Dot) -> Unpacked {
  (place, kind) = (u32.wrap(dot), u32.wrap(dot >> 32))
  Unpacked {
    at: vec2(F32(place & 0xffff), F32(place >> 16)) - F32(paper_reach),
    size: F32(kind & 0xffff),
    pigment: kind >> 16,
  }
}

test "a speck is unpacked as it was packed" (speck: Speck) {
  (at, size) = (speck.at.vector().to_f32(), F32(speck.size))
  expect unpack(pack(speck)) == Unpacked { at, size, pigment: u32(Int(speck.pigment)) }
}
