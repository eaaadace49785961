// What the world hands over to be drawn.
import math { tau }
import shading { Vec2, saturate, vec2 }
import ./drop { Drop }
import ./point { paper_reach }
import ./speck { Speck }
import ./water { ray_count }

// `settled` and `lifted` have the specks that the stain has gained and lost since the last scene.
// If there's a draft, it gains `drafted` and loses `lifted`. A finished one replaces the picture.
// If it `starts_bare`, the picture and the draft are both wiped first.
pub data Scene {
  starts_bare: Bool = false,
  settled: List<Dot> = [],
  lifted: List<Dot> = [],
  draft: Draft = :absent,
  drafted: List<Dot> = [],
  afloat: List<Dot> = [],
  pools: List<Pool> = [],
  rims: List<Rim> = [],
}

pub type Draft = absent | under_way | finished

// The milliseconds since the last scene. A longer pause, as in a hidden tab, counts as the longest.
pub const longest_gap = 500
pub type Gap = Int where 0 <= it <= longest_gap

// A drop's water. Its edge is in the scene's rims, one for each ray, from `first_rim` on.
pub data Pool { center: Vec2, radius: F32, farthest: F32, first_rim: u32 }

// `lean` is how quickly the reach grows with the angle, and `flash` rises to 1 in a fast retreat.
pub data Rim { reach: F32, lean: F32, flash: F32 }
pub Rim is vector

pub fn Scene.add(edit self, drop: Drop) {
  claim @afloat == old @afloat + drop.specks.map(to_dot)

  for speck in drop.specks { @afloat.push(to_dot(speck)) }
  @pools.push(Pool {
    center: drop.water.center.vector().to_f32(),
    radius: F32(drop.water.radius),
    farthest: F32(drop.water.farthest()),
    first_rim: u32.of(@rims.size) else too_many_drops(),
  })

  for ray, reach in drop.water.edge {
    growth = drop.water.reach_of(ray + 4) - drop.water.reach_of(ray - 4)
    lean = F32(growth * ray_count) / (F32(8 * reach) * tau)
    @rims.push(Rim { reach: F32(reach), lean, flash: saturate(F32(-drop.shifts[ray]) / 25) })
  }
}

pub fn too_many_drops() -> never { panic("33 million drops are wet at once") }

// A speck as one word, so that tens of thousands reach the GPU quickly.
pub type Dot = u64

// A speck as a shader reads it from its dot.
pub data DrawnSpeck { at: Vec2, size: F32, pigment: u32 }

pub fn to_dot(speck: Speck) -> Dot {
  place = u64(speck.at.x + paper_reach) | (u64(speck.at.y + paper_reach) << 16)
  place | (u64(speck.size) << 32) | (u64(Int(speck.pigment)) << 48)
}

pub fn from_dot(dot: Dot) -> DrawnSpeck {
  (place, kind) = (u32.wrap(dot), u32.wrap(dot >> 32))
  DrawnSpeck {
    at: vec2(F32(place & 0xffff), F32(place >> 16)) - F32(paper_reach),
    size: F32(kind & 0xffff),
    pigment: kind >> 16,
  }
}

test "a speck is read back from its dot" (speck: Speck) {
  (at, size) = (speck.at.vector().to_f32(), F32(speck.size))
  expect from_dot(to_dot(speck)) == DrawnSpeck { at, size, pigment: u32(Int(speck.pigment)) }
}
