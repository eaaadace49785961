// How a drop's edge sticks and slips. As the water thins, the edge pulls inward harder and harder,
// until it tears free of the deposit, slides, and catches again.
import shading { noise }
import ./breeze { Breeze }
import ./point { Point, is_between }
import ./stain { Stain, greatest_grip }
import ./water { Ray, Reach, Water, directions, least_reach, most_reach }

// Forces are measured as the water's slope is, in parts of 2000. At this slope there's no pull.
const restful_slope = 400

// How hard the water pulls its edge inward along this ray. It's negative where the water is steep
// enough to push outward.
pub fn pull(water: Water, air: Breeze, ray: Ray) -> Int {
  run = F64(water.edge[ray]) * 0.75 + water.radius * 0.25
  slope = (4000.0 * F64(water.height) / run).to_int_clamped(0, 1_000_000)
  headwind = -air.wind_at(water.edge_point(ray).vector()).dot(directions[ray])
  tug = restful_slope - slope + (headwind * 170.0).to_int_clamped(-200, 200)

  // A small drop pulls more weakly, so its rings are about as far apart as a large one's.
  strength = water.radius.to_int_clamped(0, 4600) + 1000
  tug * strength / 5000 + bulge(water, ray) * 2 / 3
}

// How far the edge stands out from its neighbors, with most weight on the nearest.
fn bulge(water: Water, ray: Ray) -> Int {
  beyond(water, ray, 1) + beyond(water, ray, 3) / 4 + beyond(water, ray, 8) / 24
}

fn beyond(water: Water, ray: Ray, apart: Size) -> Int {
  2 * water.edge[ray] - water.reach_of(ray - apart) - water.reach_of(ray + apart)
}

// Bare paper holds an edge too, unevenly, and hardly at all once it's sliding.
pub fn paper_grip(at: Point, is_sliding: Bool) -> Int {
  claim 0 <= result <= 100

  tooth = noise(at.vector().to_f32() / 2300) * 0.75 + noise(at.vector().to_f32() / 600) * 0.25
  (if is_sliding { tooth * 14 } else { 80 + tooth * 20 }).to_int_clamped(0, 100)
}

// The force exceeds the grip at every point of every piece of this ray's stretch of the edge.
pub spec fn overcomes(force: Int, stain: Stain, water: Water, ray: Ray) -> Bool {
  every piece in -water.pieces_beside(ray)..water.pieces_beside(ray) {
    every at: Point {
      if is_between(at, water.edge_beside(ray, piece), water.edge_beside(ray, piece + 1)) {
        force > stain.grip_at(at)
      }
    }
  }
}

// A ray answers for its whole stretch of the edge, so it's held by the hardest grip on that.
fn grip_on(stain: Stain, water: Water, ray: Ray) -> Int {
  claim 0 <= result < greatest_grip and overcomes(result + 1, stain, water, ray)

  pieces = water.pieces_beside(ray)
  var hardest = 0, from = water.edge_beside(ray, -pieces)
  for piece in -pieces..pieces {
    to = water.edge_beside(ray, piece + 1)
    hardest = max(hardest, stain.grip_between(from, to))
    from = to
  }

  hardest
}

// Where the edge is along this ray after one more tick.
pub fn next_reach(water: Water, stain: Stain, air: Breeze, ray: Ray, is_sliding: Bool) -> Reach {
  // An edge retreats only when its pull exceeds the grip of every deposit under it.
  claim if result < water.edge[ray] { overcomes(pull(water, air, ray), stain, water, ray) }

  // It does retreat, if it has room to, once the pull is more than any paper could add to that.
  claim if pull(water, air, ray) > grip_on(stain, water, ray) + 100
      and water.edge[ray] > least_reach {
    result < water.edge[ray]
  }

  (reach, at, inward) = (water.edge[ray], water.edge_point(ray), pull(water, air, ray))
  (hold, drag) = (paper_grip(at, is_sliding), paper_grip(at, true))

  // Most of the time the paper alone holds the edge, and there's no need to look for deposits.
  if inward > hold {
    excess = inward - grip_on(stain, water, ray)

    // Once it has broken free, only the paper's drag is left to slow it, so it snaps inward.
    if excess > hold { return max(reach - stride(excess - drag), least_reach) }
  }

  // Dry paper is much harder to wet than to leave, which gives each drop its uneven outline.
  outward = -inward - drag * 7
  if outward > 0 { min(reach + stride(outward), most_reach) } else { reach }
}

// How far a force moves the edge in one tick.
fn stride(force: Int) -> Int { (force * 2 / 5).clamp(1, 90) }
