test "a round drop is deepest in the middle, and has no depth at its edge or beyond" {
  water = Water.round(Point { x: 1000, y: -500 }, 4000, 800)
  expect water.depth_at(Point { x: 1000, y: -500 }) == 800
  expect water.depth_at(Point { x: 1000, y: 1500 }) == 600
  expect water.depth_at(Point { x: -3000, y: -500 }) == 0
  expect water.depth_at(Point { x: 9000, y: 9000 }) == 0
}

test "the same water stands four times as high on half the radius" {
  wide = Water.round(Point { x: 0, y: 0 }, 4000, 200)
  expect Water(wide.center, List.filled(ray_count, 2000), wide.volume).height == 800
}

test "the water ends where its edge is, on every ray of a lopsided drop" {
  edge: List<Reach> = List.filled_by(ray_count, k => 2000 + 15 * (k - 40).abs())
  water = Water(Point { x: 300, y: 700 }, edge, 9_000_000_000)
  ray = each(0..ray_count)
  at = water.edge_point(ray).vector()
  expect water.depth_at(Point.nearest(at - directions[ray] * 10.0)) > 0
  expect water.depth_at(Point.nearest(at + directions[ray] * 10.0)) == 0
}

test "a bearing is within a fiftieth of a ray of the true angle" {
  for degrees in 0..360 {
    way = point.direction(F64(degrees).to_radians()) * 500.0
    expect bearing_of(way.x, way.y).is_near(F64(degrees * ray_count) / 360.0, 0.02)
  }
}
