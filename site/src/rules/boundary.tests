fn at(x: Int, y: Int) -> Point { Point { x: x * 1000, y: y * 1000 } }

fn boundary_of(corners: [(Int, Int)]) -> Boundary {
  Boundary.through(corners.map(((x, y)) => at(x, y))) else panic("it has enough corners")
}

type Near = Int where -2 <= it <= 12

const ell = boundary_of([(0, 0), (10, 0), (10, 4), (4, 4), (4, 10), (0, 10)])

test "an L surrounds the points in its arms, whichever way round it was drawn" (x: Near, y: Near) {
  // Some of these are level with a corner, but none is on a fence.
  point = Point { x: x * 1000 + 500, y: y * 1000 }
  if (y == 0 and 0 <= x < 10) or (y == 4 and 4 <= x < 10) or (y == 10 and 0 <= x < 4) { return }
  is_inside = (0 <= x < 10 and 0 < y < 4) or (0 <= x < 4 and 0 < y < 10)
  expect ell.surrounds(point) == is_inside
  expect Boundary.through(ell.corners.reversed())?.surrounds(point) == is_inside
}

test "a boundary that crosses or touches itself is tangled" {
  expect not ell.is_tangled() and ell.square_meters() == 64.0
  expect boundary_of([(0, 0), (9, 0), (0, 9), (9, 9)]).is_tangled()
  expect boundary_of([(0, 0), (9, 9), (9, 0), (0, 9)]).is_tangled()
  expect boundary_of([(0, 0), (8, 0), (8, 8), (4, 0), (0, 8)]).is_tangled()
}

test "corners can be added and removed, but three always stay" {
  var field = Boundary.rectangle(8_000, 6_000)
  field.split_fence(3)
  expect field.corners == [at(0, 0), at(8, 0), at(8, 6), at(0, 6), at(0, 3)]
  for _ in 0..4 { field.remove_corner(0) }
  expect field.corners == [at(8, 6), at(0, 6), at(0, 3)]
  for _ in 0..70 { field.split_fence(2) }
  expect field.corners.size == most_corners
}
