import ./fixtures { boundary_in_meters }
import ./survey { Scribble, Star, boundary_through, is_between, meets_itself, sides, winds_round }

type Near = Int where -2 <= it <= 12

const ell = boundary_in_meters([(0, 0), (10, 0), (10, 4), (4, 4), (4, 10), (0, 10)])

test "an L surrounds the points in its arms, whichever way round it was drawn" (x: Near, y: Near) {
  // Some of these are level with a corner, but none is on a fence.
  point = Point { x: x * 1000 + 500, y: y * 1000 }
  if (y == 0 and 0 <= x < 10) or (y == 4 and 4 <= x < 10) or (y == 10 and 0 <= x < 4) { return }
  is_inside = (0 <= x < 10 and 0 < y < 4) or (0 <= x < 4 and 0 < y < 10)
  expect ell.surrounds(point) == is_inside
  expect Boundary.through(ell.corners.reversed())?.surrounds(point) == is_inside
}

fn expect_right_side(field: Boundary, point: Point) {
  if sides(field.corners).any(((a, b)) => is_between(point, a, b)) { return }
  expect field.surrounds(point) == winds_round(field.corners, point)
}

// The corners are on a grid of squares, which is tiny, or else as large as the plan.
fn on_grid(x: Int, y: Int, half_square: Int) -> Point {
  Point { x: (x - 6) * half_square, y: (y - 6) * half_square }
}

fn scribbled(corners: Scribble, half_square: Int) -> Boundary {
  boundary_through(corners.map(((x, y)) => on_grid(2 * x, 2 * y, half_square)))
}

test "any boundary surrounds just the points that it winds round" (corners: Scribble) {
  for half_square in [1, farthest / 6] {
    field = scribbled(corners, half_square)
    for x in -1..=13 {
      for y in -1..=13 { expect_right_side(field, on_grid(x, y, half_square)) }
    }
  }
}

test "inside is told from outside a millimeter from a slanted fence or a corner" (star: Star) {
  field = star.boundary()
  expect field.surrounds(Point.from_meters(0, 0)) and not field.is_tangled()
  for (a, b) in sides(field.corners) {
    for (x, y) in [(1, 0), (-1, 0), (0, 1), (0, -1)] {
      expect_right_side(field, Point { x: a.x + x, y: a.y + y })
      expect_right_side(field, Point { x: (a.x + b.x) / 2 + x, y: (a.y + b.y) / 2 + y })
    }
  }
}

test "every boundary of up to five corners on a small grid is tangled just if it meets itself" {
  set_time_limit(120s)
  for count in 3..=5 {
    for digits in 0..9.pow(count) {
      corners = List.filled_by(
        count,
        i => Point.from_meters(digits / 9.pow(i) % 3, digits / 9.pow(i) / 3 % 3),
      )
      expect boundary_through(corners).is_tangled() == meets_itself(corners)
    }
  }
}

test "a corner that is moved tangles a field just if it then meets itself" (
  star: Star,
  moved: Size,
  onto: Size,
  x: Near,
  y: Near,
) {
  var field = star.boundary()
  target = field.corners[onto % field.corners.size]
  field.move_corner(moved % field.corners.size, Point { x: target.x + x, y: target.y + y })
  expect field.is_tangled() == meets_itself(field.corners)
}

test "a boundary that crosses or touches itself is tangled" {
  expect not ell.is_tangled() and ell.square_meters() == 64.0
  expect boundary_in_meters([(0, 0), (9, 0), (0, 9), (9, 9)]).is_tangled()
  expect boundary_in_meters([(0, 0), (9, 9), (9, 0), (0, 9)]).is_tangled()
  expect boundary_in_meters([(0, 0), (8, 0), (8, 8), (4, 0), (0, 8)]).is_tangled()
}

test "a triangle that is squashed flat is tangled" {
  expect boundary_in_meters([(0, 0), (9, 3), (3, 1)]).is_tangled()
  expect boundary_in_meters([(0, 0), (0, 0), (3, 1)]).is_tangled()
}

test "corners can be added and removed, but three always stay" {
  var field = Boundary.rectangle(8_000, 6_000)
  field.split_fence(3)
  expect field == boundary_in_meters([(0, 0), (8, 0), (8, 6), (0, 6), (0, 3)])
  for _ in 0..4 { field.remove_corner(0) }
  expect field == boundary_in_meters([(8, 6), (0, 6), (0, 3)])
  for _ in 0..70 { field.split_fence(2) }
  expect field.corners.size == most_corners
}
