// Points and segments in whole millimeters, where a question about them has an exact answer.
import json { Json }
import ./lengths { Millimeters, millimeters_per_meter, to_meters, to_millimeters }
import ./vec { Vec }

pub data Point { x: Millimeters, y: Millimeters }
pub Point is Json

pub fn Point.nearest(meters: Vec) -> Point {
  Point { x: to_millimeters(meters.x), y: to_millimeters(meters.y) }
}

pub fn Point.from_meters(x: Int, y: Int) -> Point {
  Point { x: x * millimeters_per_meter, y: y * millimeters_per_meter }
}

pub fn Point.in_meters(self) -> Vec { Vec { x: to_meters(@x), y: to_meters(@y) } }

pub fn Point.plus(self, other: Point) -> Point { Point { x: @x + other.x, y: @y + other.y } }

pub fn Point.minus(self, other: Point) -> Point { Point { x: @x - other.x, y: @y - other.y } }

fn Point.dot(self, other: Point) -> Int { @x * other.x + @y * other.y }

pub data Segment { from: Point, to: Point }

pub fn Segment.meters(self) -> F64 { @from.in_meters().distance_to(@to.in_meters()) }

pub fn Segment.middle(self) -> Vec { (@from.in_meters() + @to.in_meters()) / 2.0 }

// The direction that is square to the segment, on its left.
fn Segment.left(self) -> Point { Point { x: @from.y - @to.y, y: @to.x - @from.x } }

// This is positive for a point on the segment's left, and zero for one in line with it.
pub fn Segment.side_of(self, point: Point) -> Int {
  claim result == side(self, point)

  @left().dot(point.minus(@from))
}

pub spec fn side(segment: Segment, point: Point) -> Int {
  (segment.to.x - segment.from.x) * (point.y - segment.from.y)
    - (segment.to.y - segment.from.y) * (point.x - segment.from.x)
}

// If two segments are apart, the shortest way from `near` to `far` runs in one of these directions.
fn directions(near: Segment, far: Segment) -> [Point; 8] {
  [
    far.left(),
    Segment { from: far.to, to: far.from }.left(),
    near.left(),
    Segment { from: near.to, to: near.from }.left(),
    far.from.minus(near.from),
    far.from.minus(near.to),
    far.to.minus(near.from),
    far.to.minus(near.to),
  ]
}

// How far all of `far` is beyond all of `near` in a direction, times that direction's length.
fn gap_along(direction: Point, near: Segment, far: Segment) -> Int {
  min(direction.dot(far.from), direction.dot(far.to))
    - max(direction.dot(near.from), direction.dot(near.to))
}

// The distance between two segments, in meters. If they cross it is negative, and says how far one
// would have to move to get clear of the other.
pub fn distance_between(near: Segment, far: Segment) -> F64 {
  var widest = -F64.infinity()
  for direction in directions(near, far) {
    length = F64(direction.dot(direction)).sqrt()
    if length > 0.0 {
      widest = max(widest, F64(gap_along(direction, near, far)) / length)
    }
  }

  if widest.is_finite() { widest / 1e3 } else { 0.0 }
}

// Whether the point that is i/n of the way along one segment is more than `reach` from the one that
// is j/n of the way along the other. Everything is multiplied by n, to stay in whole numbers.
pub spec fn are_apart_at(near: Segment, far: Segment, reach: Int, i: Int, j: Int, n: Int) -> Bool {
  dx = (n - j) * far.from.x + j * far.to.x - (n - i) * near.from.x - i * near.to.x
  dy = (n - j) * far.from.y + j * far.to.y - (n - i) * near.from.y - i * near.to.y
  dx * dx + dy * dy > (n * reach) * (n * reach)
}

// Two fractions, i/n and j/n, which may be as fine as you like.
pub spec data Shares { i: Int, j: Int, n: Int }

pub spec fn Shares.are_proper(self) -> Bool { @n > 0 and 0 <= @i <= @n and 0 <= @j <= @n }

// No point of one segment is within `reach` of any point of the other.
pub spec fn never_within(near: Segment, far: Segment, reach: Int) -> Bool {
  every at: Shares {
    if at.are_proper() { are_apart_at(near, far, reach, at.i, at.j, at.n) }
  }
}

pub spec fn is_within(point: Point, segment: Segment, reach: Int) -> Bool {
  not never_within(segment, Segment { from: point, to: point }, reach)
}

// Looks for an empty strip between the two segments that is wider than `reach`, and some
// hundredths of a millimeter more.
pub fn are_apart(near: Segment, far: Segment, reach: Millimeters, hundredths: Int = 0) -> Bool {
  require reach >= 0, hundredths >= 0
  claim if result { never_within(near, far, reach) }

  wanted = i128(reach) * 100 + hundredths
  for direction in directions(near, far) {
    gap = i128(gap_along(direction, near, far))
    if gap > 0 and gap * gap * 10_000 > wanted * wanted * direction.dot(direction) {
      proof strip_keeps_apart(near, far, reach, direction.x, direction.y, gap)
      return true
    }
  }

  false
}

// The ends of both segments are outside a strip of width gap / |(x, y)|.
spec fn is_strip(near: Segment, far: Segment, reach: Int, x: Int, y: Int, gap: Int) -> Bool {
  gap > 0
    and gap * gap > reach * reach * (x * x + y * y)
    and x * (far.from.x - near.from.x) + y * (far.from.y - near.from.y) >= gap
    and x * (far.from.x - near.to.x) + y * (far.from.y - near.to.y) >= gap
    and x * (far.to.x - near.from.x) + y * (far.to.y - near.from.y) >= gap
    and x * (far.to.x - near.to.x) + y * (far.to.y - near.to.y) >= gap
}

proof fn strip_keeps_apart(near: Segment, far: Segment, reach: Int, x: Int, y: Int, gap: Int) {
  require is_strip(near, far, reach, x, y, gap)
  claim never_within(near, far, reach)

  prove every at: Shares {
    if at.are_proper() { are_apart_at(near, far, reach, at.i, at.j, at.n) }
  } by {
    strip_parts_points(near, far, reach, x, y, gap, at.i, at.j, at.n)
  }
}

// If a segment's ends are outside the strip, so is every point between them.
proof fn strip_parts_points(
  near: Segment,
  far: Segment,
  reach: Int,
  x: Int,
  y: Int,
  gap: Int,
  i: Int,
  j: Int,
  n: Int,
) {
  require is_strip(near, far, reach, x, y, gap), n > 0, 0 <= i <= n, 0 <= j <= n
  claim are_apart_at(near, far, reach, i, j, n)

  dx = (n - j) * far.from.x + j * far.to.x - (n - i) * near.from.x - i * near.to.x
  dy = (n - j) * far.from.y + j * far.to.y - (n - i) * near.from.y - i * near.to.y
  (a, b) = (x * near.from.x + y * near.from.y, x * near.to.x + y * near.to.y)
  (c, d) = (x * far.from.x + y * far.from.y, x * far.to.x + y * far.to.y)
  mixes_stay_apart(a, b, c, d, gap, i, j, n)
  prove x * dx + y * dy == (n - j) * c + j * d - (n - i) * a - i * b
  no_shorter_than_its_shadow(dx, dy, x, y, n * gap, n * reach)
}

proof fn mixes_stay_apart(a: Int, b: Int, c: Int, d: Int, gap: Int, i: Int, j: Int, n: Int) {
  require min(c, d) - max(a, b) >= gap, 0 <= i <= n, 0 <= j <= n
  claim (n - j) * c + j * d - (n - i) * a - i * b >= n * gap
}

// This is the Cauchy-Schwarz inequality.
proof fn no_shorter_than_its_shadow(dx: Int, dy: Int, x: Int, y: Int, gap: Int, reach: Int) {
  require x * dx + y * dy >= gap, gap > 0, gap * gap > reach * reach * (x * x + y * y)
  claim dx * dx + dy * dy > reach * reach

  (along, across) = (x * dx + y * dy, x * dy - y * dx)
  prove (dx * dx + dy * dy) * (x * x + y * y) == along * along + across * across
  prove along * along >= gap * gap
  cancels(dx * dx + dy * dy, reach * reach, x * x + y * y)
}

proof fn cancels(a: Int, b: Int, factor: Int) {
  require a * factor > b * factor, factor >= 0
  claim a > b
}
