// The edge of the field: corners, with a straight fence from each to the next.
import json { Json }
import ./crossings { blocks_east, is_clear_of, is_odd_from }
import ./lengths { Millimeters }
import ./segment { Point, Segment, are_apart, distance_between, never_within }

pub const most_corners = 60

// No part of a plan is farther than this from its origin, which keeps every product in range.
pub const farthest: Millimeters = 2_000_000

pub fn is_on_plan(point: Point) -> Bool {
  -farthest <= point.x <= farthest and -farthest <= point.y <= farthest
}

pub fn kept_on_plan(point: Point) -> Point {
  Point { x: point.x.clamp(-farthest, farthest), y: point.y.clamp(-farthest, farthest) }
}

pub type Boundary { pub readonly corners: List<Point> }
  claim 3 <= @corners.size <= most_corners
  claim every corner in @corners { is_on_plan(corner) }

pub Boundary is Json

// This is none if there are too few corners, or too many.
pub fn Boundary.through(corners: [Point]) -> Boundary? {
  if not (3 <= corners.size <= most_corners) { return none }
  Boundary { corners: corners.map(kept_on_plan) }
}

pub fn Boundary.rectangle(length: Millimeters, width: Millimeters) -> Boundary {
  corners = [(0, 0), (length, 0), (length, width), (0, width)].map(((x, y)) => Point { x, y })
  Boundary.through(corners) else panic("four corners are enough")
}

// Fence i runs from corner i to the next, and the last one closes the loop.
pub fn Boundary.fences(self) -> List<Segment> {
  claim result.size == @corners.size
  claim every i, fence in result {
    fence.from == @corners[i]
      and fence.to == @corners[if i + 1 == @corners.size { 0 } else { i + 1 }]
  }

  List.filled_by(@corners.size, i => Segment {
    from: @corners[i],
    to: @corners[(i + 1) % @corners.size],
  })
}

pub fn Boundary.move_corner(edit self, index: Size, to: Point) {
  require index < @corners.size

  @corners[index] = kept_on_plan(to)
}

pub fn Boundary.can_add_corner(self) -> Bool { @corners.size < most_corners }

pub fn Boundary.can_remove_corner(self) -> Bool { @corners.size > 3 }

// Puts a corner in the middle of a fence, if there is room for another.
pub fn Boundary.split_fence(edit self, index: Size) {
  require index < @corners.size

  middle = kept_on_plan(Point.nearest(@fences()[index].middle()))
  if @can_add_corner() { @corners.insert(index + 1, middle) }
}

pub fn Boundary.remove_corner(edit self, index: Size) {
  require index < @corners.size

  if @can_remove_corner() { _ = @corners.remove(index) }
}

// What it means to be inside: no walk from the point, however it winds, gets to the north of the
// whole plan without touching a fence.
pub spec fn Boundary.shuts_in(self, point: Point) -> Bool {
  every walk: List<Point> {
    if walk.size > 0 and walk[0] == point and walk[walk.size - 1].y > farthest {
      any i in 1..walk.size {
        not is_clear_of(@fences(), Segment { from: walk[i - 1], to: walk[i] }, 0)
      }
    }
  }
}

// A point is inside if a walk due east from it crosses an odd number of fences.
pub fn Boundary.surrounds(self, point: Point) -> Bool {
  claim result == is_odd_from(@fences(), point)
  claim if result { @shuts_in(point) } by { odd_is_shut_in(self, point) }

  fences = @fences()
  var crossed = 0
  for i, fence in fences {
    invariant crossed == fences[..i].count(earlier => blocks_east(earlier, point))

    if is_east_of(fence, point) { crossed += 1 }
  }

  crossed % 2 == 1
}

fn is_east_of(fence: Segment, point: Point) -> Bool {
  claim result == blocks_east(fence, point)

  runs_north = fence.to.y > point.y
  if runs_north == (fence.from.y > point.y) { return false }
  if runs_north { fence.side_of(point) > 0 } else { fence.side_of(point) < 0 }
}

// Counting fences never takes an outside point for an inside one.
pub proof fn odd_is_shut_in(boundary: Boundary, point: Point) {
  require is_odd_from(boundary.fences(), point)
  claim boundary.shuts_in(point)

  fences = boundary.fences()
  prove every walk: List<Point> {
    if walk.size > 0 and walk[0] == point and walk[walk.size - 1].y > farthest {
      any i in 1..walk.size {
        not is_clear_of(fences, Segment { from: walk[i - 1], to: walk[i] }, 0)
      }
    }
  } by {
    crossings.walk_keeps_parity(fences, walk)
    prove every fence in fences { not blocks_east(fence, walk[walk.size - 1]) }
  }
}

// Whether two fences meet anywhere but at a corner that they share. Then it has no clear inside.
pub fn Boundary.is_tangled(self) -> Bool {
  // In a boundary that isn't tangled, only neighboring fences have a point in common.
  claim if not result {
    every later, b in @fences() {
      every earlier, a in @fences() {
        if 1 < later - earlier < @corners.size - 1 { never_within(a, b, 0) }
      }
    }
  }

  // A fence that doubles back on its neighbor meets a third one too, except in a triangle.
  fences = @fences()
  if fences.size == 3 { return fences[0].side_of(@corners[2]) == 0 }
  for later in 2..fences.size {
    first = if later == fences.size - 1 { 1 } else { 0 }
    for earlier in first..later - 1 {
      if not are_apart(fences[earlier], fences[later], 0) { return true }
    }
  }

  false
}

// The first two corners that are in one place. On the plan one of them hides the other.
pub fn Boundary.doubled_corners(self) -> (Size, Size)? {
  for later, corner in @corners {
    if @corners[..later].find(corner) is some(earlier) { return (earlier, later) }
  }

  none
}

// Whether a straight tape from a corner to a point touches no fence but that corner's own two.
pub fn Boundary.is_in_sight(self, corner: Size, point: Point) -> Bool {
  require corner < @corners.size

  tape = Segment { from: @corners[corner], to: point }
  @fences()
    .all(fence => fence.from == tape.from or fence.to == tape.from or are_apart(tape, fence, 0))
}

// The meters from a segment to the nearest fence, if none crosses it.
pub fn Boundary.distance_to(self, segment: Segment) -> F64 {
  distances = @fences().map(fence => distance_between(segment, fence))
  distances.min() else panic("a boundary has fences")
}

// The meters from a point to the nearest fence, unless it is inside and on none of them.
pub fn Boundary.meters_outside(self, point: Point) -> F64? {
  distance = @distance_to(Segment { from: point, to: point })
  if @surrounds(point) and distance > 0.0 { none } else { distance }
}

// Whether the fences pass through a segment, from one side of it to the other. They may do that by
// way of corners that are on it, even the first, so this goes round twice.
pub fn Boundary.passes_through(self, segment: Segment) -> Bool {
  meeting = @fences().filter(fence => not are_apart(segment, fence, 0))
  var came_from = 0
  for fence in meeting + meeting {
    (from, to) = (segment.side_of(fence.from), segment.side_of(fence.to))
    if from != 0 { came_from = from }
    if (came_from < 0 and to > 0) or (came_from > 0 and to < 0) { return true }
  }

  false
}

pub fn Boundary.square_meters(self) -> F64 { @signed_area().abs() }

pub fn Boundary.runs_clockwise(self) -> Bool { @signed_area() < 0.0 }

fn Boundary.signed_area(self) -> F64 {
  @fences().sum(fence => fence.from.in_meters().cross(fence.to.in_meters())) / 2.0
}
