// Fields for tests to draw, and plain geometry to judge them by. The judging calls none of the
// rules, so that one slip can't be in both.
import ./boundary { Boundary }
import ./layout { Layout }
import ./segment { Point }
import ./vec { Vec }

// These are few enough that corners are often level, in line or on top of each other.
type Step = Int where 0 <= it <= 6

// Any corners at all, which usually make a tangle.
pub type Scribble = List<(Step, Step)> where 3 <= it.size <= 9

// Corners at equal angles round the origin, each this many meters beyond its core. Its fences
// slant and its corners point in and out, but it never crosses itself.
type Ray = Int where 0 <= it <= 150
type Twist = Int where 0 <= it < 360
type Rays = List<Ray> where 3 <= it.size <= 60
pub data Star { rays: Rays, twist: Twist, is_clockwise: Bool }

pub fn Star.boundary(self, core_meters: Int = 15) -> Boundary {
  corners = List.filled_by(@rays.size, i => {
    angle = (F64(@twist) + 360.0 * F64(i) / F64(@rays.size)).to_radians()
    length = F64(core_meters + @rays[i]) * 1e3
    Point { x: (angle.cos() * length).to_int_clamped(), y: (angle.sin() * length).to_int_clamped() }
  })

  boundary_through(if @is_clockwise { corners.reversed() } else { corners })
}

pub fn boundary_through(corners: [Point]) -> Boundary {
  Boundary.through(corners) else panic("a boundary has 3 to 60 corners")
}

pub fn sides(corners: [Point]) -> List<(Point, Point)> {
  List.filled_by(corners.size, i => (corners[i], corners[(i + 1) % corners.size]))
}

fn cross(origin: Point, a: Point, b: Point) -> Int {
  (a.x - origin.x) * (b.y - origin.y) - (a.y - origin.y) * (b.x - origin.x)
}

fn dot(origin: Point, a: Point, b: Point) -> Int {
  (a.x - origin.x) * (b.x - origin.x) + (a.y - origin.y) * (b.y - origin.y)
}

pub fn is_between(point: Point, a: Point, b: Point) -> Bool {
  cross(point, a, b) == 0 and dot(point, a, b) <= 0
}

// Someone stands at the point and turns to watch a walker go round the fences. From inside, they
// turn right round.
pub fn winds_round(corners: [Point], point: Point) -> Bool {
  turned = sides(corners).sum(((a, b)) => F64(cross(point, a, b)).atan2(F64(dot(point, a, b))))
  (turned.to_degrees() / 360.0).round().to_int_clamped() % 2 != 0
}

fn straddles(a: Point, b: Point, c: Point, d: Point) -> Bool {
  i128(cross(a, b, c)) * cross(a, b, d) < 0
}

// A boundary meets itself if two fences cross, or a corner is on any fence but its own two.
pub fn meets_itself(corners: [Point]) -> Bool {
  for i, (a, b) in sides(corners) {
    for j, (c, d) in sides(corners) {
      if straddles(a, b, c, d) and straddles(c, d, a, b) { return true }
      if j != i and j != (i + 1) % corners.size and is_between(c, a, b) { return true }
    }
  }

  false
}

pub const true_pi = 3.141592653589793

// Centers A and B on the field, in millimeters, from nothing but the numbers that were entered.
pub fn true_centers(layout: Layout) -> (Vec, Vec) {
  (track, place) = (layout.track, layout.place)
  half = F64(track.lap) / 4.0 - true_pi * F64(track.radius + track.lanes.first_offset) / 2.0
  angle = F64(place.angle) * true_pi / 1800.0
  to_a = Vec { x: half * angle.cos(), y: half * angle.sin() }
  (exactly(place.middle) + to_a, exactly(place.middle) - to_a)
}

pub fn exactly(point: Point) -> Vec { Vec { x: F64(point.x), y: F64(point.y) } }

pub fn span(from: Vec, to: Vec) -> F64 { (to.x - from.x).hypot(to.y - from.y) }

pub fn span_to_line(point: Vec, from: Vec, to: Vec) -> F64 {
  (run, rest) = (to - from, point - from)
  share = (run.x * rest.x + run.y * rest.y) / (run.x * run.x + run.y * run.y)
  span(point, from + run * share.clamp(0.0, 1.0))
}

fn is_left(point: Vec, from: Vec, to: Vec) -> Bool {
  (to.x - from.x) * (point.y - from.y) > (to.y - from.y) * (point.x - from.x)
}

// Whether a straight tape from one of the corners to a point goes through a fence on its way.
pub fn crosses_a_fence(corners: [Point], corner: Point, point: Vec) -> Bool {
  sides(corners).any(
    ((from, to)) => from != corner
      and to != corner
      and are_crossed(exactly(corner), point, exactly(from), exactly(to))
  )
}

fn are_crossed(a: Vec, b: Vec, c: Vec, d: Vec) -> Bool {
  is_left(a, c, d) != is_left(b, c, d) and is_left(c, a, b) != is_left(d, a, b)
}

pub fn span_to_a_fence(corners: [Point], point: Point) -> F64 {
  spans = sides(corners).map(((a, b)) => span_to_line(exactly(point), exactly(a), exactly(b)))
  spans.min() else panic("a boundary has fences")
}

// Whether a string between two points goes through a fence, to whichever side it is laid by a hair.
pub fn is_fenced_off(corners: [Point], from: Point, to: Point) -> Bool {
  (a, b) = (exactly(from), exactly(to))
  hair = Vec { x: a.y - b.y, y: b.x - a.x } / span(a, b) * 1e-6
  [hair, -hair].all(
    aside => sides(corners)
      .any(((c, d)) => are_crossed(a + aside, b + aside, exactly(c), exactly(d)))
  )
}

// The millimeters between the outer lane and the nearest fence, which are negative on the track.
pub fn clearance(layout: Layout) -> F64 {
  (a, b) = true_centers(layout)
  var nearest = F64.infinity()
  for (from, to) in sides(layout.boundary.corners) {
    (c, d) = (exactly(from), exactly(to))
    if are_crossed(a, b, c, d) { nearest = 0.0 }
    nearest = min(nearest, min(span_to_line(a, c, d), span_to_line(b, c, d)))
    nearest = min(nearest, span_to_line(c, a, b))
  }

  nearest - F64(layout.track.radius + layout.track.lanes.count * layout.track.lanes.width)
}

// The millimeters in a length that is printed in meters.
pub fn printed(text: Str) -> F64 {
  ((text.to_float() else panic("{text} isn't a length")) * 1e3).round()
}
