// Fields for tests to draw, and plain geometry to judge them by. The judging calls none of the
// rules, so that one slip can't be in both.
import ./boundary { Boundary }
import ./segment { Point }

// These are few enough that corners are often level, in line or on top of each other.
type Step = Int where 0 <= it <= 6

// Any corners at all, which usually make a tangle.
pub type Scribble = List<(Step, Step)> where 3 <= it.size <= 9

// Corners at equal angles round the origin, each this many meters from it, plus 15. Its fences
// slant and its corners point in and out, but it never crosses itself.
type Ray = Int where 0 <= it <= 150
type Twist = Int where 0 <= it < 360
type Rays = List<Ray> where 3 <= it.size <= 60
pub data Star { rays: Rays, twist: Twist, is_clockwise: Bool }

pub fn Star.boundary(self) -> Boundary {
  corners = List.filled_by(@rays.size, i => {
    angle = (F64(@twist) + 360.0 * F64(i) / F64(@rays.size)).to_radians()
    length = F64(15 + @rays[i]) * 1e3
    Point { x: (angle.cos() * length).to_int_clamped(), y: (angle.sin() * length).to_int_clamped() }
  })

  boundary_through(if @is_clockwise { corners.reversed() } else { corners })
}

pub fn boundary_through(corners: [Point]) -> Boundary {
  Boundary.through(corners) else panic("a boundary has 3 to 60 corners")
}

pub fn sides(corners: [Point]) -> List<(Point, Point)> {
  List.filled_by(corners.size, i => (corners[i], corners[(i + 1) % corners.size]))
}

fn cross(origin: Point, a: Point, b: Point) -> Int {
  (a.x - origin.x) * (b.y - origin.y) - (a.y - origin.y) * (b.x - origin.x)
}

fn dot(origin: Point, a: Point, b: Point) -> Int {
  (a.x - origin.x) * (b.x - origin.x) + (a.y - origin.y) * (b.y - origin.y)
}

pub fn is_between(point: Point, a: Point, b: Point) -> Bool {
  cross(point, a, b) == 0 and dot(point, a, b) <= 0
}

// Someone stands at the point and turns to watch a walker go round the fences. From inside, they
// turn right round.
pub fn winds_round(corners: [Point], point: Point) -> Bool {
  turned = sides(corners).sum(((a, b)) => F64(cross(point, a, b)).atan2(F64(dot(point, a, b))))
  (turned.to_degrees() / 360.0).round().to_int_clamped() % 2 != 0
}

fn straddles(a: Point, b: Point, c: Point, d: Point) -> Bool {
  i128(cross(a, b, c)) * cross(a, b, d) < 0
}

// A boundary meets itself if two fences cross, or a corner is on any fence but its own two.
pub fn meets_itself(corners: [Point]) -> Bool {
  for i, (a, b) in sides(corners) {
    for j, (c, d) in sides(corners) {
      if straddles(a, b, c, d) and straddles(c, d, a, b) { return true }
      if j != i and j != (i + 1) % corners.size and is_between(c, a, b) { return true }
    }
  }

  false
}
