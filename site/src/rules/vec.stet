// Points and directions in meters, for drawing and for tape readings. y points north.
pub const pi = 3.141592653589793

pub data Vec { x: F64, y: F64 }
pub Vec is vector

// `angle` is in radians, counterclockwise from the x axis.
pub fn Vec.toward(angle: F64) -> Vec { Vec { x: angle.cos(), y: angle.sin() } }

pub fn Vec.angle(self) -> F64 { @y.atan2(@x) }

pub fn Vec.dot(self, other: Vec) -> F64 { @x * other.x + @y * other.y }

// This is positive if `other` points to the left of this.
pub fn Vec.cross(self, other: Vec) -> F64 { @x * other.y - @y * other.x }

pub fn Vec.length(self) -> F64 { @dot(self).sqrt() }

pub fn Vec.distance_to(self, other: Vec) -> F64 { (other - self).length() }

pub fn Vec.left(self) -> Vec { Vec { x: -@y, y: @x } }

pub fn Vec.turned(self, angle: F64) -> Vec {
  to = Vec.toward(angle)
  Vec { x: @x * to.x - @y * to.y, y: @x * to.y + @y * to.x }
}

// The angle between two directions, from 0 to pi.
pub fn Vec.angle_with(self, other: Vec) -> F64 { @cross(other).abs().atan2(@dot(other)) }

// The lowest and the highest corner of the box round some points.
pub fn Vec.bounds(points: [Vec]) -> (Vec, Vec) {
  require points.size > 0

  var low = points[0], high = points[0]
  for point in points {
    low = Vec { x: min(low.x, point.x), y: min(low.y, point.y) }
    high = Vec { x: max(high.x, point.x), y: max(high.y, point.y) }
  }

  (low, high)
}

expect Vec { x: 3.0, y: 4.0 }.turned(pi / 2.0).distance_to(Vec { x: -4.0, y: 3.0 }) < 1e-12
