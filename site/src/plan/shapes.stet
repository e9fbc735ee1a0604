// SVG paths, in meters.
import ../rules/segment { Point }
import ../rules/vec { Vec }

pub fn pair(point: Vec) -> Text { "{point.x.round_to(3) + 0.0} {point.y.round_to(3) + 0.0}" }

pub fn line(from: Vec, to: Vec) -> Text { "M {pair(from)} L {pair(to)}" }

pub fn polygon(corners: [Point]) -> Text {
  "M {corners.map(corner => pair(corner.in_meters())).join(" L ")} Z"
}

// The outline that is `radius` from the segment between two centers.
pub fn oval(b: Vec, a: Vec, radius: F64) -> Text {
  out = Vec.toward((a - b).angle()).left() * radius
  arc = "A {radius} {radius} 0 0 1"
  "M {pair(a - out)} {arc} {pair(a + out)} L {pair(b + out)} {arc} {pair(b - out)} Z"
}
