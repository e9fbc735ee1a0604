// SVG paths, in meters.
import ../rules/lengths { Millimeters, to_meters }
import ../rules/marks { Spot }
import ../rules/segment { Point }
import ../rules/track { Lane, Track }
import ../rules/track_frame { point_at }
import ../rules/vec { Vec }

pub fn pair(point: Vec) -> Text { "{point.x.round_to(3) + 0.0} {point.y.round_to(3) + 0.0}" }

pub fn line(from: Vec, to: Vec) -> Text { "M {pair(from)} L {pair(to)}" }

pub fn polyline(points: [Vec]) -> Text { "M {points.map(pair).join(" L ")}" }

pub fn polygon(corners: [Point]) -> Text {
  "M {corners.map(corner => pair(corner.in_meters())).join(" L ")} Z"
}

// The outline that is `radius` from the segment between two centers.
pub fn oval(b: Vec, a: Vec, radius: F64) -> Text {
  out = Vec.toward((a - b).angle()).left() * radius
  arc = "A {radius} {radius} 0 0 1"
  "M {pair(a - out)} {arc} {pair(a + out)} L {pair(b + out)} {arc} {pair(b - out)} Z"
}

// The ground between two radii, from one of a lane's spots to a later one in the same section.
pub fn band(
  track: Track,
  lane: Lane,
  from: Spot,
  to: Spot,
  inner: Millimeters,
  outer: Millimeters,
) -> Text {
  (there, back) = if from.section.is_bend() {
    (
      "A {to_meters(inner)} {to_meters(inner)} 0 0 1",
      "A {to_meters(outer)} {to_meters(outer)} 0 0 0",
    )
  } else {
    ("L", "L")
  }

  inside =
    "{pair(point_at(track, lane, from, inner))} {there} {pair(point_at(track, lane, to, inner))}"
  outside =
    "{pair(point_at(track, lane, to, outer))} {back} {pair(point_at(track, lane, from, outer))}"
  "M {inside} L {outside} Z"
}
