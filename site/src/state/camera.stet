// Which part of the field is in view. Pixels count from the plan's top left corner.
import extra/gestures { Motion, Placement }
import ../rules/lengths { to_meters }
import ../rules/vec { Vec }
import ./document

const fewest_pixels_per_meter = 0.05
const most_pixels_per_meter = 200.0

// These leave room round the field for its labels, and for the bars above and below it.
const side_padding = 44.0
const end_padding = 76.0

pub var size = Vec { x: 800.0, y: 600.0 }
pub var placement = Placement {}

pub fn to_screen(point: Vec) -> Vec {
  Vec { x: @placement.x + point.x * @placement.scale, y: @placement.y - point.y * @placement.scale }
}

pub fn to_field(x: F64, y: F64) -> Vec {
  (east, south) = @placement.point_under(x, y)
  Vec { x: east, y: -south }
}

pub fn follow(motion: Motion) {
  @placement.follow(motion, min_scale: fewest_pixels_per_meter, max_scale: most_pixels_per_meter)
}

pub fn zoom_by(scale: F64) { follow(Motion { x: @size.x / 2.0, y: @size.y / 2.0, scale }) }

pub fn resize(width: F64, height: F64) {
  measured = Vec { x: width, y: height }
  if measured == @size { return }
  @size = measured
  show_all()
}

// Brings the whole field and the whole track into view.
pub fn show_all() {
  (low, high) = bounds()
  scale = min(
    (@size.x - 2.0 * side_padding) / (high.x - low.x),
    (@size.y - 2.0 * end_padding) / (high.y - low.y),
  ).clamp(fewest_pixels_per_meter, most_pixels_per_meter)
  middle = (low + high) / 2.0
  @placement = Placement {
    x: @size.x / 2.0 - middle.x * scale,
    y: @size.y / 2.0 + middle.y * scale,
    scale,
  }
}

fn bounds() -> (Vec, Vec) {
  (spine, reach) = (document.layout.spine(), to_meters(document.layout.reach()))
  var points = document.layout.boundary.corners.map(corner => corner.in_meters())
  for center in [spine.from, spine.to] {
    points.extend([center.in_meters() - reach, center.in_meters() + reach])
  }

  Vec.bounds(points)
}
