// A frame with the field in it, on the screen or on paper. Pixels count from its top left corner.
import extra/gestures { Placement }
import ../rules/layout { Layout }
import ../rules/lengths { to_meters }
import ../rules/vec { Vec }

pub const fewest_pixels_per_meter = 0.05
pub const most_pixels_per_meter = 200.0

// This is 18 cm by 13 cm, which A4 has room for.
const paper_size = Vec { x: 680.0, y: 490.0 }
const paper_padding = Vec { x: 40.0, y: 40.0 }

pub data Viewport { size: Vec, placement: Placement }

pub fn Viewport.centered(size: Vec, middle: Vec, scale: F64) -> Viewport {
  (x, y) = (size.x / 2.0 - middle.x * scale, size.y / 2.0 + middle.y * scale)
  Viewport { size, placement: Placement { x, y, scale } }
}

// Has the whole field and the whole track in view, with some pixels to spare on each side.
pub fn Viewport.whole(layout: Layout, size: Vec, padding: Vec) -> Viewport {
  (low, high) = bounds(layout)
  room = size - padding * 2.0
  scale = min(room.x / (high.x - low.x), room.y / (high.y - low.y))
    .clamp(fewest_pixels_per_meter, most_pixels_per_meter)
  Viewport.centered(size, (low + high) / 2.0, scale)
}

pub fn Viewport.paper(layout: Layout) -> Viewport {
  Viewport.whole(layout, paper_size, paper_padding)
}

pub fn Viewport.pixel_of(self, point: Vec) -> Vec {
  Vec { x: @placement.x + point.x * @placement.scale, y: @placement.y - point.y * @placement.scale }
}

fn bounds(layout: Layout) -> (Vec, Vec) {
  (spine, reach) = (layout.spine(), to_meters(layout.reach()))
  var points = layout.boundary.corners.map(corner => corner.in_meters())
  for center in [spine.from, spine.to] {
    points.extend([center.in_meters() - reach, center.in_meters() + reach])
  }

  Vec.bounds(points)
}
