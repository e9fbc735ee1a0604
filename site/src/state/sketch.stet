// A new boundary that is being drawn, a click for each corner. The old one stays until it is
// closed.
import ../rules/boundary { Boundary, kept_on_plan, most_corners }
import ../rules/dragging { snapped }
import ../rules/segment { Point }
import ../rules/vec { Vec }
import ./camera
import ./document

// A click this near to a corner is a click on that corner.
const corner_pixels = 14.0

pub var is_drawing = false
pub var corners: List<Point> = []

// Where the next corner would go.
pub var aim: Point? = none

pub live can_close = @corners.size >= 3

pub fn begin() { @is_drawing = true }

pub fn cancel() { (@is_drawing, @corners, @aim) = (false, [], none) }

pub fn aim_at(point: Vec) { @aim = kept_on_plan(snapped(point)) }

pub fn click(point: Vec) {
  if is_at(@corners.first(), point) { return close() }
  if is_at(@corners.last(), point) { return }
  @corners.push(kept_on_plan(snapped(point)))
  @aim = none
  if @corners.size == most_corners { close() }
}

fn is_at(corner: read Point?, point: Vec) -> Bool {
  found = corner else return false
  found.in_meters().distance_to(point) * camera.placement.scale < corner_pixels
}

pub fn take_back() {
  if @corners.pop() is none { cancel() }
}

pub fn close() {
  boundary = Boundary.through(@corners) else return
  document.change(it => it.layout.boundary = boundary)
  cancel()
}
