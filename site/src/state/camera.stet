// Which part of the field is in view. Pixels count from the plan's top left corner.
import extra/gestures { Motion, Placement }
import ../rules/vec { Vec }
import ./document
import ./viewport { Viewport, fewest_pixels_per_meter, most_pixels_per_meter }

// This leaves room round the field for its labels, and for the bars above and below it.
const padding = Vec { x: 44.0, y: 76.0 }

pub var size = Vec { x: 800.0, y: 600.0 }
pub var placement = Placement {}

pub live on_screen = Viewport { size: @size, placement: @placement }

// While everything is in view, nothing about the window reaches the paper. Otherwise the paper is
// zoomed and panned as the screen is, for the browser's own Print.
pub live on_paper = {
  (paper, whole) = (Viewport.paper(document.layout), showing_all())
  if @placement == whole {
    paper
  } else {
    scale = paper.placement.scale * @placement.scale / whole.scale
    Viewport.centered(paper.size, to_field(@size.x / 2.0, @size.y / 2.0), scale)
  }
}

pub fn to_screen(point: Vec) -> Vec { @on_screen.pixel_of(point) }

pub fn to_field(x: F64, y: F64) -> Vec {
  (east, south) = @placement.point_under(x, y)
  Vec { x: east, y: -south }
}

pub fn follow(motion: Motion) {
  @placement.follow(motion, min_scale: fewest_pixels_per_meter, max_scale: most_pixels_per_meter)
}

pub fn zoom_by(scale: F64) { follow(Motion { x: @size.x / 2.0, y: @size.y / 2.0, scale }) }

pub fn resize(width: F64, height: F64) {
  measured = Vec { x: width, y: height }
  if measured == @size { return }
  @size = measured
  show_all()
}

// Brings the whole field and the whole track into view.
pub fn show_all() { @placement = showing_all() }

fn showing_all() -> Placement { Viewport.whole(document.layout, @size, padding).placement }
