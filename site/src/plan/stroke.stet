// Straight lines on a drawing, and how near they come to things. Every length is in pixels.
import ../rules/vec { Vec }
import ../state/viewport { Viewport }

pub data Stroke { from: Vec, to: Vec }

pub fn Stroke.distance_to(self, point: Vec) -> F64 {
  run = @to - @from
  share = if @from == @to { 0.0 } else { (point - @from).dot(run) / run.dot(run) }
  point.distance_to(@from + run * share.clamp(0.0, 1.0))
}

fn Stroke.separates(self, other: Stroke) -> Bool {
  run = @to - @from
  run.cross(other.from - @from) * run.cross(other.to - @from) < 0.0
}

pub fn Stroke.crosses(self, other: Stroke) -> Bool { @separates(other) and other.separates(self) }

pub fn Stroke.gap_to(self, other: Stroke) -> F64 {
  if @crosses(other) { return 0.0 }
  min(
    min(@distance_to(other.from), @distance_to(other.to)),
    min(other.distance_to(@from), other.distance_to(@to)),
  )
}

// The line between two points of the field, as a viewport shows it.
pub fn stroke_in(viewport: Viewport, from: Vec, to: Vec) -> Stroke {
  Stroke { from: viewport.pixel_of(from), to: viewport.pixel_of(to) }
}
