// What has to be on the ground before any mark: the two center pegs, and the lane lines.
import fields
import ./layout { Layout }
import ./lengths { Millimeters, shown, to_meters, to_millimeters }
import ./segment { Segment }
import ./tapes { center_a, center_b }
import ./track { Track }
import ./vec { Vec }

// A tape to a peg from a corner of the boundary, whose number counts from 1.
pub data Tie { corner: Int, from: Vec, length: Millimeters }

pub data Peg { name: Text, at: Vec, ties: List<Tie> }

pub fn pegs(layout: Layout) -> List<Peg> {
  [peg_at(layout, "A", center_a(layout.track)), peg_at(layout, "B", center_b(layout.track))]
}

// Ties a center to the two ends of a fence.
fn peg_at(layout: Layout, name: Str, center: Vec) -> Peg {
  (at, fences) = (layout.place.on_field(center), layout.boundary.fences())
  var best = 0
  for i, fence in fences {
    if firmness(at, fence) > firmness(at, fences[best]) { best = i }
  }

  ties = [best, (best + 1) % fences.size].map(i => {
    from = fences[i].from.in_meters()
    Tie { corner: i + 1, from, length: to_millimeters(from.distance_to(at)) }
  })

  Peg { name, at, ties }
}

// Two tapes fix a point best if they are short, and cross at a right angle.
fn firmness(point: Vec, fence: Segment) -> F64 {
  (first, second) = (fence.from.in_meters() - point, fence.to.in_meters() - point)
  first.angle_with(second).sin() / (1.0 + first.length() + second.length())
}

// `diagonal` is from the other center to where a bend of this radius ends.
pub data LineRow { line: Text, radius: Text, diagonal: Text }
pub LineRow is fields.Fields

pub fn line_rows(track: Track) -> List<LineRow> {
  List.filled_by(track.lanes.count + 1, line => {
    radius = track.line_radius(line)
    end = center_a(track) + Vec { x: 0.0, y: to_meters(radius) }
    LineRow {
      line: if line == 0 { "Inside of lane 1" } else { "Outside of lane {line}" },
      radius: shown(radius),
      diagonal: shown(to_millimeters(center_b(track).distance_to(end))),
    }
  })
}
