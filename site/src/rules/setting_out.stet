// What has to be on the ground before any mark: the two center pegs, and the lane lines.
import fields
import ./boundary { Boundary }
import ./layout { Layout }
import ./lengths {
  Micrometers, Millimeters, micrometers_per_millimeter, read_back, shown, shown_fine, to_meters,
  to_millimeters,
}
import ./segment { Point }
import ./tapes { hardly_cross, is_shallow }
import ./track { Track }
import ./track_frame { center_a, center_b }
import ./vec { Vec }

// A tape from a corner of the boundary, whose number counts from 1.
pub data Tie { corner: Int, from: Vec, length: Millimeters }

// A peg is shallow if no two corners in sight give it tapes that cross well.
pub data Peg { name: Text, at: Vec, ties: List<Tie>, is_shallow: Bool }

pub fn pegs(layout: Layout) -> List<Peg> {
  // Each of the two pegs is tied to two different corners, which the boundary has.
  claim result.size == 2
  claim every peg in result {
    peg.ties.size == 2
      and peg.ties[0].corner != peg.ties[1].corner
      and every tie in peg.ties { 1 <= tie.corner <= layout.boundary.corners.size }
  }

  [peg_at(layout, "A", center_a(layout.track)), peg_at(layout, "B", center_b(layout.track))]
}

fn peg_at(layout: Layout, name: Str, center: Vec) -> Peg {
  at = layout.place.on_field(center)
  (first, second) = corners_to_tie(layout.boundary, at)
  ties = [first, second].map(i => tie_from(layout.boundary, i, at))
  Peg { name, at, ties, is_shallow: hardly_cross(ties[0].from, ties[1].from, at) }
}

fn tie_from(boundary: Boundary, index: Size, to: Vec) -> Tie {
  from = boundary.corners[index].in_meters()
  Tie { corner: index + 1, from, length: to_millimeters(from.distance_to(to)) }
}

// A corner that a peg is taped from, and the two fences by which it is found on the ground.
pub data TiedCorner { key corner: Int, before: Tie, after: Tie }

pub fn tied_corners(boundary: Boundary, centers: [Peg]) -> List<TiedCorner> {
  // Just the corners that the pegs are taped from are there, and each is there once.
  claim every tied in result { is_tied(centers, tied.corner) }
  claim every corner in 1..=boundary.corners.size {
    result.count(tied => tied.corner == corner) == if is_tied(centers, corner) { 1 } else { 0 }
  }

  // The first corner comes after the last.
  spec last = boundary.corners.size
  claim every tied in result {
    tied.before.corner == (if tied.corner == 1 { last } else { tied.corner - 1 })
      and tied.after.corner == (if tied.corner == last { 1 } else { tied.corner + 1 })
  }

  var found = List<TiedCorner>()
  count = boundary.corners.size
  for i, corner in boundary.corners {
    invariant every number in 1..=count {
      found.count(tied => tied.corner == number)
        == if number <= i and is_tied(centers, number) { 1 } else { 0 }
    }

    if not centers.any(peg => peg.ties.any(tie => tie.corner == i + 1)) { continue }
    found.push(TiedCorner {
      corner: i + 1,
      before: tie_from(boundary, (i + count - 1) % count, corner.in_meters()),
      after: tie_from(boundary, (i + 1) % count, corner.in_meters()),
    })
  }

  found
}

spec fn is_tied(centers: [Peg], corner: Int) -> Bool {
  any peg in centers {
    any tie in peg.ties { tie.corner == corner }
  }
}

// A tape can't go through a fence, and from anywhere on the field at least three corners are in
// sight. The two ends of a fence are easiest to find. But they may be hidden, or along a curved
// edge too close together to fix a peg, and then any two corners may serve.
fn corners_to_tie(boundary: Boundary, at: Vec) -> (Size, Size) {
  claim result.0 != result.1 and max(result.0, result.1) < boundary.corners.size

  corners = boundary.corners.map(corner => corner.in_meters())
  in_sight = List.filled_by(corners.size, i => boundary.is_in_sight(i, Point.nearest(at)))
  var best: (Size, Size) = (0, 1), best_rank = (false, false, 0.0)
  for step in 1..=corners.size / 2 {
    for first in 0..corners.size {
      second = (first + step) % corners.size
      rank = (
        in_sight[first] and in_sight[second],
        not hardly_cross(corners[first], corners[second], at),
        firmness(at, corners[first], corners[second]),
      )
      if rank > best_rank { (best, best_rank) = ((first, second), rank) }
    }

    if step == 1 and best_rank.0 and best_rank.1 { break }
  }

  best
}

// Two tapes fix a point best if they are short, and cross at a right angle.
fn firmness(point: Vec, from: Vec, to: Vec) -> F64 {
  (first, second) = (from - point, to - point)
  first.angle_with(second).sin() / (1.0 + first.length() + second.length())
}

// `diagonal` is from the other center to where a bend of this radius ends.
pub data LineRow { line: Text, radius: Text, diagonal: Text }
pub LineRow is fields.Fields

// Whether a text gives the long side of a right triangle, to the nearest millimeter.
spec fn is_hypotenuse(text: [u8], a: Micrometers, b: Micrometers) -> Bool {
  millimeters = read_back(text) else return false
  (low, high) = (millimeters * 1000 - 500, millimeters * 1000 + 500)
  low * low <= a * a + b * b < high * high
}

pub fn line_rows(track: Track) -> List<LineRow> {
  // There is a line on each side of every lane, and they are a lane's width apart.
  claim result.size == track.lanes.count + 1
  claim every i, row in result {
    read_back(row.radius) == track.radius + i * track.lanes.width
  }

  // Each bend ends square to the line through the centers.
  claim every i, row in result {
    is_hypotenuse(row.diagonal, track.straight(), (track.radius + i * track.lanes.width) * 1000)
  }

  List.filled_by(track.lanes.count + 1, line => LineRow {
    line: if line == 0 { "Inside of lane 1" } else { "Outside of lane {line}" },
    radius: shown(track.line_radius(line)),
    diagonal: diagonal(track.straight(), track.line_radius(line) * micrometers_per_millimeter),
  })
}

fn diagonal(straight: Micrometers, radius: Micrometers) -> Text {
  require straight >= 500
  claim is_hypotenuse(result, straight, radius)

  shown_fine((straight * straight + radius * radius).isqrt())
}

// On a track that is almost round, a radius and its diagonal hardly cross. The outermost are worst.
pub fn has_shallow_ends(track: Track) -> Bool {
  is_shallow(track, center_a(track) + Vec { x: 0.0, y: to_meters(track.outer_radius()) })
}
