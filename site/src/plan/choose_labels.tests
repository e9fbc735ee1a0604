// Every length here is in pixels of the printed plan.
import ../rules/layout { Angle, Place }
import ../rules/segment { Point }
import ../rules/setting_out { pegs }
import ../rules/survey { Star, boundary_through, exactly, span, span_to_line, true_centers }
import ../rules/track { Lanes, Lap, Radius, Track }
import ./tape_lengths { tape_lengths }

const disc = 12.0

// What the Sheet names, and the true spot of each.
fn named_spots(layout: Layout) -> Map<Text, Vec> {
  (a, b) = true_centers(layout)
  back = Vec { x: b.y - a.y, y: a.x - b.x } / span(a, b) * F64(layout.track.radius)
  var spots = Map<Text, Vec>()
  for i, spot in [a, b, a + back, b + back, b - back, a - back] {
    spots["{Char(u8(65 + i))}"] = spot
  }

  corners = layout.boundary.corners
  for tie in pegs(layout).flat_map(peg => peg.ties) {
    for step in -1..=1 {
      at = (tie.corner - 1 + step).floor_mod(corners.size)
      spots["{at + 1}"] = exactly(corners[at])
    }
  }

  paper = Viewport.paper(layout)
  Map.of(spots.keys(), text => (text, paper.pixel_of(spots[text] / 1e3)))
}

fn expect_legible(layout: Layout) {
  paper = Viewport.paper(layout)
  (labels, named) = (sheet_labels(layout, pegs(layout), paper), named_spots(layout))
  for text, spot in named {
    expect labels.count(label => label.text == text and span(label.spot, spot) < 0.01) == 1
  }

  corners = layout.boundary.corners.map(corner => paper.pixel_of(corner.in_meters()))
  for label in labels {
    expect disc <= label.at.x <= paper.size.x - disc and disc <= label.at.y <= paper.size.y - disc
    if label.text.to_int() is some(number) { expect label.spot == corners[number - 1] }

    // It hides no spot but its own. With no leader, that is the only one that it could be taken
    // for.
    own = span(label.at, label.spot)
    expect label.has_leader or own <= disc + 0.01
    near = if label.has_leader { disc } else { own + disc }
    spots = corners + "A B C D E F".words().list().map(letter => named[letter])
    expect spots.count(spot => span(label.at, spot) < near) == if label.has_leader { 0 } else { 1 }

    for other in labels.filter(other => other.text != label.text) {
      expect span(label.at, other.at) >= 2.0 * disc
      if label.has_leader { expect span_to_line(other.at, label.spot, label.at) >= disc }
    }
  }

  for length in tape_lengths(pegs(layout), labels, paper) {
    (from, to) = (length.stroke.from, length.stroke.to)
    expect labels.all(label => span_to_line(label.at, from, to) >= disc + 7.0)
  }
}

// Cuts a notch of some millimeters out of each corner, for as long as there are corners to spare.
fn notched(corners: [Point], depth: Int) -> List<Point> {
  var cut = List<Point>()
  for i, corner in corners {
    [before, after] = [corners.size - 1, 1].map(step => {
      way = corners[(i + step) % corners.size].minus(corner).in_meters()
      Point.nearest(Vec.toward(way.angle()) * F64(depth) / 1e3)
    }) else panic("a corner has two fences")

    if cut.size + corners.size - i + 2 > 60 {
      cut.push(corner)
    } else {
      cut.extend([corner.plus(before), corner.plus(before).plus(after), corner.plus(after)])
    }
  }

  cut
}

type Depth = Int where 1 <= it <= 3_000
type Spare = Int where 0 <= it <= 1_500

test "on any field, each label that the Sheet names can be read, and is tied to its own spot" (
  star: Star,
  depth: Depth,
  spare: Spare,
  lap: Lap,
  radius: Radius,
  lanes: Lanes,
  angle: Angle,
) {
  track = Track(lap, radius, lanes)
  field = star.boundary(core_meters: (lap / 4 + track.outer_radius()) / 1000 + spare)
  place = Place { middle: Point { x: 0, y: 0 }, angle }
  for boundary in [field, boundary_through(notched(field.corners, depth))] {
    expect_legible(Layout { boundary, track, place, margin: 0 })
  }
}

fn with_driveway(star: Star, depth: Int, angle: Angle, north: Int) -> Layout {
  var corners = notched(star.boundary().corners, depth)
  corners[0] = Point { x: 2_000_000, y: north }
  Layout {
    boundary: boundary_through(corners),
    track: Track(50_000, 5_000, Lanes {}),
    place: Place { middle: Point { x: 0, y: 0 }, angle },
    margin: 0,
  }
}

test "the labels can be read even when a long driveway shrinks them all into one corner of the paper" (
  star: Star,
  depth: Depth,
  angle: Angle,
  is_north: Bool,
) {
  expect_legible(with_driveway(star, depth, angle, if is_north { 1_370_000 } else { -1_370_000 }))
}

test "the first labels of a crowd in a corner of the paper don't wall in the rest" {
  (rays, north) = each((4, -1_370_000), (31, 1_370_000))
  star = Star { rays: List.filled(rays, 0), twist: 0, is_clockwise: false }
  expect_legible(with_driveway(star, 1, 0, north))
}

test "a crowd in which a leader would run under a label is laid out again with longer leaders" {
  star = Star {
    twist: 196,
    is_clockwise: false,
    rays: [
      77, 58, 66, 81, 71, 45, 16, 52, 40, 24, 67, 28, 32, 18, 26, 29, 76, 38, 97, 82, 1, 39, 18, 79,
      47, 66, 65, 47, 21, 99, 34, 12, 80, 94, 81, 93, 39,
    ],
  }

  expect_legible(with_driveway(star, 2_563, 1_716, 1_370_000))
}
