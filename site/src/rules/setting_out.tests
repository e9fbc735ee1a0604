// Every length here is in millimeters.
import ./fixtures { boundary_in_meters, ellipse }
import ./layout { Angle, Place }
import ./samples { Sample }
import ./segment { Point }
import ./survey {
  Star, boundary_through, crosses_a_fence, exactly, printed, span, true_centers, true_pi,
}
import ./track { Lanes, Lap, Radius }

test "every lane line has its true radius and diagonal" (lap: Lap, radius: Radius, lanes: Lanes) {
  track = Track(lap, radius, lanes)
  straight = F64(lap) / 2.0 - true_pi * F64(track.radius + lanes.first_offset)
  rows = line_rows(track)
  expect rows.size == lanes.count + 1 and rows[0].line == "Inside of lane 1"
  for i, row in rows {
    out = F64(track.radius + i * lanes.width)
    expect printed(row.radius) == out and printed(row.diagonal).is_near(straight.hypot(out), 0.501)
    if i > 0 { expect row.line == "Outside of lane {i}" }
  }
}

// The two tapes meet on each side of the line between their corners, and the plan shows which.
fn taped_near(wanted: Vec, layout: Layout, ties: [Tie]) -> Vec {
  [first, second] = ties else panic("a peg has two tapes")
  from = exactly(layout.boundary.corners[first.corner - 1])
  to = exactly(layout.boundary.corners[second.corner - 1])
  (a, b, apart) = (F64(first.length), F64(second.length), span(from, to))
  along = (a * a - b * b + apart * apart) / (2.0 * apart)
  across = max(a * a - along * along, 0.0).sqrt()
  way = (to - from) / apart
  meetings = [across, -across].map(out => from + way * along + Vec { x: -way.y, y: way.x } * out)
  meetings.min_by(point => span(point, wanted)) else panic("there are two")
}

fn expect_true_pegs(layout: Layout) {
  (a, b) = true_centers(layout)
  expect pegs(layout).map(peg => peg.name) == ["A", "B"]
  for i, peg in pegs(layout) {
    center = if i == 0 { a } else { b }
    expect span(peg.at * 1e3, center) < 0.001
    for tie in peg.ties {
      corner = exactly(layout.boundary.corners[tie.corner - 1])
      expect F64(tie.length).is_near(span(corner, center), 0.501)
      expect span(tie.from * 1e3, corner) < 0.001
      if layout.verdict().is_fit() {
        corners = layout.boundary.corners
        expect not crosses_a_fence(corners, corners[tie.corner - 1], center)
      }
    }

    if not peg.is_shallow {
      expect span(taped_near(center, layout, peg.ties), center) < 5.0
    }

    // These fields are wide enough that some two corners always serve.
    if layout.verdict().is_fit() { expect not peg.is_shallow }
  }

  spots = layout.boundary.corners.map(exactly)
  for tied in tied_corners(layout.boundary, pegs(layout)) {
    for tie in [tied.before, tied.after] {
      expect F64(tie.length).is_near(span(spots[tie.corner - 1], spots[tied.corner - 1]), 0.501)
    }
  }
}

type Shift = Int where -60_000 <= it <= 60_000

test "each peg's tapes lead from the corners that they name to its center" (
  star: Star,
  lap: Lap,
  radius: Radius,
  lanes: Lanes,
  x: Shift,
  y: Shift,
  angle: Angle,
) {
  track = Track(lap, radius, lanes)
  boundary = star.boundary(core_meters: (lap / 4 + track.outer_radius()) / 1000)
  expect_true_pegs(Layout {
    boundary,
    track,
    place: Place { middle: Point { x, y }, angle },
    margin: 0,
  })
}

test "a field with a curved edge, whose fences are all short, still fixes its pegs" {
  var layout = Sample.corner_lot.layout()
  layout.boundary = ellipse(80.0, 80.0)
  for angle in 0..3600 by 70 {
    layout.place.angle = angle
    expect layout.verdict().is_fit()
    expect_true_pegs(layout)
  }
}

// The corner lot's track, on a rectangle from whose north fence a shed juts in. These are meters.
fn with_shed(length: Int, width: Int, west: Int, east: Int, depth: Int) -> Layout {
  corners = [
    (0, 0), (length, 0), (length, width), (east, width), (east, width - depth),
    (west, width - depth), (west, width), (0, width),
  ]
  Layout { ..Sample.corner_lot.layout(), boundary: boundary_in_meters(corners) }
}

test "a peg isn't taped from a corner that is behind a shed" {
  var layout = with_shed(135, 70, 57, 69, 12)
  layout.place = Place { middle: Point { x: 82_910, y: 29_010 }, angle: 0 }
  expect layout.verdict().is_fit()

  // B is due south of the shed, which hides corners 4 and 7.
  expect pegs(layout)[1].ties.all(tie => tie.corner is not 4 | 7)
}

type ShedMeters = Int where 1 <= it <= 30
type Position = Int where 1 <= it <= 100

test "no tape goes through a shed, wherever that is and whichever way the fences were drawn" (
  west: Position,
  across: ShedMeters,
  depth: ShedMeters,
  is_clockwise: Bool,
) {
  var layout = with_shed(135, 52 + depth, west, west + across, depth)
  if is_clockwise {
    layout.boundary = boundary_through(layout.boundary.corners.reversed())
  }

  for x in 48_000..87_000 by 3_001 {
    layout.place = Place { middle: Point { x, y: 26_000 }, angle: 0 }
    expect layout.verdict().is_fit()
    expect_true_pegs(layout)
  }
}

test "the pegs are flagged in a strip so long that all of its corners are nearly in line" {
  var layout = Sample.corner_lot.layout()
  layout.boundary = Boundary.rectangle(1_000_000, 60_000)
  layout.place = Place { middle: Point { x: 500_000, y: 30_000 }, angle: 0 }
  expect layout.verdict().is_fit() and pegs(layout).all(peg => peg.is_shallow)
}

test "a bend ends within 5 mm of where its radius and diagonal meet, unless that is flagged" (
  lap: Lap,
  radius: Radius,
  lanes: Lanes,
) {
  track = Track(lap, radius, lanes)
  apart = F64(track.straight()) / 1e3

  // The tangent of 12° is 0.21256.
  steepness = apart / F64(track.radius + lanes.count * lanes.width)
  if not steepness.is_near(0.21256, 1e-5) {
    expect has_shallow_ends(track) == (steepness < 0.21256)
  }

  if has_shallow_ends(track) { return }
  for row in line_rows(track) {
    (a, b) = (printed(row.radius), printed(row.diagonal))
    expect ((b * b - a * a - apart * apart) / (2.0 * apart)).abs() < 5.0
  }
}
