import ./track { Lanes }

// With its margin, this is 46 m wide and 88.823 m long.
const school = Track(200_000, 18_000, Lanes { count: 4, width: 1_000 })

fn centered(length: Millimeters, width: Millimeters, angle: Angle = 0) -> Layout {
  place = Place { middle: Point { x: length / 2, y: width / 2 }, angle }
  Layout { boundary: Boundary.rectangle(length, width), track: school, place, margin: 1_000 }
}

test "a layout fits with two millimeters to spare, and not if its margin touches a fence" {
  expect centered(100_000, 46_004).verdict() == :fits
  expect centered(100_000, 46_000).verdict() == :overruns
  expect centered(88_828, 60_000).verdict() == :fits
  expect centered(88_822, 60_000).verdict() == :overruns
  expect centered(100_000, 50_000).room().is_near(2.0, 1e-9)
  expect centered(100_000, 45_000).room().is_near(-0.5, 1e-9)
}

test "a track that is too long for a square fits along its diagonal" {
  expect centered(80_000, 80_000).verdict() == :overruns
  expect centered(80_000, 80_000, angle: 450).verdict() == :fits
}

test "a thin spike of fence is noticed, even if it ends in the infield" {
  var layout = centered(100_000, 60_000)
  for _ in 0..3 { layout.boundary.split_fence(0) }
  for i, (x, y) in [(49_990, 0), (50_000, 29_000), (50_010, 0)] {
    layout.boundary.move_corner(i + 1, Point { x, y })
  }

  expect layout.verdict() == :overruns and layout.crossed_fences().size == 2
}

test "a track that is clear of every fence, but on the wrong side of them, doesn't fit" {
  var layout = centered(100_000, 60_000)
  layout.place.middle.y = 200_000
  expect layout.crossed_fences().is_empty() and layout.verdict() == :off_field
}

test "a field that would fit in the infield doesn't hold the track" {
  expect centered(5_000, 5_000).verdict() == :overruns
}

// Points a degree apart on the bends and a meter or less apart on the straights, at the margin's
// edge.
fn rim(layout: Layout) -> List<Vec> {
  (a, reach) = (tapes.center_a(layout.track), to_meters(layout.reach()))
  var points = List<Vec>()
  for i in 0..=180 {
    points.push(a + Vec.toward(F64(i - 90).to_radians()) * reach)
  }

  for i in -50..=50 { points.push(Vec { x: a.x * F64(i) / 50.0, y: reach }) }
  points.flat_map(point => [layout.place.on_field(point), layout.place.on_field(-point)])
}

type Shift = Int where -22 <= it <= 22

test "the verdict agrees with a walk round the margin's edge" (x: Shift, y: Shift, angle: Angle) {
  var layout = centered(120_000, 100_000, angle)
  layout.place.middle = Point { x: 60_000 + x * 1000, y: 50_000 + y * 1000 }
  room = rim(layout).map(p => min(min(p.x, 120.0 - p.x), min(p.y, 100.0 - p.y))).min() else 0.0
  expect layout.room().is_near(room, 0.002)
  if room.abs() > 0.004 { expect (layout.verdict() == :fits) == (room > 0.0) }
}

test "the largest track, at the far corner of the largest plan, gets a verdict" {
  corners = [(-2, -2), (2, -2), (2, 2), (-2, 2)].map(((x, y)) => Point {
    x: x * 1_000_000,
    y: y * 1_000_000,
  })

  var layout = Layout {
    boundary: Boundary.through(corners) else panic("it has four corners"),
    track: Track(1_000_000, 5_000, Lanes { count: 10, width: 2_000 }),
    place: Place { middle: Point { x: 1_999_999, y: 1_999_999 }, angle: 450 },
    margin: widest_margin,
  }

  expect layout.verdict() == :overruns
  layout.place.middle = Point { x: 1_700_000, y: 1_700_000 }
  expect layout.verdict() == :fits
}
