import ./fixtures { boundary_in_meters, school_track }
import ./survey { Star, clearance, exactly, is_between, sides, span, true_centers, winds_round }
import ./track { Lanes, Lap, Radius }

fn centered(length: Millimeters, width: Millimeters, angle: Angle = 0) -> Layout {
  place = Place { middle: Point { x: length / 2, y: width / 2 }, angle }
  Layout { boundary: Boundary.rectangle(length, width), track: school_track, place, margin: 1_000 }
}

fn reaches_a_fence(layout: Layout) -> Bool {
  layout.verdict() is :cut_across | :touches | :overruns(_)
}

// The verdict goes by these meters between the margin and the nearest fence, give or take `slack`.
fn expect_room(layout: Layout, meters: F64, slack: F64) {
  match layout.verdict() {
    :fits(spare) => expect spare.is_near(meters, slack)
    :overruns(over) => expect (-over).is_near(meters, slack)

    // This is from half a millimeter over, to the 1.71 mm that a fit wants.
    :touches => expect -0.0005 - slack <= meters <= 0.00171 + slack
    else => panic("the verdict doesn't say how near the fence is")
  }
}

test "a layout fits with two millimeters to spare, and not if its margin touches a fence" {
  expect centered(100_000, 46_004).verdict().is_fit()
  expect centered(100_000, 46_000).verdict() == :touches
  expect centered(88_828, 60_000).verdict().is_fit()
  expect centered(88_822, 60_000).verdict() is :overruns(_)
  expect_room(centered(100_000, 50_000), 2.0, 1e-9)
  expect_room(centered(100_000, 45_000), -0.5, 1e-9)
}

test "a margin within a millimeter of a slanted fence doesn't fit, however the centers round" {
  var layout = centered(100_000, 100_000)
  layout.boundary.move_corner(2, Point { x: 92_000, y: 100_000 })
  for angle in 0..100 {
    (layout.place.angle, layout.margin) = (angle, 0)
    layout.margin = (clearance(layout) - 1.0).ceil().to_int_clamped()
    expect layout.verdict() is :touches | :overruns(_)
  }
}

test "a track that is too long for a square fits along its diagonal" {
  expect centered(80_000, 80_000).verdict() is :overruns(_)
  expect centered(80_000, 80_000, angle: 450).verdict().is_fit()
}

test "a thin spike of fence is noticed, even if it ends in the infield" {
  var layout = centered(100_000, 60_000)
  for _ in 0..3 { layout.boundary.split_fence(0) }
  for i, (x, y) in [(49_990, 0), (50_000, 29_000), (50_010, 0)] {
    layout.boundary.move_corner(i + 1, Point { x, y })
  }

  expect layout.verdict() is :overruns(_) and layout.crossed_fences().size == 2
}

test "a track that is clear of every fence, but on the wrong side of them, doesn't fit" {
  var layout = centered(100_000, 60_000)
  layout.place.middle.y = 200_000
  expect layout.crossed_fences().is_empty() and layout.verdict() == :off_field
}

test "a field that would fit in the infield doesn't hold the track" {
  expect centered(5_000, 5_000).verdict() is :overruns(_)
}

// Points a degree apart on the bends and a meter or less apart on the straights, at the margin's
// edge.
fn rim(layout: Layout) -> List<Vec> {
  (a, reach) = (center_a(layout.track), to_meters(layout.reach()))
  var points = List<Vec>()
  for i in 0..=180 {
    points.push(a + Vec.toward(F64(i - 90).to_radians()) * reach)
  }

  for i in -50..=50 { points.push(Vec { x: a.x * F64(i) / 50.0, y: reach }) }
  points.flat_map(point => [layout.place.on_field(point), layout.place.on_field(-point)])
}

type Shift = Int where -22 <= it <= 22

test "the verdict agrees with a walk round the margin's edge" (x: Shift, y: Shift, angle: Angle) {
  var layout = centered(120_000, 100_000, angle)
  layout.place.middle = Point { x: 60_000 + x * 1000, y: 50_000 + y * 1000 }
  room = rim(layout).map(p => min(min(p.x, 120.0 - p.x), min(p.y, 100.0 - p.y))).min() else 0.0
  expect_room(layout, room, 0.002)
  if room.abs() > 0.004 { expect layout.verdict().is_fit() == (room > 0.0) }
}

test "at every angle, the spine's ends are the bend centers, to within what the fit allows" (
  lap: Lap,
  radius: Radius,
  lanes: Lanes,
  far_east: Bool,
) {
  var layout = Layout { ..centered(100_000, 60_000), track: Track(lap, radius, lanes) }
  if far_east { layout.place.middle.x = 1_999_999 }
  for angle in 0..3600 {
    layout.place.angle = angle
    (spine, (a, b)) = (layout.spine(), true_centers(layout))
    expect span(exactly(spine.to), a) < 0.71 and span(exactly(spine.from), b) < 0.71
  }
}

// The track starts in the middle of a field that is a few times its size, and slides out through
// the fences. Wherever a fence is near, the margin is set to just miss it, and then to just touch.
test "any track in a jagged field fits just if it is inside and its margin is clear" (
  star: Star,
  lap: Lap,
  radius: Radius,
  lanes: Lanes,
  angle: Angle,
  heading: Angle,
) {
  track = Track(lap, radius, lanes)
  core = (lap / 4 + track.outer_radius()) / 1000
  field = star.boundary(core_meters: core)
  for meters in 0..2 * core + 160 by 7 {
    middle = Point.nearest(Vec.toward(F64(heading) * 0.1) * F64(meters))
    layout = Layout { boundary: field, track, place: Place { middle, angle }, margin: 0 }
    clear = clearance(layout)
    if sides(field.corners).any(((from, to)) => is_between(middle, from, to)) {
      expect layout.verdict() == :off_field or reaches_a_fence(layout)
    } else if not winds_round(field.corners, middle) {
      expect layout.verdict() == :off_field
    } else if clear < 0.0 {
      expect match layout.verdict() {
        :cut_across => true
        :touches => clear > -1.21
        :overruns(over) => over > 0.0
        else => false
      }
    } else {
      expect_room(layout, clear / 1e3, 0.00071)

      // The fit wants a millimeter, and allows 0.71 mm for rounding, which may go either way.
      if Margin.of((clear - 2.42).floor().to_int_clamped(high: widest_margin)) is some(margin) {
        expect Layout { ..layout, margin }.verdict().is_fit()
      }

      if Margin.of((clear - 1.0).ceil().to_int_clamped()) is some(margin) {
        expect Layout { ..layout, margin }.verdict() is :touches | :overruns(_)
      }
    }
  }
}

test "a track in the notch of a U is off the field, though fences are on three sides of it" {
  u = [(0, 0), (200, 10), (190, 120), (160, 120), (155, 40), (45, 35), (40, 120), (5, 125)]
  var layout = centered(200_000, 160_000)
  layout.boundary = boundary_in_meters(u)
  expect layout.crossed_fences().is_empty() and layout.verdict() == :off_field
}

test "a track doesn't fit in a loop of a tangled boundary, however much room it has" {
  var layout = centered(400_000, 400_000)
  layout.boundary.move_corner(1, Point { x: -100_000, y: 100_000 })
  layout.place.middle = Point { x: 120_000, y: 320_000 }
  expect layout.crossed_fences().is_empty() and layout.verdict() == :tangled
}

test "the largest track, at the far corner of the largest plan, gets a verdict" {
  var layout = Layout {
    boundary: boundary_in_meters([(-2000, -2000), (2000, -2000), (2000, 2000), (-2000, 2000)]),
    track: Track(1_000_000, 5_000, Lanes { count: 10, width: 2_000 }),
    place: Place { middle: Point { x: 1_999_999, y: 1_999_999 }, angle: 450 },
    margin: widest_margin,
  }

  expect layout.verdict() is :overruns(_)
  layout.place.middle = Point { x: 1_700_000, y: 1_700_000 }
  expect layout.verdict().is_fit()
}
