import ./boundary { Boundary }
import ./fixtures { school_track }
import ./layout { Angle, Margin }
import ./samples { Sample }
import ./survey { Star, boundary_through, clearance, true_pi, winds_round }
import ./track { Lanes, Lap, Radius, Track }

// With its margin, this track is 46 m wide and 88.823 m long. It starts well off the field.
fn on_rectangle(length: Int, width: Int) -> Layout {
  Layout {
    boundary: Boundary.rectangle(length, width),
    track: school_track,
    place: Place { middle: Point { x: -300_000, y: 0 }, angle: 1700 },
    margin: 1_000,
  }
}

fn fit_of(layout: Layout) -> Layout { fitted(layout) else panic("no fit was found") }

test "a track that has room keeps its bends, and goes to the middle" {
  found = fit_of(on_rectangle(100_000, 50_000))
  expect found.track.radius == 18_000
  expect found.place == Place { middle: Point { x: 50_000, y: 25_000 }, angle: 1800 }
}

test "a track is turned to the diagonal before its bends are changed" {
  found = fit_of(on_rectangle(78_000, 78_000))
  expect found.track.radius == 18_000 and (found.place.angle % 900 - 450).abs() <= 5
}

test "the bends are tightened for a narrow field, and not much more than they need to be" {
  expect 14_000 <= fit_of(on_rectangle(120_000, 40_000)).track.radius < 15_000
}

test "bends that are nearly as tight as they can be are found" {
  // A radius of 7 m needs 24 m by 101.381 m.
  expect 6_000 < fit_of(on_rectangle(103_000, 25_000)).track.radius < 7_500
}

test "bends that are far wider than the ones that were asked for are found" {
  // A radius of 31 m needs 72 m by 173.982 m.
  var layout = on_rectangle(175_000, 73_000)
  layout.track = Track(400_000, 5_000, layout.track.lanes)
  expect 30_000 < fit_of(layout).track.radius < 31_500
}

test "a fit with only a few centimeters to spare is found" {
  // A radius of 15 m needs 40 m by 92.248 m.
  expect fit_of(on_rectangle(92_300, 40_050)).verdict().is_fit()
}

test "each sample's track is brought back from far away" {
  var layout = copy each(Sample.all).layout()
  layout.place = Place { middle: Point { x: 900_000, y: -900_000 }, angle: 770 }
  expect fit_of(layout).track == layout.track
}

test "if the lap is too long, the longest that fits is offered" {
  // Bends of 15 m fill the width, and leave 40 m for each straight: a lap of 175.5 m.
  cramped = on_rectangle(80_000, 40_000)
  expect fitted(cramped) is none and shortened_to_fit(cramped)?.track.lap == 170_000
  expect shortened_to_fit(on_rectangle(15_000, 15_000)) is none
}

test "a lap that isn't in whole tens is shortened to the ten below, but never below the shortest" {
  var roomy = on_rectangle(100_000, 50_000)
  roomy.track = roomy.track.with_lap(200_001)
  expect shortened_to_fit(roomy)?.track.lap == 200_000
  roomy.track = roomy.track.with_lap(50_001)
  expect shortened_to_fit(roomy)?.track.lap == 50_000
  roomy.track = roomy.track.with_lap(50_000)
  expect shortened_to_fit(roomy) is none
}

// A rectangle at any angle, which leaves half a meter on each side of a layout's margin.
fn rectangle_round(layout: Layout, angle: Angle) -> Boundary {
  (track, lanes) = (layout.track, layout.track.lanes)
  across = F64(track.radius + lanes.count * lanes.width + layout.margin + 500)
  along = across + F64(track.lap) / 4.0 - true_pi * F64(track.radius + lanes.first_offset) / 2.0
  boundary_through(
    [(-along, -across), (along, -across), (along, across), (-along, across)].map(
      ((x, y)) => Point.nearest(Vec { x, y }.turned(F64(angle) * true_pi / 1800.0) / 1e3)
    )
  )
}

test "a lap that fits a rectangle with half a meter to spare is kept, whatever its bends were" (
  lap: Lap,
  fitting: Radius,
  asked: Radius,
  lanes: Lanes,
  margin: Margin,
  angle: Angle,
) {
  set_time_limit(120s)
  known = Layout { ..on_rectangle(1, 1), track: Track(lap, fitting, lanes), margin }
  boundary = rectangle_round(known, angle)
  found = fit_of(Layout { ..known, boundary, track: Track(lap, asked, lanes) })
  expect found.track.lap == lap and clearance(found) > F64(margin)
}

// The search is slow, and takes longer for each fence.
type PlainStar = Star where it.rays.size <= 8

// The claims would allow a search that never found anything. Each of these fields has a clear
// circle 90 m across, which holds a round track of 90 m with the widest lanes and margin.
test "a jagged field with room for some track is offered one, which plain geometry agrees fits" (
  star: PlainStar,
  lap: Lap,
  radius: Radius,
  lanes: Lanes,
  margin: Margin,
) {
  set_time_limit(120s)
  asked = Layout {
    ..on_rectangle(1, 1),
    boundary: star.boundary(core_meters: 90),
    track: Track(lap, radius, lanes),
    margin,
  }

  offer = fitted(asked) else shortened_to_fit(asked) else panic("nothing was offered")
  expect winds_round(asked.boundary.corners, offer.place.middle)
  expect clearance(offer) > F64(margin)
  expect offer.track.lap >= min(lap, 90_000)
}
