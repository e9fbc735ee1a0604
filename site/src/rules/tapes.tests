import ./course { Course }
import ./event { Event, Way, ZoneRule }
import ./fixtures { course_for, standard_track }
import ./track { Lane, Lanes, Lap, Radius }
import ./track_frame { square_ends }

fn start_readings(track: Track, meters: Int, lane: Lane) -> List<Reading> {
  mark = course_for(1, meters, :in_lanes, track).marks_on(:start)[lane - 1]
  (inside, outside) = square_ends(track, lane, mark.spot)
  [reading_for(track, inside), reading_for(track, outside)]
}

test "the finish line is a radius from A, and a diagonal from B" {
  inside = Reading {
    tapes: Tapes { from_a: 36_500, from_b: 91_945 },
    side: :home,
    check: Check { joint: :finish, is_past: true, length: 0 },
    is_shallow: false,
  }

  outside = Reading { ..inside, tapes: Tapes { from_a: 37_720, from_b: 92_436 } }
  expect start_readings(standard_track, 400, 1) == [inside, outside]
}

test "a mark near the top of a bend is flagged, since its tapes hardly cross" {
  expect not start_readings(standard_track, 400, 8).any(end => end.is_shallow)
  expect start_readings(standard_track, 150, 2).all(end => end.is_shallow and end.side == :back)
}

// Where someone with two tapes would put a point, if peg A is true and B is `apart` meters from it.
fn taped(track: Track, apart: F64, tapes: Tapes, side: Side) -> Vec {
  (a, b) = (F64(tapes.from_a) / 1e3, F64(tapes.from_b) / 1e3)
  past_a = (b * b - a * a - apart * apart) / (2.0 * apart)
  y = max(a * a - past_a * past_a, 0.0).sqrt()
  Vec { x: F64(track.straight()) / 2e6 + past_a, y: if side == :home { -y } else { y } }
}

test "the readings, rounded as they are printed, lead back to the mark" (
  lap: Lap,
  radius: Radius,
  lanes: Lanes,
  event: Event,
  zones: ZoneRule,
) {
  track = Track(lap, radius, lanes)
  for mark in event.lines()
      .flat_map(line => Course(track, event, zones, :in_lanes).marks_on(line)) {
    (inside, outside) = square_ends(track, mark.lane, mark.spot)
    expect_leads_back(track, inside)
    expect_leads_back(track, outside)
  }

  for way in Way.all {
    curve = Course(track, event, zones, way).curve else continue
    for edge in 0..=lanes.count {
      expect_leads_back(track, curve.end_at(track.line_radius(edge)))
    }
  }
}

fn expect_leads_back(track: Track, end: End) {
  (reading, point) = (reading_for(track, end), end.point(track))
  if not reading.is_shallow {
    // Each rounding can move a mark by 0.5 mm / sin 12°. The sheet rounds A to B too, for a third.
    exact = F64(track.straight()) / 1e6
    for (apart, most) in [(exact, 0.005), (exact.round_to(3), 0.0073)] {
      expect taped(track, apart, reading.tapes, reading.side).distance_to(point) < most
    }
  }

  // The check is never more than a quarter circle or half a straight away, so it is never shallow.
  joint = point_at(track, end.lane, reading.check.joint.spot(), end.radius)
  expect joint.distance_to(point).is_near(F64(reading.check.length) / 1e3, 0.000501)
  if reading.check.length > 0 { expect (joint.cross(point) > 0.0) == reading.check.is_past }
}
