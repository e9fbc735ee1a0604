import ./course { Course }
import ./event { Event, ZoneRule }
import ./marks { Mark }
import ./track { Lanes, Lap, Radius }

// How far it is round to the finish line from a point, worked out from the coordinates alone.
fn meters_to_finish(track: Track, lane: Lane, point: Vec) -> (F64, F64) {
  lanes = track.lanes
  offset = if lane == 1 { lanes.first_offset } else { lanes.other_offset }
  radius = F64(track.radius + (lane - 1) * lanes.width + offset) / 1e3
  half = F64(track.straight()) / 2e6
  lap = 4.0 * half + 2.0 * pi * radius
  left = if point.x >= half {
    lap - radius * (point.x - half).atan2(-point.y)
  } else if point.x <= -half {
    2.0 * half + radius * (-half - point.x).atan2(-point.y)
  } else if point.y > 0.0 {
    2.0 * half + pi * radius + point.x + half
  } else {
    half - point.x
  }

  (left, lap)
}

// How many millimeters a race from this point is off by. A point on the finish line may be taken
// for either end of the lap, so whole laps are left to the claims.
fn error_from(track: Track, mark: Mark, point: Vec, meters: F64) -> F64 {
  (left, lap) = meters_to_finish(track, mark.lane, point)
  laps = (meters - left) / lap
  (laps - laps.round()).abs() * lap * 1e3
}

test "both ends of every start and zone line leave the right distance, with the true pi" (
  lap: Lap,
  radius: Radius,
  lanes: Lanes,
  event: Event,
  zones: ZoneRule,
) {
  track = Track(lap, radius, lanes)
  for mark in event.lines()
      .flat_map(line => Course(track, event, zones, :in_lanes).marks_on(line)) {
    meters = F64(event.left_at(mark.line, zones)) / 1e6
    ends = square_ends(track, mark.lane, mark.spot)
    (inside, outside) = (ends.0.point(track), ends.1.point(track))
    expect error_from(track, mark, inside, meters) < 0.5
    expect error_from(track, mark, outside, meters) < 0.5
    expect inside.distance_to(outside).is_near(F64(lanes.width) / 1e3, 1e-9)
  }
}
