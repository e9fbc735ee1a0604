import ./fixtures { course_for, opening_track }
import ./ovals { oval_of }
import ./track { Lanes, Lap, Radius }

fn names(course: Course) -> Text { course.lines().map(line => line.name()).join(", ") }

test "a break line comes where the runners reach it, and a curved start is the start" {
  expect names(course_for(1, 1500, :curved_start)) == "Start"
  expect names(course_for(1, 800, :break_after_one)) == "Start, Break line"
  expect names(course_for(2, 200, :break_after_one))
    == "Start, Break line, Zone 1 opens, Zone 1 closes"
  expect names(course_for(3, 200, :break_after_three))
    == "Start, Zone 1 opens, Zone 1 closes, Break line, Zone 2 opens, Zone 2 closes"
}

test "a curve needs a whole lap left" {
  expect course_for(1, 200, :curved_start).way() == :curved_start
  expect course_for(1, 200, :curved_start, opening_track.with_lap(200_001)).obstacle
    == :less_than_a_lap

  // From 246 m, lane 1 has 35 mm of bend B to run. From 245 m, its first bend is A.
  expect course_for(1, 246, :break_after_one).way() == :break_after_one
  expect course_for(1, 245, :break_after_one).obstacle == :less_than_a_lap

  // This race has no bend at all.
  expect course_for(1, 30, :break_after_three).obstacle == :less_than_a_lap
}

test "a relay whose break line falls in a zone has the marks of one in lanes" {
  refused = course_for(8, 50, :break_after_one)
  expect refused.obstacle == :in_zone(1) and refused.way() == :in_lanes
  expect refused.lines() == refused.event.lines()
  for line in refused.lines() {
    expect refused.marks_on(line) == course_for(8, 50, :in_lanes).marks_on(line)
  }

  expect course_for(8, 50, :break_after_two).obstacle == :in_zone(3)
  expect course_for(8, 50, :curved_start).obstacle is none
}

test "a break line is in a zone even if only its outer lanes are" {
  // Lane 1 breaks after 54.035 m, and the line's tip is 0.440 m on. These zones open at 55 m and
  // close at 54 m.
  expect course_for(6, 65, :break_after_one, opening_track.with_lap(195_000)).obstacle is none
  expect course_for(8, 44, :break_after_one, opening_track.with_lap(176_000)).obstacle is none

  // With these bends it breaks after 54.821 m, and after 54.004 m.
  expect course_for(6, 65, :break_after_one, Track(195_000, 17_250, opening_track.lanes)).obstacle
    == :in_zone(1)
  expect course_for(8, 44, :break_after_one, Track(176_000, 16_990, opening_track.lanes)).obstacle
    == :in_zone(1)
}

// What lane 1 has left, in millimeters, found by counting the ends of bends back to its start.
fn left_at_curve(track: Track, event: Event, way: Way) -> F64 {
  (oval, distance) = (oval_of(track, 1), F64(event.runners * event.leg) * 1e3)
  bends = way.bends else return distance
  var bend_ends = oval.straight - oval.lap()
  while bend_ends < distance { bend_ends += oval.lap() / 2.0 }
  bend_ends - F64(bends) * oval.lap() / 2.0
}

fn expect_fair(track: Track, event: Event, zones: ZoneRule, way: Way) {
  (course, first) = (Course(track, event, zones, way), oval_of(track, 1))
  left = left_at_curve(track, event, way)
  expect (course.obstacle == :less_than_a_lap) == (left < F64(track.lap))
  curve = course.curve else return
  expect (F64(curve.left) / 1e3).is_near(left, 0.001)
  for lane in 1..=track.lanes.count {
    (oval, freed) = (oval_of(track, lane), F64(curve.place_in(lane)) / 1e3)
    from = oval.point(freed, oval.radius)
    (straight, along) = first.taut_string(from, first.left_beside(from, near: left))
    for line in course.lines().filter(line => course.left_at(line) >= curve.left) {
      in_lane = F64(course.place_of(line, lane)) / 1e3 - freed
      expect in_lane >= 0.0
      expect (in_lane + straight + along).is_near(F64(course.left_at(line)) / 1e3, 0.5)
    }
  }
}

test "in her lane and then along a taut string, every runner has as far to go" (
  lap: Lap,
  radius: Radius,
  lanes: Lanes,
  event: Event,
  zones: ZoneRule,
) {
  for way in Way.all.filter(way => way != :in_lanes) {
    expect_fair(Track(lap, radius, lanes), event, zones, way)
    expect_fair(Track(lap, radius, lanes), Event { leg: 10_000 }, zones, way)
  }
}

// Whether the painted break line and a zone share any ground, judged lane by lane in millimeters.
fn overlaps(track: Track, left: F64, opens: F64, closes: F64) -> Bool {
  first = oval_of(track, 1)
  for lane in 1..=track.lanes.count {
    oval = oval_of(track, lane)
    curve = [oval.edge, oval.radius, oval.edge + F64(track.lanes.width)].map(
      out => oval.left_beside(first.unwound(left, out), near: oval.level_with(first, left))
    )
    zone = [opens, closes].map(end => if end >= left {
      curve[1] + end - left
    } else {
      oval.level_with(first, end)
    })

    if curve[0] > zone[1] and curve[2] < zone[0] { return true }
  }

  false
}

test "as a break line slides through a zone, it is refused just while the two overlap" {
  (event, zones) = (Event { runners: 8, leg: 60 }, each(ZoneRule.all))
  opens = if zones == :twenty { 430e3 } else { 440e3 }

  // The bend grows from 38 m to 73 m, and by millimeters as its end leaves the zone.
  for radius in List.filled_by(220, i => 12_000 + 50 * i) + List.filled_by(20, i => 22_078 + i) {
    track = opening_track.with_radius(radius)
    course = Course(track, event, zones, :break_after_one)
    is_in_zone = overlaps(track, left_at_curve(track, event, :break_after_one), opens, 410e3)
    expect course.obstacle == if is_in_zone { some(Obstacle.in_zone(1)) } else { none }
    expect course.lines() == course.lines().sorted_by(line => -course.left_at(line))
  }
}
