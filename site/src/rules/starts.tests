import ./event { Way, ZoneRule }
import ./fixtures { course_for, opening_track }
import ./rows { mark_rows }
import ./track { Lanes, Lap, Radius, Track }

// For each course, the event that it is sent to, or "own".
fn lenders(courses: [Course]) -> Text {
  List.filled_by(courses.size, at => start_lender(courses, at)?.name() else "own").join(", ")
}

test "every later event of a distance is sent to the first" {
  expect lenders([
    course_for(1, 200), course_for(1, 400), course_for(4, 50), course_for(2, 200),
    course_for(4, 100), course_for(3, 133),
  ]) == "own, own, 200 m, 400 m, 400 m, own"
  expect lenders([course_for(2, 200), course_for(4, 100), course_for(8, 50)])
    == "own, 2 × 200 m, 2 × 200 m"
}

test "events of one distance share a start only with those that are run the same way" {
  (first, second) = (each(Way.all), each(Way.all))
  expect lenders([
    course_for(1, 800, first),
    course_for(2, 400, second),
    course_for(4, 200, second),
  ]) == if first == second { "own, 800 m, 800 m" } else { "own, own, 2 × 400 m" }
}

test "an event whose choice is set aside shares with those in lanes" {
  refused = course_for(8, 50, :break_after_one)
  expect refused.obstacle == :in_zone(1)
  expect lenders([course_for(1, 400), refused]) == "own, 400 m"
  expect lenders([course_for(1, 400, :break_after_one), refused]) == "own, own"
}

test "with one lane, a break doesn't move the start, but a curve does" {
  track = opening_track.with_lanes(Lanes { count: 1 })
  courses = [
    course_for(1, 800, :in_lanes, track),
    course_for(2, 400, :break_after_one, track),
    course_for(4, 200, :curved_start, track),
  ]

  expect lenders(courses) == "own, 800 m, own"
}

test "events that are a lap apart keep their own starts, even with one lane" {
  track = opening_track.with_lanes(Lanes { count: 1 })
  expect lenders([course_for(1, 200, :in_lanes, track), course_for(1, 400, :in_lanes, track)])
    == "own, own"
}

// A leg of an eight-runner relay.
type Eighth = Int where 30 <= it <= 1_250

test "on any track, an event is sent to the first of its distance that would print its rows" (
  lap: Lap,
  radius: Radius,
  lanes: Lanes,
  zones: ZoneRule,
  eighth: Eighth,
  ways: (Way, Way, Way, Way),
) {
  track = Track(lap, radius, lanes)
  courses = [(1, ways.0), (2, ways.1), (4, ways.2), (8, ways.3)].map(
    ((runners, way)) => Course(track, Event { runners, leg: eighth * 8 / runners }, zones, way)
  )

  tables = courses.map(course => (course.is_curved(:start), mark_rows(course, :start)))
  for at, table in tables {
    first = tables.find(table) else panic("it is one of them")
    expect start_lender(courses, at) == if first < at { some(courses[first].event) } else { none }
  }
}
