// Here a runner knows only her own start, the paint and what she is told. A place in her lane is
// the micrometers that a wheel would read from there to the end of the race.
import ./event { Event, Way }
import ./fixtures { course_for }
import ./track { Lane, Lanes, Lap, Radius, Track }

// The first place after `from` that is a whole number of `period`s from `like`.
fn next_after(from: Int, like: Int, period: Int) -> Int {
  from - 1 - (from - 1 - like).floor_mod(period)
}

fn after_a_bend(track: Track, lane: Lane, from: Int) -> Int {
  next_after(from, track.straight(), track.straight() + track.bend(lane))
}

fn bends_told(briefing: Briefing) -> Int? {
  (try briefing.words.strip_prefix("Run in lanes for ")).cut(' ').0.to_int()
}

// Unless she is told otherwise, she breaks as soon as she reaches the line.
fn time_told(briefing: Briefing, lane: Lane) -> Int {
  warning = briefing.warning else return 1
  times = warning.cut_text("From lane 1 out: ").1 else panic("the warning names no lanes")
  match times.replace(".", "").split_text(", ").list()[lane - 1] {
    "first" => 1
    "second" => 2
    else => panic("the warning names no time for lane {lane}")
  }
}

fn expect_fair_if_obeyed(course: Course) {
  curve = course.curve else return
  (track, briefing) = (course.track, briefing_for(course))
  expect_no_more_said_than_needed(course, briefing)
  for lane in 1..=track.lanes.count {
    (start, line) = (course.place_of(:start, lane), course.place_of(:break_line, lane))
    var place = start
    if bends_told(briefing) is some(bends) {
      for _ in 0..bends { place = after_a_bend(track, lane, place) }

      // In lane 1 the line is at the very end of the bend.
      place = next_after(place + 1, line, track.lap_in(lane))
    } else {
      for _ in 0..time_told(briefing, lane) { place = next_after(place, line, track.lap_in(lane)) }
    }

    expect (start - place + curve.route_in(lane).length - course.event.distance()).abs() <= 10
  }
}

// Bends are counted wherever all lanes share the first, and nobody is warned for nothing.
fn expect_no_more_said_than_needed(course: Course, briefing: Briefing) {
  track = course.track
  first_bend_ends = after_a_bend(track, 1, course.event.distance())
  bends_after = first_bend_ends / (track.straight() + track.bend(1))
  is_shared = course.marks_on(:start).all(
    start => course.place_of(:start, start.lane)
      > bends_after * (track.straight() + track.bend(start.lane)) + track.straight()
  )

  expect bends_told(briefing) == if is_shared { course.wanted.bends } else { none }
  if briefing.warning is some(warning) { expect not is_shared and warning.contains("second") }
}

const breaks: List<Way> = [:break_after_one, :break_after_two, :break_after_three]

test "runners who do as they are told all run the race's distance" (
  lap: Lap,
  radius: Radius,
  lanes: Lanes,
  event: Event,
) {
  for way in breaks {
    expect_fair_if_obeyed(Course(Track(lap, radius, lanes), event, :twenty, way))
  }
}

test "they do so wherever on the lap the race starts" {
  track = Track(150_000, 11_000, Lanes { count: 4, width: 1_000 })
  for leg in 750..900 {
    for way in breaks { expect_fair_if_obeyed(course_for(1, leg, way, track)) }
  }
}

test "starting on the break line isn't reaching it" {
  // Lane 2 starts just a lap before its break. A lap 1 mm shorter puts it behind the line.
  for (lap, times) in [(199_049, "second, first, first."), (199_048, "second, second, first.")] {
    track = Track(lap, 16_856, Lanes { count: 3, width: 1_100 })
    course = course_for(1, 650, :break_after_three, track)
    run = course.place_of(:start, 2) - course.place_of(:break_line, 2)
    expect (run == track.lap_in(2)) == (lap == 199_049)
    expect briefing_for(course).warning?.ends_with("out: {times}") == true
    expect_fair_if_obeyed(course)
  }
}
