// What the runners are told about how an event is run.
import ./course { Course, Obstacle }
import ./track { Lane }

pub data Briefing { words: Text, warning: Text? = none }

pub fn briefing_for(course: Course) -> Briefing {
  if course.way().bends is some(bends) {
    break_briefing(course, bends)
  } else if course.way() == :curved_start {
    Briefing { words: "Run from a curved start, with no lanes." }
  } else {
    Briefing {
      words: "Run in lanes all the way.",
      warning: course.obstacle.map(obstacle => why_in_lanes(course, obstacle)),
    }
  }
}

fn break_briefing(course: Course, bends: Int) -> Briefing {
  require course.is_curved(:break_line)

  // A stagger can carry a start past the end of lane 1's first bend, which leaves it fewer to run.
  starts = course.marks_on(:start)
  if starts.all(start => start.bends_left() == starts[0].bends_left()) {
    return Briefing {
      words: "Run in lanes for {bends.with_noun("bend", "bends")}, up to the break line, and then with no lanes.",
    }
  }

  words = "Run in lanes up to the break line, and then with no lanes."
  times = starts.map(start => time_to_break(course, start.lane))
  if not times.has(:second) { return Briefing { words } }
  listed = times.map(time => time.name).join(", ")
  Briefing {
    words,
    warning: "Take care which time each lane breaks at the line. From lane 1 out: {listed}.",
  }
}

type Time = first | second

// Whether a lane breaks the first time that it reaches the line. Starting on it isn't reaching it.
fn time_to_break(course: Course, lane: Lane) -> Time {
  require course.is_curved(:break_line)

  // She is in her lane for so many whole laps, and then just up to when she next reaches the line.
  spec lap = course.track.lap_in(lane)
  claim if course.place_of(:start, lane) returns start {
    if course.place_of(:break_line, lane) returns line {
      if result == :first { 0 < start - line <= lap } else { lap < start - line <= 2 * lap }
    }
  }

  in_lanes = course.left_at(:start) - course.left_at(:break_line)
  if in_lanes <= course.track.lap_in(lane) { :first } else { :second }
}

fn why_in_lanes(course: Course, obstacle: Obstacle) -> Text {
  "“{course.wanted.label}” was chosen, but {obstacle_words(obstacle)}. So the {course.event.name()} is marked in lanes."
}

table obstacle_words(obstacle: Obstacle) -> Text {
  :less_than_a_lap => "lane 1 has less than a lap left at the curve"
  :in_zone(zone)   => "the break line falls in zone {zone}"
}
