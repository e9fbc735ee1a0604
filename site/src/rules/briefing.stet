// What the runners are told about how an event is run.
import ./course { Course, Obstacle }

pub data Briefing { words: Text, warning: Text? = none }

pub fn briefing_for(course: Course) -> Briefing {
  if course.way().bends is some(bends) {
    Briefing {
      words: "Run in lanes for {bends.with_noun("bend", "bends")}, up to the break line, and then with no lanes.",
    }
  } else if course.way() == :curved_start {
    Briefing { words: "Run from a curved start, with no lanes." }
  } else {
    Briefing {
      words: "Run in lanes all the way.",
      warning: course.obstacle.map(obstacle => why_in_lanes(course, obstacle)),
    }
  }
}

fn why_in_lanes(course: Course, obstacle: Obstacle) -> Text {
  "“{course.wanted.label}” was chosen, but {obstacle_words(obstacle)}. So the {course.event.name()} is marked in lanes."
}

table obstacle_words(obstacle: Obstacle) -> Text {
  :less_than_a_lap => "lane 1 has less than a lap left at the curve"
  :in_zone(zone)   => "the break line falls in zone {zone}"
}
