// How an event is run: the choice, and what came of it.
import ../rules/course { Course, Obstacle }
import ../rules/event { Way }
import ../state/document

pub view WayChoice(course: Course) {
  <label class="way-choice screen-only">
    "How it’s run"
    <select
      value={course.wanted}
      on.change={document.change(it => it.program.choose_way(course.event, value))}
    >
      for way in Way.all { <option value={way.name}>{way.label}</option> }
    </select>
  </label>
}

pub view WayNote(course: Course) {
  <p class="way muted">{way_words(course.way())}</p>
  if course.obstacle is some(obstacle) {
    <p class="alert warning">
      "“{course.wanted.label}” was chosen, but {obstacle_words(obstacle)}. "
      "So the {course.event.name()} is marked in lanes."
    </p>
  }
}

fn way_words(way: Way) -> Text {
  if way.bends is some(bends) {
    "Run in lanes for {bends.with_noun("bend", "bends")}, up to the break line, and then with no lanes."
  } else if way == :curved_start {
    "Run from a curved start, with no lanes."
  } else {
    "Run in lanes all the way."
  }
}

table obstacle_words(obstacle: Obstacle) -> Text {
  :less_than_a_lap => "lane 1 has less than a lap left at the curve"
  :in_zone(zone)   => "the break line falls in zone {zone}"
}
