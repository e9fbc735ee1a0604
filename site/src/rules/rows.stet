// Marks as they are written down, on the screen and on paper. Every length is in meters.
import fields
import ./course { Course }
import ./event { Line }
import ./lengths { Micrometers, is_rounded_from, read_back, shown, shown_fine }
import ./marks { Mark, is_on_track, wheeled, wheeled_from_level }
import ./tapes { Check, reading_for }
import ./track { Lane }

// `side`, `check` and `is_shallow` are the inside end's. They serve for the whole of a square mark,
// which is shallow if either end is.
pub data MarkRow {
  lane: Lane,
  stagger: Text,
  side: Text,
  inside_a: Text,
  inside_b: Text,
  check: Text,
  is_shallow: Bool,
  outside_side: Text,
  outside_a: Text,
  outside_b: Text,
  outside_check: Text,
  is_outside_shallow: Bool,
  full_laps: Int,
}

pub MarkRow is fields.Fields

// Each number in a row reads back as that of its own tape, to its own end of the mark.
spec fn is_written_from(row: MarkRow, course: Course, mark: Mark) -> Bool {
  inside = reading_for(course.track, course.ends_of(mark).0)
  outside = reading_for(course.track, course.ends_of(mark).1)
  row.lane == mark.lane
    and row.full_laps == mark.full_laps
    and read_back(row.inside_a) == inside.tapes.from_a
    and read_back(row.inside_b) == inside.tapes.from_b
    and read_back(row.outside_a) == outside.tapes.from_a
    and read_back(row.outside_b) == outside.tapes.from_b
    and row.side == (if inside.side == :home { "home" } else { "back" })
    and row.outside_side == (if outside.side == :home { "home" } else { "back" })
    and row.check == check_words(inside.check)
    and row.outside_check == check_words(outside.check)
    and row.is_outside_shallow == outside.is_shallow
    and row.is_shallow
      == if course.is_curved(mark.line) {
        inside.is_shallow
      } else {
        inside.is_shallow or outside.is_shallow
      }
}

pub fn mark_rows(course: Course, line: Line) -> List<MarkRow> {
  require course.has_line(line)
  claim result.size == course.track.lanes.count
  claim every i, row in result { row.lane == i + 1 }

  // What is written down is a mark that leaves its lane just the right distance to run.
  spec fair = course.marks_on(line)
  claim every i, row in result {
    is_written_from(row, course, fair[i])
      and is_on_track(course.track, fair[i])
      and wheeled(course.track, fair[i]) == course.place_of(line, row.lane)
  }

  // Its stagger is what a wheel would read up to it, from the place that is level with lane 1's.
  claim every i, row in result {
    is_rounded_from(
      row.stagger,
      wheeled_from_level(course.track, fair[0], row.lane) - wheeled(course.track, fair[i]),
    )
  }

  course.marks_on(line).map(mark => row_for(course, mark, course.stagger(line, mark.lane)))
}

fn row_for(course: Course, mark: Mark, ahead: Micrometers) -> MarkRow {
  claim is_written_from(result, course, mark)
  claim if ahead >= -500 { is_rounded_from(result.stagger, ahead) }

  ends = course.ends_of(mark)
  (inside, outside) = (reading_for(course.track, ends.0), reading_for(course.track, ends.1))
  MarkRow {
    lane: mark.lane,
    stagger: shown_fine(ahead),
    side: inside.side.name,
    inside_a: shown(inside.tapes.from_a),
    inside_b: shown(inside.tapes.from_b),
    check: check_words(inside.check),
    is_shallow: inside.is_shallow or (outside.is_shallow and not course.is_curved(mark.line)),
    outside_side: outside.side.name,
    outside_a: shown(outside.tapes.from_a),
    outside_b: shown(outside.tapes.from_b),
    outside_check: check_words(outside.check),
    is_outside_shallow: outside.is_shallow,
    full_laps: mark.full_laps,
  }
}

fn check_words(check: Check) -> Text {
  if check.length == 0 { return "on {check.joint.letter}" }
  "{shown(check.length)} {if check.is_past { "past" } else { "before" }} {check.joint.letter}"
}

// Where a stagger carries a start over the finish line, whoever counts the laps needs to know.
pub fn lap_warning(rows: [MarkRow]) -> Text? {
  claim (result is none) == every a in rows {
    every b in rows { a.full_laps == b.full_laps }
  }

  first = try rows.first()
  if rows.all(row => row.full_laps == first.full_laps) { return none }
  counts = rows.map(row => "{row.full_laps}").join(", ")
  "The lanes don’t all pass the finish line equally often before the end. From lane 1 out: {counts}."
}
