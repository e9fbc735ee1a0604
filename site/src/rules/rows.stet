// Marks as they are written down, on the screen and on paper. Every length is in meters.
import fields
import ./course { Course }
import ./event { Line }
import ./lengths { Micrometers, is_rounded_from, read_back, shown, shown_fine }
import ./marks { Mark, is_on_track, level_with, wheeled, wheeled_from_level }
import ./tapes { Check, reading_for }
import ./track { Lane, Track }

pub data MarkRow {
  lane: Lane,
  stagger: Text,
  side: Text,
  inside_a: Text,
  inside_b: Text,
  outside_a: Text,
  outside_b: Text,
  check: Text,
  is_shallow: Bool,
  full_laps: Int,
}

pub MarkRow is fields.Fields

// Each number in a row reads back as that of its own tape, to its own end of the mark.
spec fn is_written_from(row: MarkRow, track: Track, mark: Mark) -> Bool {
  reading = reading_for(track, mark.lane, mark.spot)
  row.lane == mark.lane
    and row.full_laps == mark.full_laps
    and read_back(row.inside_a) == reading.inside.from_a
    and read_back(row.inside_b) == reading.inside.from_b
    and read_back(row.outside_a) == reading.outside.from_a
    and read_back(row.outside_b) == reading.outside.from_b
    and row.side == (if reading.side == :home { "home" } else { "back" })
    and row.check == check_words(reading.check)
    and row.is_shallow == reading.is_shallow
}

pub fn mark_rows(course: Course, line: Line) -> List<MarkRow> {
  require course.has_line(line)
  claim result.size == course.track.lanes.count
  claim every i, row in result { row.lane == i + 1 }

  // What is written down is a mark that leaves its lane just the right distance to run.
  spec fair = course.marks_on(line)
  claim every i, row in result {
    is_written_from(row, course.track, fair[i])
      and is_on_track(course.track, fair[i])
      and wheeled(course.track, fair[i]) == course.place_of(line, row.lane)
  }

  // Its stagger is what a wheel would read up to it, from the place that is level with lane 1's.
  claim every i, row in result {
    is_rounded_from(
      row.stagger,
      wheeled_from_level(course.track, fair[0], row.lane) - wheeled(course.track, fair[i]),
    )
  }

  course.marks_on(line).map(mark => {
    level = level_with(course.track, mark.lane, line, course.left_at(line))
    row_for(course.track, mark, level - course.place_of(line, mark.lane))
  })
}

fn row_for(track: Track, mark: Mark, ahead: Micrometers) -> MarkRow {
  claim is_written_from(result, track, mark)
  claim if ahead >= -500 { is_rounded_from(result.stagger, ahead) }

  reading = reading_for(track, mark.lane, mark.spot)
  MarkRow {
    lane: mark.lane,
    stagger: shown_fine(ahead),
    side: reading.side.name,
    inside_a: shown(reading.inside.from_a),
    inside_b: shown(reading.inside.from_b),
    outside_a: shown(reading.outside.from_a),
    outside_b: shown(reading.outside.from_b),
    check: check_words(reading.check),
    is_shallow: reading.is_shallow,
    full_laps: mark.full_laps,
  }
}

fn check_words(check: Check) -> Text {
  if check.length == 0 { return "on {check.joint.letter}" }
  "{shown(check.length)} {if check.is_past { "past" } else { "before" }} {check.joint.letter}"
}

// Where a stagger carries a start over the finish line, whoever counts the laps needs to know.
pub fn lap_warning(rows: [MarkRow]) -> Text? {
  claim (result is none) == every a in rows {
    every b in rows { a.full_laps == b.full_laps }
  }

  first = try rows.first()
  if rows.all(row => row.full_laps == first.full_laps) { return none }
  counts = rows.map(row => "{row.full_laps}").join(", ")
  "The lanes don’t all pass the finish line equally often before the end. From lane 1 out: {counts}."
}
