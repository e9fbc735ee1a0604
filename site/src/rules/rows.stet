// Marks as they are written down, on the screen and on paper. Every length is in meters.
import fields
import ./course { Course }
import ./event { Line }
import ./lengths { Micrometers, is_rounded_from, read_back, shown, shown_fine }
import ./marks { Mark, is_on_track, wheeled, wheeled_from_level }
import ./tapes { Check, Reading, reading_for }
import ./track { Lane }

// The readings that find one end of a mark.
pub data WrittenEnd { side: Text, from_a: Text, from_b: Text, check: Text, is_shallow: Bool }
pub WrittenEnd is fields.Fields

pub data MarkRow {
  lane: Lane,
  stagger: Text,
  inside: WrittenEnd,
  outside: WrittenEnd,
  is_curved: Bool,
  full_laps: Int,
}

pub MarkRow is fields.Fields

// Whether the check to one of its ends has a ▲. Each end of a curve is found by itself, but a
// square mark is squared across from one check, so either end can call for that.
pub fn MarkRow.is_flagged_at(self, end: WrittenEnd) -> Bool {
  if @is_curved { end.is_shallow } else { @inside.is_shallow or @outside.is_shallow }
}

// Each number in a row reads back as that of its own tape, to its own end of the mark.
spec fn is_written_from(row: MarkRow, course: Course, mark: Mark) -> Bool {
  inside = reading_for(course.track, course.ends_of(mark).0)
  outside = reading_for(course.track, course.ends_of(mark).1)
  row.lane == mark.lane
    and row.full_laps == mark.full_laps
    and reads_back_as(row.inside, inside)
    and reads_back_as(row.outside, outside)
    and if course.is_curved(mark.line) {
      row.is_flagged_at(row.inside) == inside.is_shallow
        and row.is_flagged_at(row.outside) == outside.is_shallow
    } else {
      row.is_flagged_at(row.inside) == (inside.is_shallow or outside.is_shallow)
    }
}

spec fn reads_back_as(end: WrittenEnd, reading: Reading) -> Bool {
  read_back(end.from_a) == reading.tapes.from_a
    and read_back(end.from_b) == reading.tapes.from_b
    and end.side == (if reading.side == :home { "home" } else { "back" })
    and end.check == check_words(reading.check)
    and end.is_shallow == reading.is_shallow
}

pub fn mark_rows(course: Course, line: Line) -> List<MarkRow> {
  require course.has_line(line)
  claim result.size == course.track.lanes.count
  claim every i, row in result { row.lane == i + 1 }

  // What is written down is a mark that leaves its lane just the right distance to run.
  spec fair = course.marks_on(line)
  claim every i, row in result {
    is_written_from(row, course, fair[i])
      and is_on_track(course.track, fair[i])
      and wheeled(course.track, fair[i]) == course.place_of(line, row.lane)
  }

  // Its stagger is what a wheel would read up to it, from the place that is level with lane 1's.
  claim every i, row in result {
    is_rounded_from(
      row.stagger,
      wheeled_from_level(course.track, fair[0], row.lane) - wheeled(course.track, fair[i]),
    )
  }

  course.marks_on(line).map(mark => row_for(course, mark, course.stagger(line, mark.lane)))
}

fn row_for(course: Course, mark: Mark, ahead: Micrometers) -> MarkRow {
  claim is_written_from(result, course, mark)
  claim if ahead >= -500 { is_rounded_from(result.stagger, ahead) }

  (inside, outside) = course.ends_of(mark)
  MarkRow {
    lane: mark.lane,
    stagger: shown_fine(ahead),
    inside: written(reading_for(course.track, inside)),
    outside: written(reading_for(course.track, outside)),
    is_curved: course.is_curved(mark.line),
    full_laps: mark.full_laps,
  }
}

fn written(reading: Reading) -> WrittenEnd {
  claim reads_back_as(result, reading)

  WrittenEnd {
    side: reading.side.name,
    from_a: shown(reading.tapes.from_a),
    from_b: shown(reading.tapes.from_b),
    check: check_words(reading.check),
    is_shallow: reading.is_shallow,
  }
}

fn check_words(check: Check) -> Text {
  if check.length == 0 { return "on {check.joint.letter}" }
  "{shown(check.length)} {if check.is_past { "past" } else { "before" }} {check.joint.letter}"
}

// Where a stagger carries a start over the finish line, whoever counts the laps needs to know.
pub fn lap_warning(rows: [MarkRow]) -> Text? {
  claim (result is none) == every a in rows {
    every b in rows { a.full_laps == b.full_laps }
  }

  first = try rows.first()
  if rows.all(row => row.full_laps == first.full_laps) { return none }
  counts = rows.map(row => "{row.full_laps}").join(", ")
  "The lanes don’t all pass the finish line equally often before the end. From lane 1 out: {counts}."
}
