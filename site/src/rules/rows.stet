// Marks as they are written down, on the screen and on paper. Every length is in meters.
import fields
import ./event { Event, Line, ZoneRule }
import ./lengths { shown, shown_fine }
import ./marks { marks_on, stagger }
import ./tapes { Check, reading_for }
import ./track { Lane, Track }

pub data MarkRow {
  lane: Lane,
  stagger: Text,
  side: Text,
  inside_a: Text,
  inside_b: Text,
  outside_a: Text,
  outside_b: Text,
  check: Text,
  is_shallow: Bool,
  full_laps: Int,
}

pub MarkRow is fields.Fields

pub fn mark_rows(track: Track, event: Event, line: Line, zones: ZoneRule) -> List<MarkRow> {
  require event.has_line(line)
  claim result.size == track.lanes.count
  claim every i, row in result { row.lane == i + 1 }

  marks = marks_on(track, event, line, zones)
  marks.map(mark => {
    reading = reading_for(track, mark.lane, mark.spot)
    MarkRow {
      lane: mark.lane,
      stagger: shown_fine(stagger(track, marks[0], mark.lane)),
      side: reading.side.name,
      inside_a: shown(reading.inside.from_a),
      inside_b: shown(reading.inside.from_b),
      outside_a: shown(reading.outside.from_a),
      outside_b: shown(reading.outside.from_b),
      check: check_words(reading.check),
      is_shallow: reading.is_shallow,
      full_laps: mark.full_laps,
    }
  })
}

fn check_words(check: Check) -> Text {
  if check.length == 0 { return "on {check.joint.letter}" }
  "{shown(check.length)} {if check.is_past { "past" } else { "before" }} {check.joint.letter}"
}

// Where a stagger carries a start over the finish line, whoever counts the laps needs to know.
pub fn lap_warning(rows: [MarkRow]) -> Text? {
  first = try rows.first()
  if rows.all(row => row.full_laps == first.full_laps) { return none }
  counts = rows.map(row => "{row.full_laps}").join(", ")
  "The lanes don’t all pass the finish line equally often before the end. From lane 1 out: {counts}."
}
