import test_tabs { BrowserTab, css, role }
import ../helpers {
  add_event, choose_way, design_with, enter, load, open_marks, open_page, rows_of, text_of,
  use_rectangle, use_sample,
}
import ../rules/course { Course }
import ../rules/event { Event, Program, Way }
import ../rules/fixtures { notched_field }
import ../rules/rows { MarkRow, WrittenEnd, lap_warning, mark_rows }
import ../rules/samples
import ../rules/track { Lanes, Track }

with test_tabs

fn open_sheet() -> BrowserTab {
  tab = open_page()
  use_sample(tab, "Soccer field")
  tab.click("Track")
  enter(tab, "Lanes", "2")
  enter(tab, "Lane 1", "0.3")
  tab.click("Sheet")
  tab
}

test "the sheet sets out the pegs and the lines" {
  tab = open_sheet()
  expect tab.is_visible("A 250 m track with 2 lanes") and tab.count(css(".alert")) == 0
  expect text_of(tab, "#summary").starts_with(
    "Lanes are 1.22 m wide. Distance is measured 0.3 m out in lane 1, and 0.2 m out in any other. Keep 1 m clear"
  )

  // The straight is 125 - 23.3 pi, which puts each peg 34.0996 m from an end and 34 m from a side.
  expect tab.texts(css("#pegs dd")) == [
    "48.154 m from corner 2, 48.154 m from corner 3",
    "48.154 m from corner 4, 48.154 m from corner 1",
    "51.801 m",
  ]

  expect rows_of(tab, "#lines") == [
    "Inside of lane 1 23.000 56.677",
    "Outside of lane 1 24.220 57.183",
    "Outside of lane 2 25.440 57.711",
  ]
}

test "a track of one lane has just two lane lines" {
  tab = open_page()
  enter(tab, "Lanes", "1")
  expect text_of(tab, "#verdict") == "Fits, with 8.367 m to spare"
  tab.click("Sheet")
  expect tab.is_visible("A 200 m track with 1 lane")
  expect rows_of(tab, "#lines")
    == ["Inside of lane 1 17.000 49.008", "Outside of lane 1 18.100 49.400"]
}

test "a peg's two tapes belong to the corners that are named" {
  tab = open_page()
  tab.click("Sheet")

  // A is at (78.092, 44.335), and B is at (33.908, 31.665).
  expect tab.texts(css("#pegs dd"))[..2] == [
    "32.212 m from corner 5, 32.401 m from corner 6",
    "39.781 m from corner 6, 37.028 m from corner 7",
  ]
}

test "each corner that a peg is taped from is located once, from the corners before and after it" {
  tab = open_page()
  tab.click("Sheet")
  expect tab.texts(css("#tied-corners p")).map(it => it.first_bytes(8))
    == ["Corner 5", "Corner 6", "Corner 7"]
  load(tab, design_with(notched_field()))
  tab.click("Sheet")
  tab.set_printing(true)
  expect tab.texts(css("#pegs dd"))[0] == "40.373 m from corner 2, 39.635 m from corner 3"
  expect tab.texts(css("#tied-corners p")) == [
    "Corner 1 is 60.000 m from corner 6 and 100.000 m from corner 2.",
    "Corner 2 is 100.000 m from corner 1 and 59.000 m from corner 3.",
    "Corner 3 is 59.000 m from corner 2 and 1.000 m from corner 4.",
    "Corner 6 is 99.000 m from corner 5 and 60.000 m from corner 1.",
  ]
}

test "the sheet has one start for each lane of each event, and every zone" {
  tab = open_sheet()
  headings = tab.texts(css(".sheet-marks h3"))
  expect headings.filter(heading => heading.ends_with("Start"))
    == ["60 m: Start", "100 m: Start", "200 m: Start", "400 m: Start", "4 × 100 m: Start"]
  expect headings.size == 11 and headings[10] == "4 × 100 m: Zone 3 closes"
  expect tab.texts(css(".readings td:first-child")).join("") == "12".repeat(10)
  expect text_of(tab, ".shared-start") == "Use the start marks of the 400 m."
}

test "the sheet of a track that doesn't fit says so, on paper too" {
  tab = open_page()
  tab.click("400 m")
  tab.click("Sheet")
  expect tab.is_visible("Print")
  tab.set_printing(true)
  expect text_of(tab, ".alert.danger").ends_with("over the boundary. Don’t set it out as it is.")
  expect not tab.is_visible("Print")
}

test "the sheet warns when the track is too round for its diagonals to find the bends' ends" {
  tab = open_sheet()
  tab.click("Track")
  enter(tab, "Lap length", "150")
  tab.click("Sheet")

  // The straights are 1.8 m, and the bends' radius is still 23 m.
  expect text_of(tab, ".alert").starts_with("▲ The straights are so short")
}

test "the sheet warns when no corners fix a peg, and a new corner mends that" {
  tab = open_page()
  use_rectangle(tab, "1000", "60")
  tab.click("Sheet")
  expect text_of(tab, ".alert").starts_with("▲ A peg’s two tapes almost lie in one line")
  tab.click("Field")
  tab.press_in("Add a corner after corner 1", "enter")
  tab.click("Sheet")
  expect tab.count(css(".alert")) == 0
}

fn check_cell(row: MarkRow, end: WrittenEnd) -> Text {
  if row.is_flagged_at(end) { "▲ {end.check}" } else { end.check }
}

fn square_cells_of(row: MarkRow) -> List<Text> {
  (inside, outside) = (row.inside, row.outside)
  [
    "{row.lane}",
    row.stagger,
    inside.side,
    inside.from_a,
    inside.from_b,
    outside.from_a,
    outside.from_b,
    check_cell(row, inside),
  ]
}

fn curve_cells_of(row: MarkRow) -> List<Text> {
  ends = [row.inside, row.outside].flat_map(end => [
    end.side,
    end.from_a,
    end.from_b,
    check_cell(row, end),
  ])
  ["{row.lane}", row.stagger] + ends
}

// The rules' own tests show that the rows are true. The page runs them as JavaScript, whose plain
// numbers can't hold the products that these tracks need.
test "the sheet prints just the rules' rows, under the right headings, for the extreme tracks" {
  set_time_limit(120s)
  lanes = Lanes { count: 10, width: 2_000, first_offset: 500, other_offset: 1 }
  track = each(
    Track(50_000, 5_000, lanes),
    Track(1_000_000, 5_001, lanes),
    Track(999_999, 160_000, lanes),
  )
  events = [Event { leg: 10_000 }, Event { runners: 3, leg: 333 }]
  var design = samples.first_design()
  (design.layout.track, design.program, design.zones) = (track, Program(events), :thirty)
  tab = open_page()
  load(tab, design)
  tab.click("Sheet")

  var headings = List<Text>(), cells = List<Text>(), warnings = List<Text>()
  for race in events {
    for line in race.lines() {
      rows = mark_rows(Course(track, race, :thirty, :in_lanes), line)
      headings.push("{race.name()}: {line.name()}")
      cells.append(rows.flat_map(square_cells_of))
      if line == :start and lap_warning(rows) is some(warning) { warnings.push(warning) }
    }
  }

  expect tab.texts(css(".sheet-marks h3")) == headings
  expect tab.texts(css(".sheet-marks th"))[..8] == [
    "Lane", "Stagger", "Side", "Inside from A", "Inside from B", "Outside from A", "Outside from B",
    "Check",
  ]
  expect tab.texts(css(".sheet-marks td")) == cells
  expect tab.texts(css(".sheet-marks .alert")) == warnings

  // On the 1,000 m track even lane 10, at 1,110 m a lap, passes the finish nine times in 10 km.
  expect warnings.is_empty() == (track.lap == 1_000_000)

  expect tab.texts(css("#lines th")) == ["Line", "Radius", "Diagonal"]
  expect rows_of(tab, "#lines")
    == line_rows(track).map(row => "{row.line} {row.radius} {row.diagonal}")
}

test "the sheet prints just the rules' rows for the longest events with curves, too" {
  set_time_limit(120s)
  lanes = Lanes { count: 10, width: 2_000, first_offset: 500, other_offset: 1 }
  track = Track(each(50_000, 1_000_000), each(5_000, 160_000), lanes)
  events = [
    (Event { leg: 10_000 }, Way.curved_start),
    (Event { runners: 2, leg: 5_000 }, Way.break_after_three),
  ]

  var design = samples.first_design(), cells = List<Text>()
  (design.layout.track, design.program) = (track, Program(events.map(((race, _)) => race)))
  for (race, way) in events {
    design.program.choose_way(race, way)
    course = Course(track, race, :twenty, way)
    for line in course.lines() {
      for row in mark_rows(course, line) {
        cells.append(
          if course.is_curved(line) { curve_cells_of(row) } else { square_cells_of(row) }
        )
      }
    }
  }

  tab = open_page()
  load(tab, design)
  tab.click("Sheet")
  expect tab.count(css(".readings.curved")) == 2 and tab.texts(css(".sheet-marks td")) == cells
}

// A selector for what is under one of the headings of marks.
fn under(tab: BrowserTab, heading: Str) -> Text {
  at = tab.texts(css(".sheet-marks h3")).find(heading) else panic("there is no {heading}")
  ":nth-child({at + 1} of .sheet-marks)"
}

// The last lane's stagger in the table under a heading, or the sentence that is there instead.
fn given_for(tab: BrowserTab, heading: Str) -> Text {
  text_of(tab, "{under(tab, heading)} :is(.shared-start, tr:last-child td:nth-child(2))")
}

fn toggle_event(tab: BrowserTab, name: Str) {
  tab.click("Marks")
  tab.click("Events…")
  tab.click(role(:checkbox, name))
  tab.click("Done")
}

test "the opening sheet gives the 400 m's start once, on paper too, and Marks gives it for both" {
  tab = open_page()
  tab.click("Sheet")
  for is_paper in [true, false] {
    tab.set_printing(is_paper)
    expect tab.count(css(".readings")) == 10 and given_for(tab, "400 m: Start") == "69.115"
    expect tab.texts(css("{under(tab, "4 × 100 m: Start")} > *"))
      == ["4 × 100 m: Start", "Run in lanes all the way.", "Use the start marks of the 400 m."]
    expect tab.is_visible("Use the start marks of the 400 m.")
    expect tab.texts(css(".sheet-marks:has(.readings) h3"))[4..]
      == [1, 2, 3].flat_map(n => ["4 × 100 m: Zone {n} opens", "4 × 100 m: Zone {n} closes"])
  }

  printed = tab.texts(css("{under(tab, "400 m: Start")} td"))
  tab.click("Marks")
  tab.click("4 × 100 m")
  expect tab.is_visible("4 × 100 m: Start") and tab.texts(css(".readings td")) == printed
  expect tab.count(css(".shared-start")) == 0
}

test "a relay gets its start table back when the race goes, and Undo brings back the sentence" {
  tab = open_page()
  toggle_event(tab, "400 m")
  tab.click("Sheet")
  expect given_for(tab, "4 × 100 m: Start") == "69.115"
  tab.click("Undo")
  expect given_for(tab, "4 × 100 m: Start") == "Use the start marks of the 400 m."
}

test "every sentence names the event that has the table, so nobody is sent on twice" {
  tab = open_marks()
  add_event(tab, 8, 50)
  add_event(tab, 2, 200)
  starts = ["2 × 200 m: Start", "4 × 100 m: Start", "8 × 50 m: Start"]
  tab.click("Sheet")
  for start in starts {
    expect given_for(tab, start) == "Use the start marks of the 400 m."
  }

  toggle_event(tab, "400 m")
  tab.click("Sheet")
  expect given_for(tab, starts[0]) == "69.115"
  for start in starts[1..] {
    expect given_for(tab, start) == "Use the start marks of the 2 × 200 m."
  }
}

test "each distance keeps a start table of its own" {
  tab = open_page()
  toggle_event(tab, "4 × 50 m")
  tab.click("Sheet")
  expect given_for(tab, "4 × 50 m: Start") == "Use the start marks of the 200 m."
  expect given_for(tab, "200 m: Start") == "34.558" and given_for(tab, "400 m: Start") == "69.115"
}

test "an event that shares a start keeps its warning about laps" {
  tab = open_marks()
  add_event(tab, 1, 1600)
  toggle_event(tab, "4 × 400 m")
  tab.click("Sheet")
  tab.set_printing(true)
  expect given_for(tab, "4 × 400 m: Start") == "Use the start marks of the 1600 m."
  for start in ["1600 m: Start", "4 × 400 m: Start"] {
    expect text_of(tab, "{under(tab, start)} .alert")
      == "The lanes don’t all pass the finish line equally often before the end. From lane 1 out: 7, 7, 7, 7, 7, 6."
  }
}

fn open_800_and_relay(race_way: Str, relay_way: Str) -> BrowserTab {
  tab = open_marks()
  add_event(tab, 1, 800)
  choose_way(tab, race_way)
  add_event(tab, 4, 200)
  choose_way(tab, relay_way)
  tab.click("Sheet")
  tab
}

test "events that break after the same bend share a start, and each keeps its break line" {
  tab = open_800_and_relay("Break after 3 bends", "Break after 3 bends")
  expect given_for(tab, "800 m: Start") == "52.162"
  expect given_for(tab, "4 × 200 m: Start") == "Use the start marks of the 800 m."
  expect given_for(tab, "800 m: Break line") == "0.325"
  expect given_for(tab, "4 × 200 m: Break line") == "0.325"
}

test "a relay that is run another way keeps its start table, until that choice is undone" {
  (way, stagger) = each(("Break after 3 bends", "52.162"), ("Curved start", "3.411"))
  tab = open_800_and_relay("In lanes", way)
  expect given_for(tab, "800 m: Start") == "138.230"
  expect given_for(tab, "4 × 200 m: Start") == stagger
  tab.click("Undo")
  expect given_for(tab, "4 × 200 m: Start") == "Use the start marks of the 800 m."
}

test "a relay whose choice is set aside shares a start and keeps its warning, until the lap allows it" {
  tab = open_marks()
  add_event(tab, 4, 50)
  choose_way(tab, "Curved start")
  tab.click("Track")
  enter(tab, "Lap length", "250")
  tab.click("Sheet")
  expect tab.texts(css("{under(tab, "4 × 50 m: Start")} p")) == [
    "Run in lanes all the way.",
    "“Curved start” was chosen, but lane 1 has less than a lap left at the curve. So the 4 × 50 m is marked in lanes.",
    "Use the start marks of the 200 m.",
  ]
  tab.click("Undo")
  expect given_for(tab, "4 × 50 m: Start") == "3.411"
}
