// The tape readings for one of an event's lines, with a row for each lane.
import extra/data_table { Column, column }
import ../rules/course { Course }
import ../rules/event { Event, Line }
import ../rules/rows { MarkRow, lap_warning, mark_rows }
import ../state/selection

const lane_columns: List<Column> = [
  column("lane", "Lane", sortable: false),
  column("stagger", "Stagger", sortable: false, numeric: true),
]

// The inside end's side and check serve for the whole of a square mark.
const square_columns: List<Column> = lane_columns
  + [column("inside.side", "Side", sortable: false)]
  + tape_columns("inside", "Inside")
  + tape_columns("outside", "Outside")
  + [column("inside.check", "Check", sortable: false, numeric: true)]

const curve_columns: List<Column> =
  lane_columns + end_columns("inside", "Inside") + end_columns("outside", "Outside")

fn end_columns(end: Str, title: Str) -> List<Column> {
  side = column("{end}.side", "{title} side", sortable: false)
  check =
    column("{end}.check", "{title} check", sortable: false, numeric: true, cell_class: "check")
  [side] + tape_columns(end, title) + [check]
}

fn tape_columns(end: Str, title: Str) -> List<Column> {
  [
    column("{end}.from_a", "{title} from A", sortable: false, numeric: true, cell_class: "from-a"),
    column("{end}.from_b", "{title} from B", sortable: false, numeric: true, cell_class: "from-b"),
  ]
}

// With `picks_lane`, a click on a row chooses the mark whose tapes are drawn on the plan.
pub view MarkTable(course: Course, line: Line, picks_lane: Bool = false) {
  live marks = mark_rows(course, line)
  live columns = if course.is_curved(line) { curve_columns } else { square_columns }
  live table = data_table.table(@marks, row => "{row.lane}", @columns)

  <data_table.Table
    table={@table}
    label="{course.event.name()}: {line.name()}"
    cards={false}
    class="readings"
    class.curved={course.is_curved(line)}
  >
    view cell(row, field) {
      match field {
        "lane" if picks_lane => <LaneButton row={row}/>
        "inside.check" if row.is_flagged_at(row.inside) => <strong>"▲ {row.inside.check}"</strong>
        "outside.check" if row.is_flagged_at(row.outside) => <strong>
          "▲ {row.outside.check}"
        </strong>
        else => "{@table.cell_text(row, field)}"
      }
    }
  </data_table.Table>
  if line == :start { <LapWarning marks={@marks}/> }
}

// This stands in for a start table whose marks are those of an earlier event.
pub view SharedStart(course: Course, lender: Event) {
  <p class="shared-start">"Use the start marks of the {lender.name()}."</p>
  <LapWarning marks={mark_rows(course, :start)}/>
}

view LapWarning(marks: [MarkRow]) {
  if lap_warning(marks) is some(warning) { <p class="alert warning">{warning}</p> }
}

view LaneButton(row: MarkRow) {
  <button
    class="plain row-link"
    aria-label="Lane {row.lane}"
    aria-current={if row.lane == selection.lane { "true" } else { none }}
    on.click={selection.choose_lane(row.lane)}
  >
    "{row.lane}"
  </button>
}

pub view ReadingKey(has_curve: Bool) {
  <dl class="key">
    <dt>"Stagger"</dt>
    <dd>"How far the mark is ahead of lane 1’s, along its own lane’s measuring line."</dd>
    <dt>"Inside, outside"</dt>
    <dd>"The two ends of the line across the lane, in meters from each bend center."</dd>
    <dt>"Side"</dt>
    <dd>"Two tapes meet in two places. Home is the side of A and B that has the finish line."</dd>
    <dt>"Check"</dt>
    <dd>
      "A straight tape to the inside end, from where line C, D, E or F crosses that same edge."
      if has_curve { " A curve has one to each end." }
    </dd>
    <dt>"▲"</dt>
    <dd>
      "The two tapes almost lie on each other here, so a small slip moves the mark a long way. "
      "Find it on the lane’s painted edge by the check, and square the line across from there"
      if has_curve { ", unless it’s a curve." } else { "." }
    </dd>
    if has_curve {
      <dt>"Curves"</dt>
      <dd>
        "Don’t square a break line or a curved start across. Find each end on its own "
        "edge, by its own side and tapes, or by its own check if it has a ▲. In lane 1, paint square "
        "from the inside edge out to the measuring line. From there, paint one smooth curve through "
        "all the other ends. A stagger is to where the curve crosses the lane’s measuring line."
      </dd>
    }
  </dl>
}
