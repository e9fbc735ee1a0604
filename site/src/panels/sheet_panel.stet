// Everything that is needed on the field, in the order that it is set out. This is what is printed.
import icons { Icon }
import extra/data_table { Column, column }
import ../plan/verdict { verdict_words }
import ../rules/lengths { shown, shown_fine, to_meters }
import ../rules/setting_out { Tie, has_shallow_ends, line_rows, pegs, tied_corners }
import ../rules/starts { start_lender }
import ../state/camera
import ../state/document
import ../state/selection
import ./mark_table { MarkTable, ReadingKey, SharedStart }
import ./way { WayNote }

const line_columns: List<Column> = [
  column("line", "Line", sortable: false),
  column("radius", "Radius", sortable: false, numeric: true),
  column("diagonal", "Diagonal", sortable: false, numeric: true),
]

pub view SheetPanel() {
  <Summary/>
  <Pegs/>
  <Lines/>
  <Marks/>
}

action print_sheet() {
  skip if running

  camera.show_all()
  await next_draw()
  Window.print()
}

view Summary() {
  live track = document.track
  live lanes = @track.lanes

  <section>
    <header>
      <h2>"A {to_meters(@track.lap)} m track with {@lanes.count.with_noun("lane", "lanes")}"</h2>
      <button class="primary screen-only" on.click={print_sheet()}>
        <Icon name={icons.printer}/>"Print"
      </button>
    </header>
    <p id="summary">
      "Lanes are {to_meters(@lanes.width)} m wide. Distance is measured "
      "{to_meters(@lanes.first_offset)} m out in lane 1, and {to_meters(@lanes.other_offset)} m out in any other. "
      "Keep {to_meters(document.layout.margin)} m clear round the outside. Every race is run "
      "counterclockwise, and ends at line F."
    </p>
    if not document.fits {
      <p class="alert danger">"{verdict_words(document.verdict)}. Don’t set it out as it is."</p>
    }
  </section>
}

fn tie_words(tie: Tie) -> Text { "{shown(tie.length)} m from corner {tie.corner}" }

view Pegs() {
  live centers = pegs(document.layout)

  <section class="together">
    <h2>"1. Peg the bend centers"</h2>
    <dl id="pegs" class="figures">
      for peg in @centers key peg.name {
        <div><dt>"Peg {peg.name}"</dt><dd>{peg.ties.map(tie_words).join(", ")}</dd></div>
      }
      <div><dt>"From A to B"</dt><dd>"{shown_fine(document.track.straight())} m"</dd></div>
    </dl>
    <div id="tied-corners">
      for tied in tied_corners(document.layout.boundary, @centers) {
        <p>"Corner {tied.corner} is {tie_words(tied.before)} and {tie_words(tied.after)}."</p>
      }
    </div>
    <p class="muted">
      "The plan shows where the tapes meet. Then move B until its distance from A is exact, since every lap depends on that."
    </p>
    if @centers.any(peg => peg.is_shallow) {
      <p class="alert warning">
        "▲ A peg’s two tapes almost lie in one line, so a small slip moves it a long way. "
        "Add a corner to the fence beside the track, and measure from that."
      </p>
    }
  </section>
}

view Lines() {
  live table = data_table.table(line_rows(document.track), row => row.line, line_columns)

  <section class="together">
    <h2>"2. Paint the lane lines"</h2>
    <p class="muted">
      "Swing each radius round A and round B, and join the bends with straights. A bend ends where "
      "the tape from the other center reads the diagonal. Those ends make lines C, D, E and F."
    </p>
    <data_table.Table table={@table} label="Lane lines" cards={false} id="lines"/>
    if has_shallow_ends(document.track) {
      <p class="alert warning">
        "▲ The straights are so short that a small slip in a diagonal moves a bend’s end a long way. "
        "Use one diagonal to find F, and run one straight string from there through A for all of F and C. "
        "Make D and E parallel to that, through B."
      </p>
    }
  </section>
}

view Marks() {
  live courses = selection.events.map(race => document.course_of(race))

  if not @courses.is_empty() {
    <section class="together">
      <h2>"3. Paint the marks"</h2>
      <ReadingKey has_curve={@courses.any(course => course.curve is not none)}/>
    </section>
  }

  for at, course in @courses key course.event.name() {
    for line in course.lines() key line.name() {
      <section class="together sheet-marks">
        <h3>"{course.event.name()}: {line.name()}"</h3>
        if line == :start { <WayNote course={course}/> }
        if line == :start and start_lender(@courses, at) is some(lender) {
          <SharedStart course={course} lender={lender}/>
        } else {
          <MarkTable course={course} line={line}/>
        }
      </section>
    }
  }
}
