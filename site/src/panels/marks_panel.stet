// One event's starts and relay zones, as tape readings.
import icons { Icon }
import ../rules/course { Course }
import ../rules/event { Event }
import ../state/playback
import ../state/selection
import ./events_dialog { EventsDialog }
import ./mark_table { MarkTable, ReadingKey }
import ./way { WayChoice, WayNote }

pub view MarksPanel() {
  var is_choosing = false

  <section>
    <div class="chips" role="group" aria-label="Events">
      for race in selection.events key race.name() {
        <button
          aria-pressed={selection.chosen_event == race}
          on.click={selection.choose_event(race)}
        >
          {race.name()}
        </button>
      }
      <button class="ghost" on.click={@is_choosing = true}>
        <Icon name={icons.list_checks}/>"Events…"
      </button>
    </div>
  </section>
  if @is_choosing { <EventsDialog on.close={@is_choosing = false}/> }
  if selection.course is some(course) {
    <section>
      <header>
        <h2>"{course.event.name()}: {selection.line.name()}"</h2>
        <RunButton chosen={course.event}/>
      </header>
      <WayChoice course={course}/>
      <WayNote course={course}/>
      if course.lines().size > 1 { <LineButtons course={course}/> }
      <MarkTable course={course} line={selection.line} picks_lane={true}/>
    </section>
    <section><ReadingKey has_curve={course.curve is not none}/></section>
  } else {
    <section>
      <p class="empty">"There are no events yet. Choose some to get their marks."</p>
    </section>
  }
}

view LineButtons(course: Course) {
  <div class="chips" role="group" aria-label="Lines">
    for line in course.lines() key line.name() {
      <button
        class="small"
        aria-pressed={selection.line == line}
        on.click={selection.choose_line(line)}
      >
        if line.zone() is some(zone) { <span class="swatch zone-color-{zone % 3}"></span> }
        {line.name()}
      </button>
    }
  </div>
}

view RunButton(chosen: Event) {
  <button
    class="primary"
    on.click={if playback.left is none { playback.run(chosen) } else { playback.stop() }}
  >
    if playback.left is none {
      <Icon name={icons.play}/> "Run it"
    } else {
      <Icon name={icons.square}/> "Stop"
    }
  </button>
}
