// How an event is run: the choice, and what came of it.
import ../rules/briefing { briefing_for }
import ../rules/course { Course }
import ../rules/event { Way }
import ../state/document

pub view WayChoice(course: Course) {
  <label class="way-choice screen-only">
    "How it’s run"
    <select
      value={course.wanted}
      on.change={document.change(it => it.program.choose_way(course.event, value))}
    >
      for way in Way.all { <option value={way.name}>{way.label}</option> }
    </select>
  </label>
}

pub view WayNote(course: Course) {
  live briefing = briefing_for(course)

  <p class="way muted">{@briefing.words}</p>
  if @briefing.warning is some(warning) { <p class="alert warning">{warning}</p> }
}
