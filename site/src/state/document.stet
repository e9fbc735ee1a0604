// The design that is being worked on, with its history. It is saved in the browser at each change.
import storage
import extra/undo
import widgets/toasts
import ../rules/course { Course }
import ../rules/design { Design }
import ../rules/event { Event }
import ../rules/layout { Layout }
import ../rules/samples

// After another tab's change, Undo here would erase that tab's work.
live saved = storage.slot("design", samples.first_design(), on.outside_change: forget_history())
live settled = @saved.value
var history = undo.History<Design>.new()

// During a drag this is shown in place of the settled layout. Any other change ends the drag.
var draft: Layout? = none

pub live design = Design { ..@settled, layout: @draft else @settled.layout }
pub live layout = @design.layout
pub live track = @layout.track
pub live zones = @settled.zones
pub live verdict = @layout.verdict()
pub live fits = @verdict.is_fit()
pub live can_undo = @history.can_undo()
pub live can_redo = @history.can_redo()

task report_unreadable {
  run while @saved.is_unreadable

  toasts.show("The saved design couldn’t be read, so this is a sample.", kind: :error, duration: 0s)
}

pub fn course_of(event: Event) -> Course {
  Course(@track, event, @zones, @settled.program.way_of(event))
}

// Makes a change as one step of Undo.
pub fn change(make_change: fn(edit Design)) {
  @draft = none
  var next = copy @settled
  make_change(edit next)
  if next == @settled { return }
  @history.record(@settled)
  @saved.set(next)
}

pub fn begin_draft() { @draft = @settled.layout }

// Works the draft out afresh from the settled layout, unless it has been dropped.
pub fn revise_draft(revised: fn(Layout) -> Layout) {
  if @draft is not none { @draft = revised(@settled.layout) }
}

pub fn settle_draft() {
  drafted = @draft else return
  change(it => it.layout = drafted)
}

pub fn drop_draft() { @draft = none }

// During a drag, what Undo takes back is the drag.
pub fn step_back() {
  if @draft.take() is not none { return }
  var earlier = copy @settled
  if @history.undo(edit earlier) { @saved.set(earlier) }
}

pub fn step_forward() {
  @draft = none
  var later = copy @settled
  if @history.redo(edit later) { @saved.set(later) }
}

fn forget_history() {
  @draft = none
  @history.clear()
}
