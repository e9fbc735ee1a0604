// Chooses which events the track is marked for.
import widgets/dialog { Dialog }
import ../rules/event {
  Event, Program, ZoneRule, in_order, longest_race, most_runners, shortest_leg,
}
import ../state/document
import ../state/selection
import ./number_field { Entry, EntryField }

const usual_races = [50, 60, 80, 100, 150, 200, 300, 400, 600, 800, 1500].map(leg => Event { leg })
const usual_relays = [50, 100, 200, 400].map(leg => Event { runners: 4, leg })

pub view EventsDialog(on.close) {
  // An event of one's own stays on offer after it is unticked, so that it can be ticked again.
  var offered = Program(usual_races + usual_relays + selection.events)

  fn add(race: Event) {
    @offered.add(race)
    document.change(it => it.program.add(race))
    selection.choose_event(race)
  }

  <Dialog aria-label="Events" class="events-dialog" on.close={on.close()}>
    <h2>"Events"</h2>
    <p class="muted">"A new event is run in lanes. Change that above its table."</p>
    <div class="event-choices">
      for race in in_order(@offered.events) key race.name() { <EventChoice race={race}/> }
    </div>
    <OwnEvent on.add={add(value)}/>
    <ZoneChoices/>
    <footer><button class="primary" on.click={on.close()}>"Done"</button></footer>
  </Dialog>
}

view EventChoice(race: Event) {
  <label>
    <input
      type="checkbox"
      checked={selection.events.has(race)}
      on.change={document.change(it => if checked {
        it.program.add(race)
      } else {
        it.program.remove(race)
      })}
    />
    {race.name()}
  </label>
}

view OwnEvent(on.add: Event) {
  var runners = Entry("Runners", 1, 1, most_runners, unit: :count)
  var leg = Entry("Each runs", 75, shortest_leg, longest_race, unit: :whole_meters)

  live is_too_long = (@runners.amount(), @leg.amount()) is (some(count), some(meters))
    and count * meters > longest_race

  fn add() {
    (some(count), some(meters)) = (@runners.check(), @leg.check()) else return
    on.add(Event { runners: count, leg: meters })
  }

  <fieldset class="own-event">
    <legend>"Another event"</legend>
    <div class="fields">
      <EntryField entry={edit @runners}/>
      <EntryField entry={edit @leg}/>
      <button disabled={@is_too_long} on.click={add()}>"Add"</button>
    </div>
    if @is_too_long {
      <small class="danger" role="alert">"A race can be up to {longest_race} m in all."</small>
    }
  </fieldset>
}

view ZoneChoices() {
  <fieldset>
    <legend>"Relay zones"</legend>
    for rule in ZoneRule.all {
      <label>
        <input
          type="radio"
          name="zones"
          checked={document.zones == rule}
          on.change={document.change(it => it.zones = rule)}
        />
        "{rule.before + rule.after} m, from {rule.before} m before the end of a leg to {rule.after} m after"
      </label>
    }
  </fieldset>
}
