// A race in which everyone runs at one speed, to show that they all reach the finish together.
import ../rules/event { Event }
import ../rules/lengths { Micrometers, fine_to_meters }
import ./selection

// A race is sped up to take this long, so that a long one isn't dull and a short one is seen.
const meters_per_second = 40.0
const fewest_seconds = 3.0
const most_seconds = 15.0

data Race { event: Event, left: Micrometers }

var race: Race? = none

// How much every runner has left of the chosen event, if that is being run.
pub live left = if @race is some(found) and found.event == selection.chosen_event {
  some(found.left)
} else {
  none
}

pub action run(chosen: Event) {
  restart if running

  seconds =
    (fine_to_meters(chosen.distance()) / meters_per_second).clamp(fewest_seconds, most_seconds)
  @race = Race { event: chosen, left: chosen.distance() }
  await sleep(600ms)

  began = await Window.next_frame()
  loop {
    share_left = 1.0 - (await Window.next_frame() - began) / 1e3 / seconds
    @race = Race {
      event: chosen,
      left: (F64(chosen.distance()) * share_left).to_int_clamped(low: 0),
    }

    if share_left <= 0.0 { break }
  }

  await sleep(2.5s)
  @race = none
}

pub fn stop() {
  run.stop()
  @race = none
}
