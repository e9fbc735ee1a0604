// The event, the line and the lane that are being looked at. If what was chosen has since gone, the
// nearest thing stands in for it.
import ../rules/event { Event, Line, in_order }
import ../rules/track { Lane }
import ./document

var wanted_event = Event { leg: 200 }
var wanted_line = Line.start
var wanted_lane: Lane = 4

pub live events = in_order(document.design.program.events)

pub live chosen_event: Event? = if @events.has(@wanted_event) {
  @wanted_event
} else {
  @events.first()
}

pub live course = @chosen_event.map(race => document.course_of(race))

pub live line = if @course?.has_line(@wanted_line) == true { @wanted_line } else { Line.start }

pub live lane: Lane = min(@wanted_lane, document.track.lanes.count)

pub live mark = @course.map(chosen => chosen.marks_on(@line)[@lane - 1])

pub fn choose_event(chosen: Event) { (@wanted_event, @wanted_line) = (chosen, :start) }

pub fn choose_line(chosen: Line) { @wanted_line = chosen }

pub fn choose_lane(chosen: Lane) { @wanted_lane = chosen }
