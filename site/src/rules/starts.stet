// Which events share their start marks, so that the Sheet gives those only once.
import ./course { Course }
import ./event { Event }

// The distance isn't enough to go by. A break line or a curved start moves the outer lanes' marks,
// and even with one lane, a curve isn't painted where a square mark is.
fn start_alike(a: Course, b: Course) -> Bool {
  a.event.distance() == b.event.distance()
    and a.track == b.track
    and a.is_curved(:start) == b.is_curved(:start)
    and a.marks_on(:start) == b.marks_on(:start)
}

// The event whose start marks serve for the course at a position, or none if that needs its own.
pub fn start_lender(courses: [Course], at: Int) -> Event? {
  require 0 <= at < courses.size

  courses[..at].first_where(earlier => start_alike(earlier, courses[at]))?.event
}
