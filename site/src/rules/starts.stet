// Which events share their start marks, so that the Sheet gives those only once.
import ./course { Course }
import ./event { Event }

// The distance isn't enough to go by. A break line or a curved start moves the outer lanes' marks,
// and even with one lane, a curve isn't painted where a square mark is.
fn start_alike(a: Course, b: Course) -> Bool {
  a.event.distance() == b.event.distance()
    and a.track == b.track
    and a.is_curved(:start) == b.is_curved(:start)
    and a.marks_on(:start) == b.marks_on(:start)
}

// The event whose start marks serve for the course at a position, or none if that needs its own.
pub fn start_lender(courses: [Course], at: Int) -> Event? {
  require 0 <= at < courses.size

  // It is an earlier event, which has a table of its own, so nobody is sent on twice.
  claim if result is some(lender) {
    any earlier in 0..at {
      courses[earlier].event == lender
        and start_alike(courses[earlier], courses[at])
        and every before in 0..earlier { not start_alike(courses[before], courses[earlier]) }
    }
  }

  // No start is printed a second time.
  claim (result is none)
    == every earlier in 0..at { not start_alike(courses[earlier], courses[at]) }

  courses[..at].first_where(earlier => start_alike(earlier, courses[at]))?.event
}

// Nobody is sent to a table that isn't there, or to paint that isn't where her own would be.
pub proof fn lent_starts_are_true(courses: [Course], at: Int) {
  require 0 <= at < courses.size
  claim if start_lender(courses, at) returns some(lender) {
    any earlier in 0..at {
      courses[earlier].event == lender
        and start_lender(courses, earlier) is none
        and lender.runners * lender.leg == courses[at].event.runners * courses[at].event.leg
        and is_painted_for(courses[earlier], courses[at])
    }
  }

  if courses[..at].find_where(earlier => start_alike(earlier, courses[at])) is some(first) {
    prove is_painted_for(courses[first], courses[at])
    prove start_lender(courses, first) is none
  }
}

// In every lane, the lender's start has the borrower's own mark, ends and stagger.
spec fn is_painted_for(lender: Course, borrower: Course) -> Bool {
  lender.marks_on(:start) == borrower.marks_on(:start) and every mark in borrower.marks_on(:start) {
    lender.ends_of(mark) == borrower.ends_of(mark)
      and lender.stagger(:start, mark.lane) == borrower.stagger(:start, mark.lane)
  }
}

// Events of one distance that are marked the same way always share, whatever was chosen for them.
pub proof fn like_events_share(a: Course, b: Course) {
  require a.track == b.track, a.way() == b.way()
  require a.event.runners * a.event.leg == b.event.runners * b.event.leg
  require a == Course(a.track, a.event, a.zones, a.wanted)
  require b == Course(b.track, b.event, b.zones, b.wanted)
  claim if start_alike(a, b) returns is_alike { is_alike }

  prove a.curve == b.curve
}
