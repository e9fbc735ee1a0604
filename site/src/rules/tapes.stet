// Turns the end of a mark into the tape readings that find it on the ground. Points here are in the
// track's own frame.
import ./lengths { Millimeters, to_millimeters }
import ./marks { Section }
import ./track { Track }
import ./track_frame { End, Joint, center_a, center_b, point_at }
import ./vec { Vec }

// Below this angle, a millimeter on one tape slides the mark by more than five along its lane.
const least_crossing_degrees = 12.0

table joints_around(section: Section) -> (Joint, Joint) {
  :bend_a        => (:finish, :back_start)
  :back_straight => (:back_start, :back_end)
  :bend_b        => (:back_end, :home_start)
  :home_straight => (:home_start, :finish)
}

// Two tapes meet at two points, one on each side of the line through the centers.
pub type Side = home | back

pub type TapeLength = Millimeters where it >= 0
pub data Tapes { from_a: TapeLength, from_b: TapeLength }

// A third, straight tape to a mark's end, from where the nearer joint crosses that edge.
pub data Check { joint: Joint, is_past: Bool, length: TapeLength }

pub data Reading {
  tapes: Tapes,
  side: Side,
  check: Check,

  // Near the top of a bend the two tapes almost lie on each other, and only the check is exact.
  is_shallow: Bool,
}

pub fn reading_for(track: Track, end: End) -> Reading {
  point = end.point(track)
  Reading {
    tapes: tapes_to(track, point),
    side: if point.y < 0.0 { :home } else { :back },
    check: check_for(track, end),
    is_shallow: is_shallow(track, point),
  }
}

fn tapes_to(track: Track, point: Vec) -> Tapes {
  Tapes {
    from_a: to_millimeters(center_a(track).distance_to(point)),
    from_b: to_millimeters(center_b(track).distance_to(point)),
  }
}

pub fn is_shallow(track: Track, point: Vec) -> Bool {
  hardly_cross(center_a(track), center_b(track), point)
}

// Whether the tapes from two places to a point almost lie in one line.
pub fn hardly_cross(first: Vec, second: Vec, point: Vec) -> Bool {
  crossing = (point - first).angle_with(point - second).to_degrees()
  min(crossing, 180.0 - crossing) < least_crossing_degrees
}

fn check_for(track: Track, end: End) -> Check {
  (behind, ahead) = joints_around(end.spot.section)
  is_past = 2 * end.spot.along <= end.spot.section.length(track, end.lane)
  joint = if is_past { behind } else { ahead }
  from = point_at(track, end.lane, joint.spot(), end.radius)
  Check { joint, is_past, length: to_millimeters(from.distance_to(end.point(track))) }
}
