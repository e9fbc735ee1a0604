// Turns a mark into the tape readings that find it on the ground.
//
// Points here are in the track's own frame. Its middle is the origin, center A is on the positive
// x axis, and the home straight is below that axis, so the finish line is directly below A.
import ./lengths { Micrometers, Millimeters, fine_to_meters, to_meters, to_millimeters }
import ./marks { Section, Spot, spot_with_left }
import ./track { Lane, Track }
import ./vec { Vec, pi }

// Below this angle, a millimeter on one tape slides the mark by more than five along its lane.
const least_crossing_degrees = 12.0

pub fn center_a(track: Track) -> Vec { Vec { x: fine_to_meters(track.straight()) / 2.0, y: 0.0 } }

pub fn center_b(track: Track) -> Vec { -center_a(track) }

// The point that is level with a lane's spot, and `radius` out from the line between the centers.
pub fn point_at(track: Track, lane: Lane, spot: Spot, radius: Millimeters) -> Vec {
  (along, out) = (fine_to_meters(spot.along), to_meters(radius))
  swept = along / to_meters(track.measuring_radius(lane))
  match spot.section {
    :bend_a => center_a(track) + Vec.toward(swept - pi / 2.0) * out
    :back_straight => center_a(track) + Vec { x: -along, y: out }
    :bend_b => center_b(track) + Vec.toward(swept + pi / 2.0) * out
    :home_straight => center_b(track) + Vec { x: along, y: -out }
  }
}

// One end of a mark: the point of a painted edge, `radius` out, that is level with a lane's spot.
pub data End { lane: Lane, spot: Spot, radius: Millimeters }

pub fn End.point(self, track: Track) -> Vec { point_at(track, @lane, @spot, @radius) }

// The two ends of a line that is square across a lane: on its inside edge, and on its outside edge.
pub fn square_ends(track: Track, lane: Lane, spot: Spot) -> (End, End) {
  inside = End { lane, spot, radius: track.line_radius(lane - 1) }
  (inside, End { ..inside, radius: track.line_radius(lane) })
}

pub fn ends_of(track: Track, lane: Lane, spot: Spot) -> (Vec, Vec) {
  (inside, outside) = square_ends(track, lane, spot)
  (inside.point(track), outside.point(track))
}

// The point that is `radius` out, beside a runner who has this much left in her lane.
pub fn point_with_left(track: Track, lane: Lane, left: Micrometers, radius: Millimeters) -> Vec {
  spot = if left > 0 { spot_with_left(track, lane, left).0 } else { Joint.finish.spot() }
  point_at(track, lane, spot, radius)
}

// Where a runner in the middle of a lane is, with this much of the race left.
pub fn runner_at(track: Track, lane: Lane, left: Micrometers) -> Vec {
  inside = point_with_left(track, lane, left, track.line_radius(lane - 1))
  outside = point_with_left(track, lane, left, track.line_radius(lane))
  (inside + outside) / 2.0
}

// A line across the track where a bend meets a straight, named for the section that it begins.
pub table Joint | letter: Str | begins: Section {
  finish        | "F"         | :bend_a
  back_start    | "C"         | :back_straight
  back_end      | "D"         | :bend_b
  home_start    | "E"         | :home_straight
}

pub fn Joint.spot(self) -> Spot { Spot { section: @begins, along: 0 } }

// Where it meets the track's inside edge, and its outside edge.
pub fn Joint.edges(self, track: Track) -> (Vec, Vec) {
  (point_at(track, 1, @spot(), track.radius), point_at(track, 1, @spot(), track.outer_radius()))
}

table joints_around(section: Section) -> (Joint, Joint) {
  :bend_a        => (:finish, :back_start)
  :back_straight => (:back_start, :back_end)
  :bend_b        => (:back_end, :home_start)
  :home_straight => (:home_start, :finish)
}

// Two tapes meet at two points, one on each side of the line through the centers.
pub type Side = home | back

pub type TapeLength = Millimeters where it >= 0
pub data Tapes { from_a: TapeLength, from_b: TapeLength }

// A third, straight tape to a mark's end, from where the nearer joint crosses that edge.
pub data Check { joint: Joint, is_past: Bool, length: TapeLength }

pub data Reading {
  tapes: Tapes,
  side: Side,
  check: Check,

  // Near the top of a bend the two tapes almost lie on each other, and only the check is exact.
  is_shallow: Bool,
}

pub fn reading_for(track: Track, end: End) -> Reading {
  point = end.point(track)
  Reading {
    tapes: tapes_to(track, point),
    side: if point.y < 0.0 { :home } else { :back },
    check: check_for(track, end),
    is_shallow: is_shallow(track, point),
  }
}

fn tapes_to(track: Track, point: Vec) -> Tapes {
  Tapes {
    from_a: to_millimeters(center_a(track).distance_to(point)),
    from_b: to_millimeters(center_b(track).distance_to(point)),
  }
}

pub fn is_shallow(track: Track, point: Vec) -> Bool {
  hardly_cross(center_a(track), center_b(track), point)
}

// Whether the tapes from two places to a point almost lie in one line.
pub fn hardly_cross(first: Vec, second: Vec, point: Vec) -> Bool {
  crossing = (point - first).angle_with(point - second).to_degrees()
  min(crossing, 180.0 - crossing) < least_crossing_degrees
}

fn check_for(track: Track, end: End) -> Check {
  (behind, ahead) = joints_around(end.spot.section)
  is_past = 2 * end.spot.along <= end.spot.section.length(track, end.lane)
  joint = if is_past { behind } else { ahead }
  from = point_at(track, end.lane, joint.spot(), end.radius)
  Check { joint, is_past, length: to_millimeters(from.distance_to(end.point(track))) }
}
