// Where things are in the track's own frame: its centers, the ends of marks, runners and joints.
//
// Its middle is the origin, center A is on the positive x axis, and the home straight is below that
// axis, so the finish line is directly below A. Points are in meters.
import ./lengths { Micrometers, Millimeters, fine_to_meters, to_meters }
import ./marks { Section, Spot, spot_with_left }
import ./track { Lane, Track }
import ./vec { Vec, pi }

pub fn center_a(track: Track) -> Vec { Vec { x: fine_to_meters(track.straight()) / 2.0, y: 0.0 } }

pub fn center_b(track: Track) -> Vec { -center_a(track) }

// The point that is level with a lane's spot, and `radius` out from the line between the centers.
pub fn point_at(track: Track, lane: Lane, spot: Spot, radius: Millimeters) -> Vec {
  (along, out) = (fine_to_meters(spot.along), to_meters(radius))
  swept = along / to_meters(track.measuring_radius(lane))
  match spot.section {
    :bend_a => center_a(track) + Vec.toward(swept - pi / 2.0) * out
    :back_straight => center_a(track) + Vec { x: -along, y: out }
    :bend_b => center_b(track) + Vec.toward(swept + pi / 2.0) * out
    :home_straight => center_b(track) + Vec { x: along, y: -out }
  }
}

// One end of a mark: the point of a painted edge, `radius` out, that is level with a lane's spot.
pub data End { lane: Lane, spot: Spot, radius: Millimeters }

pub fn End.point(self, track: Track) -> Vec { point_at(track, @lane, @spot, @radius) }

// The two ends of a line that is square across a lane: on its inside edge, and on its outside edge.
pub fn square_ends(track: Track, lane: Lane, spot: Spot) -> (End, End) {
  inside = End { lane, spot, radius: track.line_radius(lane - 1) }
  (inside, End { ..inside, radius: track.line_radius(lane) })
}

// The point that is `radius` out, beside a runner who has this much left in her lane.
pub fn point_with_left(track: Track, lane: Lane, left: Micrometers, radius: Millimeters) -> Vec {
  spot = if left > 0 { spot_with_left(track, lane, left).0 } else { Joint.finish.spot() }
  point_at(track, lane, spot, radius)
}

// Where a runner in the middle of a lane is, with this much of the race left.
pub fn runner_at(track: Track, lane: Lane, left: Micrometers) -> Vec {
  inside = point_with_left(track, lane, left, track.line_radius(lane - 1))
  outside = point_with_left(track, lane, left, track.line_radius(lane))
  (inside + outside) / 2.0
}

// A line across the track where a bend meets a straight, named for the section that it begins.
pub table Joint | letter: Str | begins: Section {
  finish        | "F"         | :bend_a
  back_start    | "C"         | :back_straight
  back_end      | "D"         | :bend_b
  home_start    | "E"         | :home_straight
}

pub fn Joint.spot(self) -> Spot { Spot { section: @begins, along: 0 } }

// Where it meets the track's inside edge, and its outside edge.
pub fn Joint.edges(self, track: Track) -> (Vec, Vec) {
  (point_at(track, 1, @spot(), track.radius), point_at(track, 1, @spot(), track.outer_radius()))
}
