// A break line or a curved start: the curve from which the shortest route to the finish is equally
// long everywhere.
//
// A place on it is given as what a measuring wheel would read from there to the end of the race,
// if it stayed in its lane.
import ./event { Line }
import ./lengths { Micrometers, Millimeters }
import ./marks { level_with, mark_with_left }
import ./route { Route, route_from }
import ./track { Lane, Track }
import ./track_frame { End, point_with_left }
import ./vec { Vec }

// `left` is what lane 1 has to run from it. With a lap, every route touches before the finish.
pub data Curve { track: Track, line: Line, left: Micrometers } where left >= track.lap * 1000

// Where the curve is `radius` out, as a place in a lane.
pub fn Curve.crossing(self, lane: Lane, radius: Millimeters) -> Micrometers {
  spec level = level_with(@track, lane, @line, @left)
  claim 0 < result <= level
  claim if radius <= @track.measuring_radius(1) { result == level }
  claim if radius >= @track.measuring_radius(1) {
    (@route_at(lane, result, radius).length - @left).abs() <= 10
  }

  // Inside lane 1's measuring line, it goes square to the edge.
  var ahead = 0, behind = level_with(@track, lane, @line, @left)
  if radius < @track.measuring_radius(1) { return behind }

  // Outside it no formula gives the place, but the route only gets shorter as one goes forward.
  while radius > @track.measuring_radius(1) and behind - ahead > 1 {
    middle = (ahead + behind) / 2
    if @route_at(lane, middle, radius).length < @left { ahead = middle } else { behind = middle }
  }

  if (@route_at(lane, behind, radius).length - @left).abs() > 10 {
    panic("a route's length has no jumps, so some place has the one that is wanted")
  }

  behind
}

fn Curve.route_at(self, lane: Lane, place: Micrometers, radius: Millimeters) -> Route {
  route_from(@track, mark_with_left(@track, lane, @line, place), radius)
}

// Where it crosses a lane's measuring line, which is where that lane's runner is set free.
pub fn Curve.place_in(self, lane: Lane) -> Micrometers {
  @crossing(lane, @track.measuring_radius(lane))
}

pub fn Curve.route_in(self, lane: Lane) -> Route {
  @route_at(lane, @place_in(lane), @track.measuring_radius(lane))
}

// Where it is `radius` out. Two lanes that share an edge get the very same point for it.
pub fn Curve.end_at(self, radius: Millimeters) -> End {
  End { lane: 1, spot: mark_with_left(@track, 1, @line, @crossing(1, radius)).spot, radius }
}

// Where a lane's runner is, with this much of the race left. She keeps to her own measuring line up
// to the curve, and takes the shortest route from there.
pub fn Curve.runner_at(self, lane: Lane, left: Micrometers) -> Vec {
  run_free = @left - left
  if run_free <= 0 { return @on_measuring_line(lane, @place_in(lane) - run_free) }
  straight = @route_in(lane).straight
  if run_free >= straight { return @on_measuring_line(1, left) }
  from = @on_measuring_line(lane, @place_in(lane))
  from + (@on_measuring_line(1, @left - straight) - from) * (F64(run_free) / F64(straight))
}

fn Curve.on_measuring_line(self, lane: Lane, place: Micrometers) -> Vec {
  point_with_left(@track, lane, place, @track.measuring_radius(lane))
}
