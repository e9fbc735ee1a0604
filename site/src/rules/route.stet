// The shortest route to the finish that never goes inside lane 1's measuring line. It is straight
// until it just touches that line, which it always does on a bend, and then follows it.
import ./lengths { Micrometers, Millimeters, fine_to_meters, to_meters, to_micrometers }
import ./marks { Mark }
import ./track { Track }
import ./vec { Vec, pi }

// Of its `length`, the first `straight` is run before it touches.
pub data Route { length: Micrometers, straight: Micrometers }

// The route from the point that is level with a mark, and `radius` out.
pub fn route_from(track: Track, mark: Mark, radius: Millimeters) -> Route {
  require radius >= track.measuring_radius(1)

  (along, out) = (fine_to_meters(mark.spot.along), to_meters(radius))
  (inner, apart) = (to_meters(track.measuring_radius(1)), fine_to_meters(track.straight()))
  from = if mark.spot.section.is_bend() {
    Vec.toward(along / to_meters(track.measuring_radius(mark.lane))) * out
  } else {
    Vec { x: out, y: along - apart }
  }

  // From late in a bend, she can see past its end, and makes for the next one.
  skips_a_bend = touch(from, inner).angle > pi
  touched = touch(if skips_a_bend { Vec { x: -from.x, y: -from.y - apart } } else { from }, inner)
  bends = mark.bends_left() - if skips_a_bend { 1 } else { 0 }
  Route {
    length: bends * track.lap_in(1) / 2 + to_micrometers(touched.distance - touched.angle * inner),
    straight: to_micrometers(touched.distance),
  }
}

// A straight line touches a bend after `distance` meters, and `angle` radians round it.
data Touch { distance: F64, angle: F64 }

// Here the bend's center is the origin, and the bend begins on the positive x axis.
fn touch(from: Vec, radius: F64) -> Touch {
  // For a point on the bend itself, rounding can leave this a hair below zero.
  distance = max(from.dot(from) - radius * radius, 0.0).sqrt()
  Touch { distance, angle: from.angle() + distance.atan2(radius) }
}
