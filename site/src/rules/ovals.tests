// A track's lanes, worked out with the true pi and none of the rules, for tests to judge marks by.
// Every length is in millimeters.
import ./survey { span, true_pi }
import ./track { Track }
import ./vec { Vec }

// One lane. `radius` is its measuring line's, and `edge` is its inside edge's.
pub data Oval { straight: F64, radius: F64, edge: F64 }

pub fn oval_of(track: Track, lane: Int) -> Oval {
  lanes = track.lanes
  edge = F64(track.radius + (lane - 1) * lanes.width)
  Oval {
    straight: F64(track.lap) / 2.0 - true_pi * F64(track.radius + lanes.first_offset),
    radius: edge + F64(if lane == 1 { lanes.first_offset } else { lanes.other_offset }),
    edge,
  }
}

pub fn Oval.bend(self) -> F64 { true_pi * @radius }

pub fn Oval.lap(self) -> F64 { 2.0 * (@straight + @bend()) }

pub fn Oval.a(self) -> Vec { Vec { x: @straight / 2.0, y: 0.0 } }

pub fn Oval.out_from_centers(self, point: Vec) -> F64 {
  span(point, Vec { x: point.x.clamp(-@a().x, @a().x), y: 0.0 })
}

// The point that is `out` from the centers, beside a runner who has `left` to go. The track looks
// the same after half a turn, so this walks back over at most one straight and one bend.
pub fn Oval.point(self, left: F64, out: F64) -> Vec {
  rest = left.floor_mod(@lap() / 2.0)
  angle = max(rest - @straight, 0.0) / @radius
  point = Vec { x: @a().x - min(rest, @straight) - out * angle.sin(), y: -out * angle.cos() }
  if ((left - rest) / @lap() * 2.0).round().floor_mod(2.0) == 0.0 { point } else { -point }
}

// What a runner who is beside a point has left, on the lap that brings that nearest to `near`.
pub fn Oval.left_beside(self, point: Vec, near: F64) -> F64 {
  half = @a().x
  in_lap = if point.x >= half {
    @lap() - @radius * (point.x - half).atan2(-point.y)
  } else if point.x <= -half {
    @straight + @radius * (-half - point.x).atan2(-point.y)
  } else if point.y > 0.0 {
    @straight + @bend() + point.x + half
  } else {
    half - point.x
  }

  in_lap + ((near - in_lap) / @lap()).round() * @lap()
}

// How far a runner turns, in radians, in the last `left` of a race.
pub fn Oval.turning(self, left: F64) -> F64 {
  rest = left.floor_mod(@lap() / 2.0)
  ((left - rest) / @lap() * 2.0).round() * true_pi + max(rest - @straight, 0.0) / @radius
}

// What this lane has left, from the place that is level with a runner who has `left` in another.
pub fn Oval.level_with(self, other: Oval, left: F64) -> F64 {
  left + other.turning(left) * (@radius - other.radius)
}

pub fn Oval.left_at_joint(self, letter: Str) -> F64 {
  match letter {
    "F" => 0.0
    "E" => @straight
    "D" => @straight + @bend()
    "C" => 2.0 * @straight + @bend()
    else => panic("there is no line {letter}")
  }
}

pub fn Oval.crossing_degrees(self, point: Vec) -> F64 {
  angle = (point.y.atan2(point.x - @a().x) - point.y.atan2(point.x + @a().x)).abs().to_degrees()
  min(angle, 180.0 - angle)
}

// A string from a point to the finish, pulled tight round this lane: the part that is in the air,
// and the part that lies on the measuring line. The point is beside a runner who has `left` to go.
pub fn Oval.taut_string(self, from: Vec, left: F64) -> (F64, F64) {
  touches = where_it_turns(left, left - @lap() / 2.0, tried => {
    on_line = @point(tried, @radius)
    (@point(tried, 2.0 * @radius) - on_line).dot(from - on_line) > 0.0
  })

  (span(from, @point(touches, @radius)), touches)
}

// A string `left` long lies on the measuring line, from the finish back. This is where its end is,
// once that has been swung `out` from the centers with the string kept tight.
pub fn Oval.unwound(self, left: F64, out: F64) -> Vec {
  if out <= @radius { return @point(left, out) }
  in_air = where_it_turns(0.0, @lap(), tried => @out_from_centers(@string_end(left, tried)) < out)

  @string_end(left, in_air)
}

fn Oval.string_end(self, left: F64, in_air: F64) -> Vec {
  touches = @point(left - in_air, @radius)
  outward = (@point(left - in_air, 2.0 * @radius) - touches) / @radius
  touches + Vec { x: outward.y, y: -outward.x } * in_air
}

// Where something stops being true, on the way from a number where it is to one where it isn't.
fn where_it_turns(from: F64, to: F64, is_true: fn(F64) -> Bool) -> F64 {
  var yes = from, no = to
  for _ in 0..50 {
    middle = (yes + no) / 2.0
    if is_true(middle) { yes = middle } else { no = middle }
  }

  yes
}
