// An event as it is run on a track: where its runners leave their lanes, if they do, and where that
// puts each of its lines.
import ./curve { Curve }
import ./event { Event, Line, Way, Zone, ZoneRule }
import ./lengths { Micrometers }
import ./marks {
  Mark, is_on_track, level_with, mark_with_left, staggers_shrink, wheeled, wheeled_from_level,
}
import ./track { Lane, Track }
import ./track_frame { End, square_ends }

// Why an event can't be run as was wanted.
pub type Obstacle = less_than_a_lap | in_zone(Zone)

pub type Course {
  pub readonly track: Track,
  pub readonly event: Event,
  pub readonly zones: ZoneRule,
  pub readonly wanted: Way,
  pub readonly curve: Curve? = none,
  pub readonly obstacle: Obstacle? = none,
}
  // A choice is never set aside without a reason.
  claim (@obstacle is not none) == (@wanted != :in_lanes and @curve is none)
  claim if @curve is some(curve) {
    curve.track == @track
      and @wanted != :in_lanes
      and if @wanted == :curved_start {
        curve.line == :start and curve.left == @event.distance()
      } else {
        curve.line == :break_line
          and 0 < @event.distance() - curve.left <= 2 * @track.lap * 1000
          and not mark_with_left(@track, 1, :break_line, curve.left).spot.section.is_bend()
      }
  }

pub fn Course.new(track: Track, event: Event, zones: ZoneRule, wanted: Way) -> Course {
  claim result.track == track and result.event == event
  claim result.zones == zones and result.wanted == wanted
  claim if wanted == :curved_start {
    (result.curve is none) == (event.distance() < track.lap * 1000)
  }

  claim if wanted.bends is some(bends) {
    (result.obstacle == :less_than_a_lap) == (left_after(track, event, bends) < track.lap * 1000)
      and (result.curve is none or result.curve?.left == left_after(track, event, bends))
  }

  // Only a zone that the event has can be in the way, and lane 1 never breaks in one.
  claim if result.obstacle is some(:in_zone(zone)) { zone < event.runners }
  claim if result.curve is some(curve) {
    every zone in 1..event.runners {
      curve.left <= event.left_at(:zone_closes(zone), zones)
        or curve.left > event.left_at(:zone_opens(zone), zones)
    }
  }

  in_lanes = Course { track, event, zones, wanted }
  if wanted == :in_lanes { return in_lanes }
  (line, left) = if wanted.bends is some(bends) {
    (Line.break_line, left_after(track, event, bends))
  } else {
    (Line.start, event.distance())
  }

  if left < track.lap_in(1) { return Course { ..in_lanes, obstacle: :less_than_a_lap } }
  curve = Curve { track, line, left }
  if line == :break_line and zone_under(curve, event, zones) is some(zone) {
    return Course { ..in_lanes, obstacle: :in_zone(zone) }
  }

  Course { ..in_lanes, curve }
}

// What lane 1 has left after some bends, which is negative if the race hasn't that many.
fn left_after(track: Track, event: Event, bends: Int) -> Micrometers {
  // That is just where a straight begins, with so many of the start's bends behind her.
  claim if result > 0 {
    met = mark_with_left(track, 1, :break_line, result)
    met.spot.along == 0
      and not met.spot.section.is_bend()
      and met.bends_left() + bends
        == mark_with_left(track, 1, :start, event.distance()).bends_left()
  }

  bends_left = mark_with_left(track, 1, :start, event.distance()).bends_left() - bends
  left = bends_left * (track.bend(1) + track.straight()) + track.straight()
  proof if left > 0 {
    begins_a_straight(track, mark_with_left(track, 1, :break_line, left), bends_left)
  }

  left
}

proof fn begins_a_straight(track: Track, mark: Mark, bends: Int) {
  require mark.lane == 1, is_on_track(track, mark)
  require wheeled(track, mark) == bends * (track.bend(1) + track.straight()) + track.straight()
  claim mark.bends_left() == bends
  claim mark.spot.along == 0 and not mark.spot.section.is_bend()
}

// The first zone that any part of a break line is inside. The line leans forward as it goes out, so
// it can be in one that lane 1 doesn't break in.
fn zone_under(curve: Curve, event: Event, zones: ZoneRule) -> Zone? {
  if not event.is_relay() { return none }
  (track, last) = (curve.track, curve.track.lanes.count)
  tip = curve.crossing(last, track.outer_radius())

  // This is how far a lane's inside end can be behind the place where its runner crosses.
  var lag = 0
  for lane in 1..=last {
    lag = max(lag, curve.crossing(lane, track.line_radius(lane - 1)) - curve.place_in(lane))
  }

  for zone in 1..event.runners {
    opens = event.left_at(:zone_opens(zone), zones)
    has_opened = opens >= curve.left or level_with(track, last, :zone_opens(zone), opens) > tip
    if has_opened and event.left_at(:zone_closes(zone), zones) < curve.left + lag { return zone }
  }

  none
}

// How it is marked, which is in lanes if something is in the way of what was wanted.
pub fn Course.way(self) -> Way {
  if @curve is none { :in_lanes } else { @wanted }
}

pub fn Course.is_curved(self, line: Line) -> Bool { @curve is some(curve) and curve.line == line }

pub fn Course.has_line(self, line: Line) -> Bool { @event.has_line(line) or @is_curved(line) }

// How much of the race lane 1 has left at a line.
pub fn Course.left_at(self, line: Line) -> Micrometers {
  require @has_line(line)

  if @curve is some(curve) and curve.line == line {
    curve.left
  } else {
    @event.left_at(line, @zones)
  }
}

// The lines, in the order that runners reach them.
pub fn Course.lines(self) -> List<Line> {
  claim every line in result { @has_line(line) }
  claim result.count(line => line == :start) == 1 and result[0] == :start
  claim if @is_curved(:break_line) {
    is_permutation(result, @event.lines() + [Line.break_line])
  } else {
    result == @event.lines()
  }

  var lines = @event.lines()
  if @curve is some(curve) and curve.line == :break_line {
    next = lines.find_where(line => @left_at(line) < curve.left) else lines.size
    lines.insert(next, :break_line)
  }

  lines
}

fn Course.is_after_curve(self, line: Line) -> Bool {
  require @has_line(line)

  @curve is some(curve) and @left_at(line) < curve.left
}

// Where a line crosses a lane's measuring line, as what a wheel would read from there in that lane.
pub fn Course.place_of(self, line: Line, lane: Lane) -> Micrometers {
  require @has_line(line)
  claim result <= 200 * @track.lap_in(lane)

  left = @left_at(line)
  curve = @curve else return left
  if @is_after_curve(line) {
    level_with(@track, lane, line, left)
  } else {
    curve.place_in(lane) + left - curve.left
  }
}

// How far a lane's mark is ahead of the place that is level with lane 1's, along its own line.
pub fn Course.stagger(self, line: Line, lane: Lane) -> Micrometers {
  require @has_line(line)
  claim result >= -1  // Rounding can take a micrometer.

  proof if @curve is some(curve) and curve.line == :break_line and @left_at(line) >= curve.left {
    staggers_shrink(
      @track,
      mark_with_left(@track, 1, line, @left_at(line)),
      mark_with_left(@track, 1, :break_line, curve.left),
      lane,
    )
  }

  level_with(@track, lane, line, @left_at(line)) - @place_of(line, lane)
}

// One of the lines, as a mark on each lane's measuring line from the inside out.
pub fn Course.marks_on(self, line: Line) -> List<Mark> {
  require @has_line(line)

  // Each lane gets exactly one mark, which is on the track.
  claim result.size == @track.lanes.count
  claim every i, mark in result { mark.lane == i + 1 and mark.line == line }
  claim every mark in result { is_on_track(@track, mark) }
  claim every mark in result { wheeled(@track, mark) == @place_of(line, mark.lane) }
  claim every i, mark in result {
    mark == mark_with_left(@track, i + 1, line, @place_of(line, i + 1))
  }

  // In lanes, it leaves every lane the same distance to run.
  claim if @curve is none {
    every mark in result { wheeled(@track, mark) == @event.left_at(line, @zones) }
  }

  // Up to a curve, it leaves every lane as far from that. After one, it is level with lane 1's.
  claim result[0] == mark_with_left(@track, 1, line, @left_at(line))
  claim if @curve is some(curve) {
    every mark in result {
      if @left_at(line) >= curve.left {
        wheeled(@track, mark) - curve.place_in(mark.lane) == @left_at(line) - curve.left
      } else {
        wheeled(@track, mark) == wheeled_from_level(@track, result[0], mark.lane)
      }
    }
  }

  var marks = List<Mark>()
  for lane in 1..=@track.lanes.count {
    marks.push(mark_with_left(@track, lane, line, @place_of(line, lane)))
  }

  marks
}

// A mark's inside end and its outside end.
pub fn Course.ends_of(self, mark: Mark) -> (End, End) {
  claim result.0.radius == @track.line_radius(mark.lane - 1)
  claim result.1.radius == @track.line_radius(mark.lane)
  claim if not @is_curved(mark.line) {
    every end in [result.0, result.1] { end.lane == mark.lane and end.spot == mark.spot }
  }

  if @curve is some(curve) and curve.line == mark.line {
    (curve.end_at(@track.line_radius(mark.lane - 1)), curve.end_at(@track.line_radius(mark.lane)))
  } else {
    square_ends(@track, mark.lane, mark.spot)
  }
}

// The way from a mark to the end: in its lane up to any curve, and then by the shortest route.
spec fn run_from(course: Course, mark: Mark) -> Int {
  curve = course.curve else return wheeled(course.track, mark)
  wheeled(course.track, mark) - curve.place_in(mark.lane) + curve.route_in(mark.lane).length
}

// No runner is cheated: from each lane's start, the race is as long as its name says.
pub proof fn races_are_fair(course: Course) {
  spec distance = course.event.runners * course.event.leg * 1_000_000
  claim if course.marks_on(:start) returns starts {
    every mark in starts {
      if run_from(course, mark) returns run {
        (run - distance).abs() <= if course.curve is none { 0 } else { 10 }
      }
    }
  }

  // A bend's length is off by at most a micrometer, so no race's bends add up to half a millimeter.
  claim if course.marks_on(:start) returns starts {
    every mark in starts { 2 * (mark.full_laps + 1) <= 400 }
  }
}
