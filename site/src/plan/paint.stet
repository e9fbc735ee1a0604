// An event's marks on the plan, and the tapes that find one of them.
import ../rules/course { Course }
import ../rules/curve { Curve }
import ../rules/event { Line, Zone }
import ../rules/lengths { micrometers_per_meter, shown, to_meters, to_millimeters }
import ../rules/marks { Mark, Spot }
import ../rules/tapes { reading_for }
import ../rules/track { Lane }
import ../rules/track_frame { Joint, center_a, center_b, point_at, runner_at }
import ../rules/vec { Vec }
import ../state/camera { to_screen }
import ../state/document
import ../state/selection
import ./dimensions { Along }
import ./drawing_kit { JointLetter, JointLines, Pinned, Rule }
import ./shapes

const curve_steps_in_a_lane = 6

// This goes in a TrackFrame.
pub view Paint(course: Course) {
  live track = course.track

  for zone in 1..course.event.runners {
    for lane in 1..=@track.lanes.count {
      <polyline
        class="zone zone-color-{zone % 3}"
        class.faded={selection.line.zone() is some(chosen) and chosen != zone}
        stroke-width={to_meters(@track.lanes.width)}
        points={zone_points(course, zone, lane)}
      />
    }
  }

  for line in course.lines() key line.name() {
    for mark in course.marks_on(line) key mark.lane {
      <path class={class_of(line)} d={shapes.polyline(points_across(course, mark))}/>
    }
  }
}

table class_of(line: Line) -> Literal {
  :start                            => "start-mark"
  :break_line                       => "break-mark"
  :zone_opens(_) or :zone_closes(_) => "zone-mark"
}

fn points_across(course: Course, mark: Mark) -> List<Vec> {
  if course.curve is some(curve) and curve.line == mark.line {
    return curve_points(curve, mark.lane)
  }

  (inside, outside) = course.ends_of(mark)
  [inside.point(course.track), outside.point(course.track)]
}

fn curve_points(curve: Curve, lane: Lane) -> List<Vec> {
  (edge, width) = (curve.track.line_radius(lane - 1), curve.track.lanes.width)
  List.filled_by(
    curve_steps_in_a_lane + 1,
    i => curve.end_at(edge + width * i / curve_steps_in_a_lane).point(curve.track),
  )
}

// A point for each meter of a zone, along the middle of its lane. After a curve, a zone on a bend
// is longer in the outer lanes.
fn zone_points(course: Course, zone: Zone, lane: Lane) -> Text {
  opens = course.place_of(:zone_opens(zone), lane)
  length = opens - course.place_of(:zone_closes(zone), lane)
  steps = length / micrometers_per_meter
  List
    .filled_by(
      steps + 1,
      i => shapes.pair(runner_at(course.track, lane, opens - length * i / steps)),
    )
    .join(" ")
}

pub view Joints() {
  <JointLines viewport={camera.on_screen}>
    view label(joint) {
      <JointLetter at={beside(joint.spot(), -12.0)} letter={joint.letter}/>
    }
  </JointLines>
}

pub view Tapes(course: Course, mark: Mark) {
  live track = course.track
  live place = document.layout.place
  live inside = course.ends_of(mark).0
  live reading = reading_for(@track, @inside).tapes
  live a = @place.on_field(center_a(@track))
  live b = @place.on_field(center_b(@track))
  live end = @place.on_field(@inside.point(@track))

  // Each reading goes on the side of its tape that is away from the other tape.
  live lift = if (@a - @b).cross(@end - @b) > 0.0 { 13.0 } else { -13.0 }

  <g class="tapes">
    <Rule from={to_screen(@a)} to={to_screen(@end)} class="tape a"/>
    <Rule from={to_screen(@b)} to={to_screen(@end)} class="tape b"/>
    <Along from={@a} to={@end} words="{shown(@reading.from_a)} m" lift={-@lift} class="a"/>
    <Along from={@b} to={@end} words="{shown(@reading.from_b)} m" lift={@lift} class="b"/>
    <Pinned at={to_screen(@end)} class="tape-end"><circle r="4"/></Pinned>
  </g>
}

// Names the finish line from outside the track, and an event's start from inside it.
pub view Captions(course: Course) {
  live start = course.marks_on(:start)[0]

  <Pinned at={beside(Joint.finish.spot(), 26.0)} class="caption"><text>"Finish"</text></Pinned>
  <Pinned at={beside(@start.spot, -44.0)} class="caption">
    <text>"{course.event.name()} start"</text>
  </Pinned>
}

// The place on the screen that is some pixels outside the track, or inside it if they are negative,
// and level with a spot in lane 1.
fn beside(spot: Spot, pixels: F64) -> Vec {
  edge = if pixels > 0.0 { document.track.outer_radius() } else { document.track.radius }
  radius = edge + to_millimeters(pixels / camera.placement.scale)
  to_screen(document.layout.place.on_field(point_at(document.track, 1, spot, radius)))
}
