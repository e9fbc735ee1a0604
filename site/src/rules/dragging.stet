// What dragging each part of the plan does to a layout.
import ./boundary { kept_on_plan }
import ./layout { Layout, Place }
import ./lengths { to_meters, to_millimeters }
import ./marks { Section }
import ./segment { Point }
import ./track { Track }
import ./track_frame { center_a }
import ./vec { Vec, pi }

// Dragging the middle of a fence pulls a new corner out of it.
pub type Grip = whole | turn | section(Section) | corner(Size) | fence(Size)

// The layout once a grip has been taken at one point of the field, and moved to another.
pub fn dragged(take layout: Layout, grip: Grip, from: Vec, to: Vec) -> Layout {
  // No drag changes the lap, the lanes or the margin.
  claim result.track.lap == layout.track.lap and result.track.lanes == layout.track.lanes
  claim result.margin == layout.margin

  // The fences were measured on the ground, so no drag of the track moves one.
  claim if grip is :whole | :turn | :section(_) { result.boundary == layout.boundary }

  (middle, angle, shift) = (layout.place.middle.in_meters(), layout.place.radians(), to - from)
  match grip {
    :whole => Layout { ..layout, place: Place.near(middle + shift, angle) }
    :turn => {
      turn = (to - middle).angle() - (from - middle).angle()
      Layout { ..layout, place: Place.near(middle, angle + turn) }
    }
    :section(:bend_a) => bend_pulled(layout, 0.0, shift)
    :section(:bend_b) => bend_pulled(layout, pi, shift)
    :section(:back_straight) => straight_pulled(layout, Vec.toward(angle).left(), shift)
    :section(:home_straight) => straight_pulled(layout, -Vec.toward(angle).left(), shift)
    :corner(index) => corner_moved(layout, index, shift)
    :fence(index) => fence_pulled(layout, index, shift)
  }
}

// The layout once a key has moved the grip that is drawn at a point by one step.
pub fn nudged(take layout: Layout, grip: Grip, at: Vec, step: Point) -> Layout {
  // A corner moves by just that step, and every other measurement of the field stays as it was.
  claim if grip is :whole | :turn | :section(_) { result.boundary == layout.boundary }
  claim if grip is :corner(held) {
    result.boundary.corners.size == layout.boundary.corners.size
      and every i, corner in layout.boundary.corners {
        result.boundary.corners[i]
          == if i == held {
            kept_on_plan(Point { x: corner.x + step.x, y: corner.y + step.y })
          } else {
            corner
          }
      }
  }

  shift = step.in_meters()
  match grip {
    :corner(index) => {
      layout.boundary.move_corner(index, layout.boundary.corners[index].plus(step))
      layout
    }
    :turn => {
      // An angle is rounded to a tenth of a degree, which far from the middle is more than a step.
      tenth = at.distance_to(layout.place.middle.in_meters()) * 0.1.to_radians()
      dragged(layout, grip, at, at + shift * max(tenth / shift.length(), 1.0))
    }
    else => dragged(layout, grip, at, at + shift)
  }
}

// The other straight stays where it is, so the bends widen by half of the pull.
fn straight_pulled(take layout: Layout, outward: Vec, shift: Vec) -> Layout {
  track = widened(layout.track, shift.dot(outward) / 2.0)
  middle = layout.place.middle.in_meters() + outward * to_meters(track.radius - layout.track.radius)
  Layout { ..layout, track, place: Place.near(middle, layout.place.radians()) }
}

// The top of the other bend stays where it is, and the track swings and stretches about it.
// `facing` is the angle from the track's own direction to this bend.
fn bend_pulled(take layout: Layout, facing: F64, shift: Vec) -> Layout {
  to_top = Vec.toward(layout.place.radians() + facing) * half_length(layout.track)
  anchor = layout.place.middle.in_meters() - to_top
  span = to_top * 2.0 + shift

  // A meter more of radius adds two to the track's length, and takes pi from its straights.
  track = widened(layout.track, (2.0 * to_top.length() - span.length()) / (pi - 2.0))
  middle = anchor + Vec.toward(span.angle()) * half_length(track)
  Layout { ..layout, track, place: Place.near(middle, span.angle() - facing) }
}

// From the middle of the track to the top of a bend's inside edge, in meters.
pub fn half_length(track: Track) -> F64 { center_a(track).x + to_meters(track.radius) }

fn widened(track: Track, meters: F64) -> Track {
  track.with_radius(to_millimeters((to_meters(track.radius) + meters).round_to(2)))
}

fn corner_moved(take layout: Layout, index: Size, shift: Vec) -> Layout {
  layout.boundary.move_corner(index, snapped(layout.boundary.corners[index].in_meters() + shift))
  layout
}

fn fence_pulled(take layout: Layout, index: Size, shift: Vec) -> Layout {
  if not layout.boundary.can_add_corner() { return layout }
  layout.boundary.split_fence(index)
  if shift.length() == 0.0 { layout } else { corner_moved(layout, index + 1, shift) }
}

// A corner that is placed by hand goes to the nearest ten centimeters.
pub fn snapped(point: Vec) -> Point {
  Point.nearest(Vec { x: point.x.round_to(1), y: point.y.round_to(1) })
}
