// A track in its place on a field, and whether it fits there.
//
// The track and its safety margin are just the points within one distance of its spine, which is
// the segment between the bend centers. So it fits if its middle is inside the boundary, and no
// fence comes within that distance of the spine.
import json { Json }
import ./boundary { Boundary, is_on_plan, kept_on_plan, odd_is_shut_in }
import ./crossings { is_clear_of, is_odd_from, reach_keeps_parity }
import ./lengths { Millimeters, to_meters, to_millimeters }
import ./segment { Point, Segment, Shares, are_apart, are_apart_at, is_within, never_within }
import ./track { Track }
import ./track_frame { Joint, center_a }
import ./vec { Vec }

pub const widest_margin = 10_000
const tenths_in_a_turn = 3600

// A margin has to be more than this from every fence.
const least_room: Millimeters = 1

// Rounding the spine's ends to the millimeter can move them this many hundredths of one.
const rounding = 71

pub type Margin = Millimeters where 0 <= it <= widest_margin

// The direction from center B to center A, in tenths of a degree counterclockwise from east.
pub type Angle = Int where 0 <= it < tenths_in_a_turn

pub data Place { middle: Point, angle: Angle } where is_on_plan(middle)
pub Place is Json

// Rounds to the centimeter and the tenth of a degree, which are tidy enough to read and type.
pub fn Place.near(middle: Vec, radians: F64) -> Place {
  tenths = (radians.to_degrees() * 10.0).round().to_int_clamped()
  tidy = Vec { x: middle.x.round_to(2), y: middle.y.round_to(2) }
  Place { middle: kept_on_plan(Point.nearest(tidy)), angle: tenths.floor_mod(tenths_in_a_turn) }
}

pub fn Place.degrees(self) -> F64 { F64(@angle) / 10.0 }

pub fn Place.radians(self) -> F64 { @degrees().to_radians() }

// Where a point of the track's own frame is on the field.
pub fn Place.on_field(self, point: Vec) -> Vec { @middle.in_meters() + point.turned(@radians()) }

pub data Layout { boundary: Boundary, track: Track, place: Place, margin: Margin }
pub Layout is Json

// This runs from center B to center A.
pub fn Layout.spine(self) -> Segment {
  // The track's middle is exactly halfway along it.
  claim result.from.x + result.to.x == 2 * @place.middle.x
  claim result.from.y + result.to.y == 2 * @place.middle.y

  half = Point.nearest(center_a(@track).turned(@place.radians()))
  Segment { from: @place.middle.minus(half), to: @place.middle.plus(half) }
}

// Where a joint meets the track's inside edge, and its outside edge, on the field.
pub fn Layout.joint_on_field(self, joint: Joint) -> (Vec, Vec) {
  (inside, outside) = joint.edges(@track)
  (@place.on_field(inside), @place.on_field(outside))
}

// How far from the spine the safety margin ends.
pub fn Layout.reach(self) -> Millimeters { @track.outer_radius() + @margin }

// Whether a layout fits, and why not. Where several are true of it, the verdict is the first.
pub type Verdict =
  | doubled_corners(Size, Size)  // These two are in one place.
  | tangled                      // The boundary crosses or touches itself.
  | off_field                    // The track's middle is outside the boundary.
  | fits(meters_to_spare: F64)
  | cut_across  // A fence passes between bend centers that are on the field, so no figure is fair.
  | touches     // The margin is too near a fence, but isn't over it by as much as would be shown.
  | overruns(meters_over: F64)

pub fn Verdict.is_fit(self) -> Bool { self is :fits(_) }

// Such a boundary has no clear inside.
pub fn Verdict.is_tangled(self) -> Bool { self is :doubled_corners(_, _) | :tangled }

pub fn Layout.verdict(self) -> Verdict {
  spec edge = @track.radius + @track.lanes.count * @track.lanes.width + @margin + 1

  // If it fits, the middle is inside, and no point of any fence is on a lane or in the margin.
  claim if result is :fits(_) {
    @boundary.surrounds(@place.middle) and not @boundary.is_tangled()
  }

  claim if result is :fits(_) {
    every fence in @boundary.fences() { never_within(@spine(), fence, edge) }
  }

  // Nobody in the infield, on a lane or in the margin is on the wrong side of the fences.
  claim if result is :fits(_) {
    every point: Point {
      if is_within(point, @spine(), edge) { @boundary.shuts_in(point) }
    }
  } by {
    all_within_reach_is_inside(@boundary, @spine(), edge, @place.middle)
  }

  if @boundary.is_tangled() {
    (first, second) = @boundary.doubled_corners() else return :tangled
    return :doubled_corners(first, second)
  }

  if not @boundary.surrounds(@place.middle) { return :off_field }

  (spine, reach) = (@spine(), to_meters(@reach()))
  room = @boundary.distance_to(spine) - reach
  if @crossed_fences().is_empty() { return :fits(room) }

  // From a center that is off the field, the margin reaches that much farther.
  if @center_outside() is some(meters) { return :overruns(meters + reach) }
  if @boundary.passes_through(spine) { return :cut_across }
  if to_millimeters(room) >= 0 { :touches } else { :overruns(-room) }
}

proof fn all_within_reach_is_inside(boundary: Boundary, spine: Segment, reach: Int, middle: Point) {
  require is_clear_of(boundary.fences(), spine, reach), is_odd_from(boundary.fences(), middle)
  require spine.from.x + spine.to.x == 2 * middle.x, spine.from.y + spine.to.y == 2 * middle.y
  claim every point: Point {
    if is_within(point, spine, reach) { boundary.shuts_in(point) }
  }

  halfway = Shares { i: 1, j: 1, n: 2 }
  prove halfway.are_proper()
    and not are_apart_at(
      spine,
      Segment { from: middle, to: middle },
      reach,
      halfway.i,
      halfway.j,
      halfway.n,
    )
  reach_keeps_parity(boundary.fences(), spine, reach, middle)
  prove every point: Point {
    if is_within(point, spine, reach) { boundary.shuts_in(point) }
  } by {
    reach_keeps_parity(boundary.fences(), spine, reach, point)
    odd_is_shut_in(boundary, point)
  }
}

// The fences that the track or its margin reaches.
pub fn Layout.crossed_fences(self) -> List<Segment> {
  (spine, reach) = (@spine(), @reach() + least_room)
  @boundary.fences().filter(fence => not are_apart(spine, fence, reach, hundredths: rounding))
}

// How many meters a bend center is off the field. If both are, this is the larger.
fn Layout.center_outside(self) -> F64? {
  spine = @spine()
  [spine.from, spine.to].filter_map(center => @boundary.meters_outside(center)).max()
}
