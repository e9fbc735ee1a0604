// Places in a lane, and how far they are from the end of a race.
//
// Every race ends at one finish line, at the end of the home straight. A mark is found by going
// back from there along the lane's own measuring line.
import ./event { Line }
import ./lengths { Micrometers }
import ./track { Lane, Track }

// The parts of a lap, in the order that they are run from the finish line.
pub table Section | label: Str {
  bend_a          | "bend A"
  back_straight   | "back straight"
  bend_b          | "bend B"
  home_straight   | "home straight"
}

pub fn Section.is_bend(self) -> Bool { self is :bend_a | :bend_b }

pub fn Section.length(self, track: Track, lane: Lane) -> Micrometers {
  if @is_bend() { track.bend(lane) } else { track.straight() }
}

// A place in a lane, `along` its measuring line from where a section begins.
pub data Spot { section: Section, along: Micrometers }

// From its spot, a runner goes to the finish line, and then runs `full_laps` more.
pub data Mark { lane: Lane, line: Line, spot: Spot, full_laps: Int }

// This counts the bend that the mark is on, if it is on one.
pub fn Mark.bends_left(self) -> Int {
  to_finish_line = match @spot.section {
    :bend_a => 2
    :back_straight | :bend_b => 1
    :home_straight => 0
  }

  to_finish_line + 2 * @full_laps
}

// What a measuring wheel would read if it were pushed from a mark to the end of the race.
pub spec fn wheeled(track: Track, mark: Mark) -> Int {
  wheeled_from(track, mark.lane, mark.spot.section, mark.spot.along, mark.full_laps)
}

spec fn wheeled_from(
  track: Track,
  lane: Lane,
  section: Section,
  along: Int,
  full_laps: Int,
) -> Int {
  (bend, straight) = (track.bend(lane), track.straight())
  to_finish_line = match section {
    :bend_a => bend + straight + bend + straight
    :back_straight => straight + bend + straight
    :bend_b => bend + straight
    :home_straight => straight
  }

  to_finish_line - along + full_laps * (bend + straight + bend + straight)
}

// What it would read in another lane, from the place that is level with lane 1's mark. On a bend
// that is at the same angle, and so is farther along in proportion to the radius.
pub spec fn wheeled_from_level(track: Track, first: Mark, lane: Lane) -> Int {
  along = match first.spot.section {
    :bend_a | :bend_b => first.spot.along * track.measuring_radius(lane) / track.measuring_radius(1)
    :back_straight | :home_straight => first.spot.along
  }

  wheeled_from(track, lane, first.spot.section, along, first.full_laps)
}

pub spec fn is_on_track(track: Track, mark: Mark) -> Bool {
  mark.lane <= track.lanes.count
    and mark.full_laps >= 0
    and 0 <= mark.spot.along < mark.spot.section.length(track, mark.lane)
}

// The spot from which there is `left` to run in a lane, and the full laps that are part of that.
pub fn spot_with_left(track: Track, lane: Lane, left: Micrometers) -> (Spot, Int) {
  require left > 0

  (bend, straight, lap) = (track.bend(lane), track.straight(), track.lap_in(lane))
  full_laps = (left - 1) / lap
  past_finish = lap - (left - full_laps * lap)
  spot = if past_finish < bend {
    Spot { section: :bend_a, along: past_finish }
  } else if past_finish < bend + straight {
    Spot { section: :back_straight, along: past_finish - bend }
  } else if past_finish < 2 * bend + straight {
    Spot { section: :bend_b, along: past_finish - bend - straight }
  } else {
    Spot { section: :home_straight, along: past_finish - 2 * bend - straight }
  }

  (spot, full_laps)
}

pub fn mark_with_left(track: Track, lane: Lane, line: Line, left: Micrometers) -> Mark {
  require left > 0
  claim result.lane == lane and result.line == line and wheeled(track, result) == left
  claim if lane <= track.lanes.count { is_on_track(track, result) }

  (spot, full_laps) = spot_with_left(track, lane, left)
  Mark { lane, line, spot, full_laps }
}

// In a race in lanes, how far a lane's mark is ahead of the place that is level with lane 1's.
// That is what the lane would lose on the bends that lane 1 still has to run.
pub fn stagger(track: Track, first: Mark, lane: Lane) -> Micrometers {
  require first.lane == 1
  claim result == wheeled_from_level(track, first, lane) - wheeled(track, first)
  claim if is_on_track(track, first) { result >= -1 }  // Rounding can take a micrometer.

  // Lane 1 may start partway round the first of its bends.
  skipped = if first.spot.section.is_bend() { first.spot.along } else { 0 }
  skipped_in_lane = skipped * track.measuring_radius(lane) / track.measuring_radius(1)
  proof skips_at_most_a_bend(track, lane, skipped)
  first.bends_left() * (track.bend(lane) - track.bend(1)) - (skipped_in_lane - skipped)
}

// What a wheel would read in a lane, from the place that is level with lane 1's when that has
// `left` to run.
pub fn level_with(track: Track, lane: Lane, line: Line, left: Micrometers) -> Micrometers {
  require left > 0
  claim result == wheeled_from_level(track, mark_with_left(track, 1, line, left), lane)
  claim if lane == 1 { result == left } else { result >= left - 1 }
  claim if left <= 200 * track.lap_in(1) {
    result - left <= 400 * (track.bend(lane) - track.bend(1))
  }

  left + stagger(track, mark_with_left(track, 1, line, left), lane)
}

// A lane's stagger on a straight is no more than it was anywhere before that.
pub proof fn staggers_shrink(track: Track, earlier: Mark, later: Mark, lane: Lane) {
  require earlier.lane == 1, later.lane == 1, is_on_track(track, earlier), is_on_track(track, later)
  require wheeled(track, earlier) >= wheeled(track, later), not later.spot.section.is_bend()
  claim stagger(track, earlier, lane) >= stagger(track, later, lane) - 1

  skips_at_most_a_bend(track, lane, earlier.spot.along)
  prove earlier.full_laps >= later.full_laps
  spec gain = track.bend(lane) - track.bend(1)
  spec whole_bends = earlier.bends_left() - if earlier.spot.section.is_bend() { 1 } else { 0 }
  multiplies_in_order(later.bends_left(), whole_bends, gain)
}

proof fn multiplies_in_order(fewer: Int, more: Int, length: Int) {
  require fewer <= more, length >= 0
  claim fewer * length <= more * length
}

proof fn skips_at_most_a_bend(track: Track, lane: Lane, skipped: Int) {
  spec inner = track.measuring_radius(1)
  spec outer = track.measuring_radius(lane)
  claim track.bend(lane) >= track.bend(1)
  claim if 0 <= skipped < track.bend(1) {
    skipped * outer / inner - skipped <= track.bend(lane) - track.bend(1) + 1
  }

  if 0 <= skipped < track.bend(1) { scales_up(skipped, inner, outer) }
}

proof fn scales_up(part: Int, inner: Int, outer: Int) {
  require 0 < inner <= outer, 0 <= part * 1_000_000 <= inner * 3_141_592_654
  claim (part * outer / inner - part) * 1_000_000 <= (outer - inner) * 3_141_592_654
}
