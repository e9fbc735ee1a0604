// The shape of a track: two half circles, joined by two straights.
//
// The straights' length is never stored. It is whatever the bends leave of the lap, so no change
// can make the lap wrong.
import json { Json }
import ./lengths { Micrometers, Millimeters, micrometers_per_millimeter }

pub const shortest_lap = 50_000
pub const longest_lap = 1_000_000
pub const tightest_radius = 5_000
pub const most_lanes = 10
pub const narrowest_lane = 600
pub const widest_lane = 2_000
pub const largest_offset = 500

// Marks are measured from two bend centers, so those have to stay apart.
const shortest_straight: Millimeters = 1_000

const pi_in_billionths = 3_141_592_654

pub type Lap = Millimeters where shortest_lap <= it <= longest_lap
pub type Radius = Millimeters where tightest_radius <= it <= 160_000
pub type LaneWidth = Millimeters where narrowest_lane <= it <= widest_lane
pub type Offset = Millimeters where 0 <= it <= largest_offset

// Lanes are numbered from the inside, and the last one's number is also how many there are.
pub type Lane = Int where 1 <= it <= most_lanes

// An offset is how far out from a lane's inside edge its distance is measured. Lane 1 has its own,
// since a curb pushes its runner farther out.
pub data Lanes {
  count: Lane = 6,
  width: LaneWidth = 1_220,
  first_offset: Offset = 200,
  other_offset: Offset = 200,
}

pub Lanes is Json

// `radius` is that of lane 1's inside edge.
pub type Track { pub readonly lap: Lap, pub readonly radius: Radius, pub readonly lanes: Lanes }
  claim @radius <= widest_radius(@lap, @lanes)

pub Track is Json

// Makes a track with the radius that is nearest to the one asked for, and that the lap allows.
pub fn Track.new(lap: Lap, radius: Millimeters, lanes: Lanes) -> Track {
  claim result.lap == lap and result.lanes == lanes
  claim if tightest_radius <= radius <= widest_radius(lap, lanes) { result.radius == radius }

  Track { lap, radius: radius.clamp(tightest_radius, widest_radius(lap, lanes)), lanes }
}

pub fn widest_radius(lap: Lap, lanes: Lanes) -> Radius {
  (lap - 2 * shortest_straight) * 500_000_000 / pi_in_billionths - lanes.first_offset
}

pub fn Track.with_radius(self, radius: Millimeters) -> Track { Track(@lap, radius, @lanes) }

pub fn Track.with_lanes(self, lanes: Lanes) -> Track { Track(@lap, @radius, lanes) }

// Keeps the bends if the new lap has room for them, and otherwise shrinks them in proportion.
pub fn Track.with_lap(self, lap: Lap) -> Track {
  has_room = @radius <= widest_radius(lap, @lanes)
  Track(lap, if has_room { @radius } else { @radius * lap / @lap }, @lanes)
}

// The radius of a painted line. Line 0 is the track's inside edge, and line n is outside lane n.
pub fn Track.line_radius(self, line: Int) -> Millimeters {
  require 0 <= line <= most_lanes

  @radius + line * @lanes.width
}

pub fn Track.outer_radius(self) -> Millimeters { @line_radius(@lanes.count) }

pub fn Track.measuring_radius(self, lane: Lane) -> Millimeters {
  // A lane's measuring line is in that lane, and as far from its inside edge as was entered.
  spec offset = if lane > 1 { @lanes.other_offset } else { @lanes.first_offset }
  claim result - offset == @radius + (lane - 1) * @lanes.width
  claim @line_radius(lane - 1) <= result < @line_radius(lane)

  @line_radius(lane - 1) + if lane == 1 { @lanes.first_offset } else { @lanes.other_offset }
}

// The length of one bend, along a lane's measuring line.
pub fn Track.bend(self, lane: Lane) -> Micrometers {
  // It is within a micrometer of pi times the radius. Pi lies between these two numbers.
  claim (result - 1) * 1_000_000_000 <= @measuring_radius(lane) * 3_141_592_653_589
  claim (result + 1) * 1_000_000_000 >= @measuring_radius(lane) * 3_141_592_653_590

  (@measuring_radius(lane) * pi_in_billionths + 500_000) / 1_000_000
}

// The length of one straight, which is also the distance between the two bend centers.
pub fn Track.straight(self) -> Micrometers {
  claim result >= shortest_straight * micrometers_per_millimeter
  claim 2 * result + 2 * @bend(1) == @lap * 1000

  @lap * micrometers_per_millimeter / 2 - @bend(1)
}

pub fn Track.lap_in(self, lane: Lane) -> Micrometers {
  // Whatever the radius, a lap of lane 1 is exactly the chosen length, and no lane's is shorter.
  claim if lane == 1 { result == @lap * 1000 } else { result > @lap * 1000 }

  2 * @straight() + 2 * @bend(lane)
}
