// The tracks, fields and races that tests set up. Those of the page are in ../helpers.tests.
import ./boundary { Boundary }
import ./course { Course }
import ./event { Event, Way }
import ./layout { Layout, Place }
import ./samples { Sample }
import ./segment { Point }
import ./survey { boundary_through }
import ./track { Lanes, Track }
import ./vec { Vec }

// The page opens on this: a lap of 200 m, a radius of 17 m, and six lanes of 1.1 m.
pub const opening_track = Sample.corner_lot.layout().track

// The rule book's 400 m track, with eight lanes and a curb.
pub const standard_track = Track(400_000, 36_500, Lanes { count: 8, first_offset: 300 })

// With a margin of 1 m, this is 46 m wide and 88.823 m long.
pub const school_track = Track(200_000, 18_000, Lanes { count: 4, width: 1_000 })

// A race, or with more runners a relay that has 20 m zones.
pub fn course_for(
  runners: Int,
  leg: Int,
  way: Way = :in_lanes,
  track: Track = opening_track,
) -> Course {
  Course(track, Event { runners, leg }, :twenty, way)
}

pub fn boundary_in_meters(corners: [(Int, Int)]) -> Boundary {
  boundary_through(corners.map(((x, y)) => Point.from_meters(x, y)))
}

// The most corners that a field can have, round the opening track's middle. These are meters.
pub fn ellipse(half_length: F64, half_width: F64) -> Boundary {
  boundary_through(List.filled_by(60, i => {
    at = Vec.toward(F64(i * 6).to_radians())
    Point.nearest(Vec { x: 56.0 + half_length * at.x, y: 38.0 + half_width * at.y })
  }))
}

// The opening track, at (50, 30) and 0°, on a field whose corners are given in meters.
pub fn opening_track_on(corners: [(Int, Int)]) -> Layout {
  Layout {
    ..Sample.corner_lot.layout(),
    boundary: boundary_in_meters(corners),
    place: Place { middle: Point.from_meters(50, 30), angle: 0 },
  }
}

pub fn notched_field() -> Layout {
  opening_track_on([(0, 0), (100, 0), (100, 59), (99, 59), (99, 60), (0, 60)])
}
