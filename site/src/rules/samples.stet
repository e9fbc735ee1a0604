// Fields to try, each with a track that fits it.
import ./boundary { Boundary }
import ./design { Design }
import ./event { Event, Program }
import ./layout { Layout, Place }
import ./segment { Point }
import ./track { Lanes, Track }

pub table Sample | label: Str {
  corner_lot     | "Corner lot"
  behind_the_gym | "Behind the gym"
  soccer_field   | "Soccer field"
  full_size      | "Full size"
}

pub fn Sample.layout(self) -> Layout {
  (track, place) = match self {
    :corner_lot => (Track(200_000, 17_000, Lanes { width: 1_100 }), place_at(56, 38, 16))
    :behind_the_gym =>
      (Track(150_000, 11_000, Lanes { count: 4, width: 1_000 }), place_at(39, 18, 0))
    :soccer_field => (Track(250_000, 23_000, Lanes {}), place_at(60, 34, 0))
    :full_size =>
      (Track(400_000, 36_500, Lanes { count: 8, first_offset: 300 }), place_at(95, 53, 0))
  }

  corners = corners_of(self).map(((x, y)) => Point.from_meters(x, y))
  boundary = Boundary.through(corners) else panic("each sample has enough corners")
  Layout { boundary, track, place, margin: 1_000 }
}

table corners_of(sample: Sample) -> List<(Int, Int)> {
  :corner_lot     => [(0, 8), (36, 0), (106, 22), (112, 58), (84, 76), (54, 66), (6, 56)]
  :behind_the_gym => [(0, 0), (80, 0), (76, 62), (48, 62), (48, 36), (0, 36)]
  :soccer_field   => [(0, 0), (120, 0), (120, 68), (0, 68)]
  :full_size      => [(0, 0), (190, 0), (190, 86), (170, 106), (0, 106)]
}

fn place_at(x: Int, y: Int, degrees: Int) -> Place {
  Place { middle: Point.from_meters(x, y), angle: degrees * 10 }
}

pub fn first_design() -> Design {
  races = [60, 100, 200, 400].map(leg => Event { leg })
  program = Program(races + [Event { runners: 4, leg: 100 }])
  Design { layout: Sample.corner_lot.layout(), program, zones: :twenty }
}

test "every sample fits" {
  for sample in Sample.all { expect sample.layout().verdict().is_fit() }
}
