import ./layout { Angle }
import ./samples { Sample }

// Its middle is at (60, 34), it lies east to west, and its bends' radius is 23 m.
const soccer = Sample.soccer_field.layout()

fn pulled(layout: Layout, grip: Grip, x: F64, y: F64) -> Layout {
  from = Vec { x: 100.0, y: 34.0 }
  dragged(layout, grip, from, from + Vec { x, y })
}

fn top_of_bend(layout: Layout, side: F64) -> Vec {
  layout.place.on_field(Vec { x: side * half_length(layout.track), y: 0.0 })
}

test "the whole track slides, and turns about its middle" {
  expect pulled(soccer, :whole, 3.0, -2.0).place
    == Place { middle: Point { x: 63_000, y: 32_000 }, angle: 0 }
  expect pulled(soccer, :turn, 0.0, -40.0).place == Place { ..soccer.place, angle: 3150 }
}

test "a straight follows the pointer, and the other one stays" {
  wider = pulled(soccer, :section(:back_straight), 9.0, 4.0)
  expect wider.track.radius == 25_000 and wider.place.middle == Point { x: 60_000, y: 36_000 }
  narrower = pulled(soccer, :section(:home_straight), 0.0, 4.0)
  expect narrower.track.radius == 21_000 and narrower.place.middle == Point { x: 60_000, y: 36_000 }
}

test "a straight stops where the bends can't get any tighter" {
  squashed = pulled(soccer, :section(:back_straight), 0.0, -500.0)
  expect squashed.track.radius == 5_000 and squashed.place.middle.y == 16_000
}

type Pull = Int where -8 <= it <= 8

test "a bend follows the pointer, and the other one stays" (x: Pull, y: Pull, is_a: Bool) {
  (section, side) = if is_a { (Section.bend_a, 1.0) } else { (Section.bend_b, -1.0) }
  after = pulled(soccer, :section(section), F64(x), F64(y))
  wanted = top_of_bend(soccer, side) + Vec { x: F64(x), y: F64(y) }

  // The angle is rounded to a tenth of a degree, which is a few centimeters at the ends.
  expect top_of_bend(after, side).distance_to(wanted) < 0.06
  expect top_of_bend(after, -side).distance_to(top_of_bend(soccer, -side)) < 0.06
}

test "a corner snaps, and a new one comes out of a fence" {
  expect pulled(soccer, :corner(1), 1.234, 0.06).boundary.corners[1] == Point { x: 121_200, y: 100 }
  corners = pulled(soccer, :fence(3), -5.0, 0.0).boundary.corners
  expect corners == soccer.boundary.corners + [Point { x: -5_000, y: 34_000 }]
}

// How many meters the turning knob is from the middle, which depends on the track and the zoom.
type Lever = Int where 10 <= it <= 1_000

test "one arrow turns the track a little each way, however far out its knob is" (
  angle: Angle,
  lever: Lever,
) {
  layout = Layout { ..soccer, place: Place { ..soccer.place, angle } }
  knob = layout.place.on_field(Vec { x: F64(lever), y: 0.0 })
  tenths = [(100, 0), (-100, 0), (0, 100), (0, -100)].map(((x, y)) => {
    turned = nudged(layout, :turn, knob, Point { x, y })
    (turned.place.angle - angle + 1800).floor_mod(3600) - 1800
  })

  // A step of 0.1 m is 0.57° at 10 m.
  expect tenths.any(turn => turn > 0) and tenths.any(turn => turn < 0)
  expect tenths.all(turn => turn.abs() <= 60 / lever + 1)
}
