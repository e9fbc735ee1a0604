import ./ovals { oval_of }
import ./survey { span }
import ./track { Lanes, Lap, Radius }

fn expect_true_curve(track: Track, left: Millimeters) {
  (curve, first) = (Curve { track, line: :start, left: left * 1000 }, oval_of(track, 1))
  for lane in 1..=track.lanes.count {
    for out in [
      track.line_radius(lane - 1),
      track.measuring_radius(lane),
      track.line_radius(lane),
    ] {
      found = oval_of(track, lane).point(F64(curve.crossing(lane, out)) / 1e3, F64(out))
      expect span(found, first.unwound(F64(left), F64(out))) < 0.02 * (2.0 + F64(left / track.lap))
    }
  }
}

type Beyond = Millimeters where 0 <= it <= 9_000_000

test "a curve is what the end of a string draws as it unwinds from lane 1" (
  lap: Lap,
  radius: Radius,
  lanes: Lanes,
  beyond: Beyond,
) {
  expect_true_curve(Track(lap, radius, lanes), lap + beyond)
}

test "that holds all round the roundest, thinnest, smallest and largest tracks" {
  lanes = each(
    Lanes { count: 10, width: 2_000, first_offset: 0, other_offset: 500 },
    Lanes { count: 2, width: 600, first_offset: 500, other_offset: 0 },
  )

  track = Track(each(50_000, 1_000_000), each(5_000, 160_000), lanes)
  for step in 0..50 { expect_true_curve(track, track.lap + track.lap * step / 50) }
}

test "every runner covers the same ground in each step, never cuts inside, and ends on the finish" (
  lap: Lap,
  radius: Radius,
  lanes: Lanes,
  beyond: Beyond,
) {
  track = Track(lap, radius, lanes)
  (curve, first) = (Curve { track, line: :start, left: (lap + beyond) * 1000 }, oval_of(track, 1))
  for lane in [1, lanes.count] {
    // These are 10 cm steps: in her lane, from the curve, on the way in, and onto lane 1's line.
    touches = curve.left - curve.route_in(lane).straight
    for left in [curve.left + 100_000, curve.left, (curve.left + touches) / 2, touches + 50_000] {
      at = curve.runner_at(lane, left) * 1e3
      expect span(at, curve.runner_at(lane, left - 100_000) * 1e3).is_near(100.0, 0.02)
      expect first.out_from_centers(at) > first.radius - 0.01
    }

    expect span(curve.runner_at(lane, 0) * 1e3, first.point(0.0, first.radius)) < 0.01
  }
}
