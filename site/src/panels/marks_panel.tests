// The figures here were worked out apart from the page, for its first track: a lap of 200 m, a
// radius of 17 m, and six lanes of 1.1 m that are measured 0.2 m out.
import test_tabs { BrowserTab, becomes_true, css, role, wait }
import ../helpers {
  add_event, attribute_of, choose_way, enter, is_pinned_at, numbers_in, open_marks, pixel_of,
  rows_of, text_of,
}

with test_tabs

test "the 200 m has a start in each lane, in the table and on the plan" {
  tab = open_marks()
  expect rows_of(tab, ".readings") == [
    "1 0.000 home 17.000 49.008 18.100 49.400 on F",
    "2 6.912 home 18.100 55.263 19.200 55.967 6.795 past F",
    "3 13.823 home 19.200 60.293 20.300 61.195 13.393 past F",
    "4 20.735 home 20.300 64.083 21.400 65.101 19.668 past F",
    "5 27.646 home 21.400 66.748 22.500 67.827 ▲ 25.558 past F",
    "6 34.558 home 22.500 68.447 23.600 69.546 ▲ 31.040 past F",
  ]

  expect tab.count(css(".start-mark")) == 6 and tab.count(css(".zone")) == 0
  expect attribute_of(tab, ".start-mark:nth-child(3 of .start-mark)", "d")
    == "M 35.534 -14.529 L 36.253 -15.361"
}

test "the chosen lane's tapes run from the centers to its mark" {
  tab = open_marks()
  tab.click("60 m")
  tab.click("Lane 2")
  expect rows_of(tab, ".readings")[1] == "2 0.898 home 59.959 18.100 60.879 19.200 13.544 before E"
  expect text_of(tab, ".tapes text") == "59.959 m | 18.100 m"

  // These are the centers and (-35.543, -13.032), turned by 16° and moved to (56, 38).
  mark = pixel_of(tab, 25.426, 15.676)
  for (tape, center) in [
    ("a", pixel_of(tab, 78.092, 44.335)),
    ("b", pixel_of(tab, 33.908, 31.665)),
  ] {
    drawn = numbers_in(attribute_of(tab, ".tape.{tape}", "d"))
    for i, wanted in [center.0, center.1, mark.0, mark.1] { expect drawn[i].is_near(wanted, 0.02) }
  }
}

test "a relay has its zones, each with readings for both ends" {
  tab = open_marks()
  tab.click("4 × 100 m")
  expect tab.count(css(".start-mark")) == 6 and tab.count(css(".zone-mark")) == 36
  tab.click("Zone 1 opens")
  expect rows_of(tab, ".readings")[0] == "1 0.000 back 39.780 19.723 40.262 20.679 10.000 before D"
  expect rows_of(tab, ".readings")[2] == "3 20.735 back 58.386 19.200 59.208 20.300 10.489 past D"
  expect text_of(tab, ".tapes text") == "64.219 m | 20.300 m"
  tab.click("Zone 3 closes")
  expect rows_of(tab, ".readings")[1] == "2 2.816 back 59.636 18.100 60.542 19.200 13.011 past D"

  // Lane 1's first zone is shaded from 10 m before D to 10 m past it.
  shaded = numbers_in(attribute_of(tab, ".zone:nth-child(1 of .zone)", "points"))
  expect shaded[..2] == [-12.982, 17.55] and shaded[40..] == [-32.621, 14.666]

  tab.click("100 m")
  expect tab.is_visible("100 m: Start")
}

test "the marks follow the track, even when the chosen lane goes" {
  tab = open_marks()
  tab.click("Lane 6")
  tab.click("Track")
  enter(tab, "Lanes", "2")
  enter(tab, "Lane 1", "0.3")
  tab.click("Marks")

  // The measuring lines are now a meter apart.
  expect text_of(tab, ".readings td:nth-child(2)") == "0.000 | 6.283"
  expect text_of(tab, ".readings [aria-current]") == "2" and tab.count(css(".start-mark")) == 2
}

test "a stagger that carries a start over the finish line is pointed out" {
  tab = open_marks()
  tab.click("400 m")
  expect tab.count(css(".alert")) == 0
  tab.click("Track")
  enter(tab, "Lap length", "100")
  tab.click("Marks")

  // The lanes' laps are 100, 106.9, 113.8, 120.7, 127.6 and 134.6 m.
  expect text_of(tab, ".alert").ends_with("From lane 1 out: 3, 3, 3, 3, 3, 2.")
}

test "a 30 m zone opens 10 m sooner" {
  tab = open_marks()
  tab.click("4 × 100 m")
  tab.click("Zone 1 opens")
  tab.click("Events…")
  tab.click("30 m, from 20 m before the end of a leg to 10 m after")
  tab.press("escape")
  expect rows_of(tab, ".readings")[0].ends_with("20.000 before D")
  expect attribute_of(tab, ".zone-mark:nth-child(1 of .zone-mark)", "d")
    == "M -2.982 17 L -2.982 18.1"
  expect numbers_in(attribute_of(tab, ".zone:nth-child(1 of .zone)", "points"))[..2]
    == [-2.982, 17.55]
}

test "with no events there are no marks, and the page says so" {
  tab = open_marks()
  tab.click("Events…")
  for name in ["200 m", "60 m", "100 m", "400 m", "4 × 100 m"] { tab.click(role(:checkbox, name)) }
  tab.click("Done")
  expect tab.is_visible("There are no events yet. Choose some to get their marks.")
  expect tab.count(css(".start-mark, .tape")) == 0
  tab.click("Undo")
  expect tab.is_visible("4 × 100 m: Start")
}

fn is_runner_at(tab: BrowserTab, lane: Int, x: F64, y: F64) -> Bool {
  is_pinned_at(tab, ".runner:nth-child({lane} of .runner)", x, y)
}

test "runners leave their own marks, and reach the finish line together" {
  tab = open_marks()
  tab.set_frame_rate(4)
  tab.click("Run it")
  expect text_of(tab, ".race-clock") == "200 m to go" and is_runner_at(tab, 3, 94.622, 33.528)
  expect becomes_true(7s, () => text_of(tab, ".race-clock") == "A dead heat")
  expect is_runner_at(tab, 1, 82.929, 27.465) and is_runner_at(tab, 6, 84.445, 22.178)
  wait(3s)
  expect tab.count(css(".runner")) == 0 and tab.is_visible("Run it")
}

test "a race ends at Stop, or when another event is chosen" {
  tab = open_marks()
  tab.click("Run it")
  expect tab.count(css(".runner")) == 6
  tab.click(each("Stop", "60 m"))
  expect tab.count(css(".runner")) == 0 and tab.count(css(".tape")) == 2
}

test "the letters that the readings name are in their places on the plan" {
  tab = open_marks()
  expect text_of(tab, ".peg") == "A | B" and text_of(tab, ".joint") == "F | C | D | E"
  expect is_pinned_at(tab, ".peg.a", 78.092, 44.335) and is_pinned_at(tab, ".peg.b", 33.908, 31.665)

  // Each of the others is just inside the track, 17 m to one side of a center.
  for i, (x, y) in [(82.778, 27.994), (73.406, 60.676), (29.222, 48.006), (38.594, 15.324)] {
    expect is_pinned_at(tab, ".joint:nth-child({i + 1} of .joint)", x, y, pixels: 13.0)
  }
}

test "a curved start is drawn as one curve, and the tapes go to its inside end" {
  tab = open_marks()
  choose_way(tab, "Curved start")
  tab.click("Lane 6")
  expect tab.count(css(".start-mark")) == 6 and tab.count(css(".break-mark")) == 0
  for lane in 1..=6 {
    points = numbers_in(attribute_of(tab, ".start-mark:nth-child({lane} of .start-mark)", "d"))
    expect points.size == 14
    for i in 0..7 {
      (x, y) = unwound_from_f(17.0 + 1.1 * (F64(lane - 1) + F64(i) / 6.0))
      expect (points[2 * i] - x).hypot(points[2 * i + 1] - y) < 0.002
    }
  }

  (x, y) = on_field(unwound_from_f(22.5))
  expect is_pinned_at(tab, ".tape-end", x, y)
}

// A curve that begins at F unwinds from the circle round A, which has a formula.
fn unwound_from_f(out: F64) -> (F64, F64) {
  turn = max(out * out / (17.2 * 17.2) - 1.0, 0.0).sqrt()
  angle = turn - turn.atan()
  (22.9823 + out * angle.sin(), -out * angle.cos())
}

fn on_field(point: (F64, F64)) -> (F64, F64) {
  (sine, cosine) = (16.0.to_radians().sin(), 16.0.to_radians().cos())
  (56.0 + point.0 * cosine - point.1 * sine, 38.0 + point.0 * sine + point.1 * cosine)
}

test "a break line is drawn, and the zones after it are shaded level across the track" {
  tab = open_marks()
  add_event(tab, 4, 200)
  choose_way(tab, "Break after 3 bends")
  expect tab.count(css(".start-mark")) == 6 and tab.count(css(".break-mark")) == 6
  expect attribute_of(tab, ".break-mark:nth-child(1 of .break-mark)", "d")
    .starts_with("M 22.982 17 L")
  tip = numbers_in(attribute_of(tab, ".break-mark:nth-child(6 of .break-mark)", "d"))[12..]
  expect tip[0].is_near(22.9823 - 0.44, 0.001) and tip[1] == 23.6

  // In lane 6, zone 2 runs from 10 m before F to 10 / 17.2 radians round bend A.
  shaded = attribute_of(tab, ".zone:nth-child(12 of .zone)", "points")
  expect shaded.starts_with("12.982 -23.05 ") and shaded.ends_with(" 35.641 -19.263")
}

test "free runners leave the curve, cut in along a straight line, and finish together" {
  tab = open_marks()
  choose_way(tab, "Curved start")
  tab.set_frame_rate(8)
  tab.click("Run it")
  from = on_field(unwound_from_f(22.7))
  expect is_runner_at(tab, 6, from.0, from.1)

  // Lane 6 heads for where she touches lane 1's line, which is 14.814 m round bend A.
  expect becomes_true(2s, () => text_of(tab, ".race-clock") == "195 m to go")
  heading = 14.814 / 17.2 + 16.0.to_radians()
  expect is_runner_at(tab, 6, from.0 + 5.0 * heading.cos(), from.1 + 5.0 * heading.sin())

  expect becomes_true(7s, () => text_of(tab, ".race-clock") == "A dead heat")
  (x, y) = on_field((22.9823, -17.2))
  for lane in 1..=6 { expect is_runner_at(tab, lane, x, y) }
}
