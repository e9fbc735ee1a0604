// These read the printed rows, and judge them by a track that is worked out with the true pi.
// Every length is in millimeters.
import ./event { Event, Way, ZoneRule }
import ./fixtures { course_for, opening_track }
import ./ovals { Oval, oval_of }
import ./samples { Sample }
import ./survey { printed, span }
import ./track { Lanes, Lap, Radius, Track }

fn left_by_the_book(event: Event, line: Line, zones: ZoneRule) -> F64 {
  meters = match line {
    :start => event.runners * event.leg
    :break_line => panic("where a break line is depends on the track")
    :zone_opens(zone) => (event.runners - zone) * event.leg + if zones == :thirty { 20 } else { 10 }
    :zone_closes(zone) => (event.runners - zone) * event.leg - 10
  }

  F64(meters) * 1e3
}

// Bends are counted to the micrometer, so each lap may add a little to the half millimeter that
// rounding takes.
fn drift(track: Track, left: F64) -> F64 { 0.004 * (1.0 + left / F64(track.lap)) }

fn expect_true_tapes(row: MarkRow, track: Track, left: F64) {
  (oval, slack) = (oval_of(track, row.lane), drift(track, left))
  inside = oval.point(left, oval.edge)
  outside = oval.point(left, oval.edge + F64(track.lanes.width))
  expect printed(row.inside.from_a).is_near(span(oval.a(), inside), 0.5 + slack)
  expect printed(row.inside.from_b).is_near(span(-oval.a(), inside), 0.5 + slack)
  expect printed(row.outside.from_a).is_near(span(oval.a(), outside), 0.5 + slack)
  expect printed(row.outside.from_b).is_near(span(-oval.a(), outside), 0.5 + slack)
  if inside.y.abs() > slack {
    expect row.inside.side == if inside.y < 0.0 { "home" } else { "back" }
  }

  crossing = min(oval.crossing_degrees(inside), oval.crossing_degrees(outside))
  if not crossing.is_near(12.0, 0.02) { expect row.is_flagged_at(row.inside) == (crossing < 12.0) }
}

// The check names the nearest joint, the right side of it, and the straight tape from there.
fn expect_true_check(check: Str, oval: Oval, left: F64, slack: F64) {
  (length, way, letter) = match check.words().list()[..] {
    ["on", letter] => (0.0, "on", letter)
    [length, way, letter] => (printed(length), way, letter)
    else => panic("{check} isn't a check")
  }

  joint = oval.left_at_joint(letter)
  tape = span(oval.point(joint, oval.edge), oval.point(left, oval.edge))
  expect length.is_near(tape, 0.5 + slack)
  past = run_since(oval, joint, left)
  if way != "on" {
    expect length > 0.0 and way == if past > 0.0 { "past" } else { "before" }
  }

  for other in ["C", "D", "E", "F"] {
    expect past.abs() <= run_since(oval, oval.left_at_joint(other), left).abs() + slack
  }
}

// This goes the shorter way round, and is negative if the joint is still ahead.
fn run_since(oval: Oval, joint: F64, left: F64) -> F64 {
  (joint - left + oval.lap() / 2.0).floor_mod(oval.lap()) - oval.lap() / 2.0
}

// Level with lane 1, a lane would have as far to turn, on a longer radius.
fn expect_true_stagger(row: MarkRow, track: Track, left: F64) {
  first = oval_of(track, 1)
  loss = first.turning(left) * (oval_of(track, row.lane).radius - first.radius)
  expect printed(row.stagger).is_near(loss, 0.5 + drift(track, left))
}

fn expect_true_rows(track: Track, event: Event, zones: ZoneRule) {
  for line in event.lines() {
    left = left_by_the_book(event, line, zones)
    for row in mark_rows(Course(track, event, zones, :in_lanes), line) {
      expect_true_tapes(row, track, left)
      expect_true_check(row.inside.check, oval_of(track, row.lane), left, drift(track, left))
      expect_true_stagger(row, track, left)
    }
  }
}

test "every cell of every start and relay zone is true, on any track" (
  lap: Lap,
  radius: Radius,
  lanes: Lanes,
  event: Event,
  zones: ZoneRule,
) {
  expect_true_rows(Track(lap, radius, lanes), event, zones)
}

// Lane 1 is measured farther out than the others.
const curbed = opening_track.with_lanes(Lanes { ..opening_track.lanes, first_offset: 300 })

// Its lanes are as unlike each other as they can be, and its races have the most bends.
const tiny =
  Track(50_000, 5_000, Lanes { count: 10, width: 2_000, first_offset: 0, other_offset: 500 })

test "the rows are true for marks at every meter round a track, and for the longest races" {
  (track, zones) = (each(curbed, tiny), each(ZoneRule.all))
  for leg in 30..=260 { expect_true_rows(track, Event { runners: 2, leg }, zones) }
  for event in [Event { leg: 10_000 }, Event { leg: 9_999 }, Event { runners: 8, leg: 1_250 }] {
    expect_true_rows(track, event, zones)
  }
}

test "the lap warning counts how often each lane's runner passes the finish line" (
  lap: Lap,
  radius: Radius,
  lanes: Lanes,
  event: Event,
) {
  (track, left) = (Track(lap, radius, lanes), left_by_the_book(event, :start, :twenty))
  var counts: List<Int> = [(event.runners * event.leg * 1000 - 1) / lap]
  for lane in 2..=lanes.count {
    laps = left / oval_of(track, lane).lap()

    // A start that is a hair from the finish line could be counted either way.
    if laps.is_near(laps.round(), 1e-6) { return }
    counts.push(laps.floor().to_int_clamped())
  }

  warning = lap_warning(mark_rows(Course(track, event, :twenty, :in_lanes), :start))
  if counts.min() == counts.max() {
    expect warning is none
  } else {
    expect warning?.ends_with("From lane 1 out: {counts.map(count => "{count}").join(", ")}.")
      == true
  }
}

fn expect_true_ends(row: MarkRow, track: Track, left: F64) {
  (lane, slack) = (oval_of(track, row.lane), drift(track, left))
  outer = lane.edge + F64(track.lanes.width)
  for (edge, readings) in [(lane.edge, row.inside), (outer, row.outside)] {
    end = oval_of(track, 1).unwound(left, edge)
    expect printed(readings.from_a).is_near(span(lane.a(), end), 0.5 + slack)
    expect printed(readings.from_b).is_near(span(-lane.a(), end), 0.5 + slack)
    if end.y.abs() > slack {
      expect readings.side == if end.y < 0.0 { "home" } else { "back" }
    }

    crossing = lane.crossing_degrees(end)
    if not crossing.is_near(12.0, 0.02) { expect row.is_flagged_at(readings) == (crossing < 12.0) }
    expect_true_check(
      readings.check,
      Oval { ..lane, edge },
      lane.left_beside(end, near: left),
      slack,
    )
  }
}

fn expect_true_curved_rows(course: Course) {
  (track, freed) = (course.track, F64(course.curve?.left else return) / 1e3)
  for line in course.lines() {
    left = if line == :break_line {
      freed
    } else {
      left_by_the_book(course.event, line, course.zones)
    }

    for row in mark_rows(course, line) {
      (first, oval) = (oval_of(track, 1), oval_of(track, row.lane))
      level = oval.level_with(first, left)
      crosses =
        oval.left_beside(first.unwound(freed, oval.radius), near: oval.level_with(first, freed))
      own = if left < freed { level } else { crosses + left - freed }
      expect printed(row.stagger).is_near(level - own, 0.5 + drift(track, left))
      if line == (if course.wanted == :curved_start { Line.start } else { Line.break_line }) {
        expect_true_ends(row, track, left)
      } else {
        expect_true_tapes(row, track, own)
        expect_true_check(row.inside.check, oval, own, drift(track, left))
      }

      laps = own / oval.lap()
      if not laps.is_near(laps.round(), 1e-6) { expect F64(row.full_laps) == laps.floor() }
    }
  }
}

test "every cell is true with a break line or a curved start too, and so are the laps" (
  lap: Lap,
  radius: Radius,
  lanes: Lanes,
  event: Event,
  zones: ZoneRule,
) {
  for way in Way.all {
    expect_true_curved_rows(Course(Track(lap, radius, lanes), event, zones, way))
  }
}

test "those rows are true for curves all round a track, and for the longest races" {
  (track, way) = (each(curbed, tiny, tiny.with_radius(160_000)), each(Way.all[1..]))
  for leg in 250..350 { expect_true_curved_rows(course_for(2, leg, way, track)) }

  for event in [Event { leg: 10_000 }, Event { leg: 9_999 }, Event { runners: 8, leg: 1_250 }] {
    expect_true_curved_rows(Course(track, event, :thirty, way))
  }
}

fn staggers(course: Course, line: Line) -> Text {
  mark_rows(course, line).map(row => row.stagger).join(" ")
}

test "an 800 m that breaks after a bend is staggered for that bend, and for cutting in" {
  course = course_for(1, 800, :break_after_one)
  expect staggers(course, :start) == "0.000 3.469 6.964 10.485 14.032 17.604"
  expect lap_warning(mark_rows(course, :start)) is none
  expect staggers(course, :break_line) == "0.000 0.013 0.052 0.118 0.209 0.325"
  last = mark_rows(course, :break_line)[5]
  expect last.outside.from_a == "23.604" and last.outside.from_b == "51.278"
  expect last.outside.side == "back" and last.outside.check == "0.440 past C"
}

test "a full-size track gets the standard staggers for its 800 m" {
  course = course_for(1, 800, :break_after_one, Sample.full_size.layout().track)
  expect staggers(course, :start) == "0.000 3.526 7.384 11.259 15.151 19.061 22.988 26.932"
  expect mark_rows(course, :break_line)[7].stagger == "0.417"
}

test "a bend that lane 1 starts partway round is the first" {
  course = course_for(1, 800, :break_after_one, Sample.behind_the_gym.layout().track)
  expect mark_rows(course, :break_line)[0].inside.check == "on E"
  expect staggers(course, :start) == "0.000 0.922 1.869 2.841"
}

test "a curved start begins where lane 1 did, and leans forward" {
  course = course_for(1, 1500, :curved_start)
  expect staggers(course, :start) == "0.000 0.271 0.792 1.500 2.376 3.411"
  (first, last) = (mark_rows(course, :start)[0], mark_rows(course, :start)[5])
  expect first.inside.check == "on D"
  expect last.inside.from_a == "53.974"
    and last.inside.from_b == "22.500"
    and last.inside.check == "3.209 past D"
  expect last.outside.from_a == "55.402" and last.outside.from_b == "23.600"
  expect last.outside.check == "4.366 past D"
}

test "a curved start that crosses the finish line gets the warning about laps" {
  // Lane 1 starts a meter before F, and lane 4's stagger is the first that is longer.
  warning = lap_warning(mark_rows(course_for(1, 801, :curved_start), :start))
  expect warning?.ends_with("From lane 1 out: 4, 4, 4, 3, 3, 3.") == true
  expect lap_warning(mark_rows(course_for(1, 800, :curved_start), :start)) is none
}
