// These read the printed rows, and judge them by a track that is worked out with the true pi.
// Every length is in millimeters.
import ./event { Event, ZoneRule }
import ./ovals { Oval, oval_of }
import ./survey { printed, span }
import ./track { Lanes, Lap, Radius }

fn left_by_the_book(event: Event, line: Line, zones: ZoneRule) -> F64 {
  meters = match line {
    :start => event.runners * event.leg
    :break_line => panic("where a break line is depends on the track")
    :zone_opens(zone) => (event.runners - zone) * event.leg + if zones == :thirty { 20 } else { 10 }
    :zone_closes(zone) => (event.runners - zone) * event.leg - 10
  }

  F64(meters) * 1e3
}

// Bends are counted to the micrometer, so each lap may add a little to the half millimeter that
// rounding takes.
fn drift(track: Track, left: F64) -> F64 { 0.004 * (1.0 + left / F64(track.lap)) }

fn expect_true_tapes(row: MarkRow, track: Track, left: F64) {
  (oval, slack) = (oval_of(track, row.lane), drift(track, left))
  inside = oval.point(left, oval.edge)
  outside = oval.point(left, oval.edge + F64(track.lanes.width))
  expect printed(row.inside_a).is_near(span(oval.a(), inside), 0.5 + slack)
  expect printed(row.inside_b).is_near(span(-oval.a(), inside), 0.5 + slack)
  expect printed(row.outside_a).is_near(span(oval.a(), outside), 0.5 + slack)
  expect printed(row.outside_b).is_near(span(-oval.a(), outside), 0.5 + slack)
  if inside.y.abs() > slack {
    expect row.side == if inside.y < 0.0 { "home" } else { "back" }
  }

  crossing = min(oval.crossing_degrees(inside), oval.crossing_degrees(outside))
  if not crossing.is_near(12.0, 0.02) { expect row.is_shallow == (crossing < 12.0) }
}

// The check names the nearest joint, the right side of it, and the straight tape from there.
fn expect_true_check(row: MarkRow, track: Track, left: F64) {
  (oval, slack) = (oval_of(track, row.lane), drift(track, left))
  (length, way, letter) = match row.check.words().list()[..] {
    ["on", letter] => (0.0, "on", letter)
    [length, way, letter] => (printed(length), way, letter)
    else => panic("{row.check} isn't a check")
  }

  joint = oval.left_at_joint(letter)
  tape = span(oval.point(joint, oval.edge), oval.point(left, oval.edge))
  expect length.is_near(tape, 0.5 + slack)
  past = run_since(oval, joint, left)
  if way != "on" {
    expect length > 0.0 and way == if past > 0.0 { "past" } else { "before" }
  }

  for other in ["C", "D", "E", "F"] {
    expect past.abs() <= run_since(oval, oval.left_at_joint(other), left).abs() + slack
  }
}

// This goes the shorter way round, and is negative if the joint is still ahead.
fn run_since(oval: Oval, joint: F64, left: F64) -> F64 {
  (joint - left + oval.lap() / 2.0).floor_mod(oval.lap()) - oval.lap() / 2.0
}

// Level with lane 1, a lane would have as far to turn, on a longer radius.
fn expect_true_stagger(row: MarkRow, track: Track, left: F64) {
  first = oval_of(track, 1)
  loss = first.turning(left) * (oval_of(track, row.lane).radius - first.radius)
  expect printed(row.stagger).is_near(loss, 0.5 + drift(track, left))
}

fn expect_true_rows(track: Track, event: Event, zones: ZoneRule) {
  for line in event.lines() {
    left = left_by_the_book(event, line, zones)
    for row in mark_rows(Course(track, event, zones, :in_lanes), line) {
      expect_true_tapes(row, track, left)
      expect_true_check(row, track, left)
      expect_true_stagger(row, track, left)
    }
  }
}

test "every cell of every start and relay zone is true, on any track" (
  lap: Lap,
  radius: Radius,
  lanes: Lanes,
  event: Event,
  zones: ZoneRule,
) {
  expect_true_rows(Track(lap, radius, lanes), event, zones)
}

const school = Track(200_000, 17_000, Lanes { width: 1_100, first_offset: 300 })

// Its lanes are as unlike each other as they can be, and its races have the most bends.
const tiny =
  Track(50_000, 5_000, Lanes { count: 10, width: 2_000, first_offset: 0, other_offset: 500 })

test "the rows are true for marks at every meter round a track, and for the longest races" {
  (track, zones) = (each(school, tiny), each(ZoneRule.all))
  for leg in 30..=260 { expect_true_rows(track, Event { runners: 2, leg }, zones) }
  for event in [Event { leg: 10_000 }, Event { leg: 9_999 }, Event { runners: 8, leg: 1_250 }] {
    expect_true_rows(track, event, zones)
  }
}

test "the lap warning counts how often each lane's runner passes the finish line" (
  lap: Lap,
  radius: Radius,
  lanes: Lanes,
  event: Event,
) {
  (track, left) = (Track(lap, radius, lanes), left_by_the_book(event, :start, :twenty))
  var counts: List<Int> = [(event.runners * event.leg * 1000 - 1) / lap]
  for lane in 2..=lanes.count {
    laps = left / oval_of(track, lane).lap()

    // A start that is a hair from the finish line could be counted either way.
    if laps.is_near(laps.round(), 1e-6) { return }
    counts.push(laps.floor().to_int_clamped())
  }

  warning = lap_warning(mark_rows(Course(track, event, :twenty, :in_lanes), :start))
  if counts.min() == counts.max() {
    expect warning is none
  } else {
    expect warning?.ends_with("From lane 1 out: {counts.map(count => "{count}").join(", ")}.")
      == true
  }
}
