// These are few enough that segments often touch, cross or line up.
type Step = Int where -6 <= it <= 6
data Sketch { x1: Step, y1: Step, x2: Step, y2: Step }

fn Sketch.segment(self) -> Segment {
  Segment {
    from: Point { x: @x1 * 1000, y: @y1 * 1000 },
    to: Point { x: @x2 * 1000, y: @y2 * 1000 },
  }
}

fn distance_to_point(segment: Segment, point: Point) -> F64 {
  (from, run) = (segment.from.in_meters(), segment.to.in_meters() - segment.from.in_meters())
  share = if run.length() == 0.0 { 0.0 } else { (point.in_meters() - from).dot(run) / run.dot(run) }
  (from + run * share.clamp(0.0, 1.0)).distance_to(point.in_meters())
}

// The textbook way: nothing if they cross, and otherwise from the nearest of the four ends.
fn plain_distance(a: Segment, b: Segment) -> F64 {
  if a.side_of(b.from) * a.side_of(b.to) < 0 and b.side_of(a.from) * b.side_of(a.to) < 0 {
    return 0.0
  }

  min(
    min(distance_to_point(a, b.from), distance_to_point(a, b.to)),
    min(distance_to_point(b, a.from), distance_to_point(b, a.to)),
  )
}

test "segments are found to be apart whenever they are" (near: Sketch, far: Sketch) {
  (a, b) = (near.segment(), far.segment())
  meters = plain_distance(a, b)
  expect max(distance_between(a, b), 0.0).is_near(meters, 1e-9)
  expect not are_apart(a, b, to_millimeters(meters) + 1)
  if meters > 0.002 { expect are_apart(a, b, to_millimeters(meters) - 1) }
}

test "touching isn't apart, and a crossing has a depth" {
  level = Sketch { x1: -5, y1: 0, x2: 5, y2: 0 }.segment()
  above = Sketch { x1: 0, y1: 2, x2: 0, y2: 6 }.segment()
  expect are_apart(level, above, 1_999) and not are_apart(level, above, 2_000)
  expect distance_between(level, Sketch { x1: 0, y1: -1, x2: 0, y2: 6 }.segment()) == -1.0
}
