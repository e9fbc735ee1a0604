import test_tabs
import ../helpers { design_with, load, open_page, text_of, use_rectangle, use_sample }
import ../rules/fixtures { opening_track_on }
import ../rules/layout { Angle, Layout, Margin, Place }
import ../rules/samples { Sample }
import ../rules/segment { Point }
import ../rules/survey {
  Scribble, Star, boundary_through, clearance, is_fenced_off, meets_itself, printed,
  span_to_a_fence, winds_round,
}
import ../rules/track { Lanes, Lap, Radius, Track }
import ../rules/vec { Vec }

test "a boundary's fault is named truly, and corners that hide each other by their numbers" (
  scribble: Scribble,
) {
  corners = scribble.map(((x, y)) => Point { x: x * 30_000, y: y * 30_000 })
  layout = Layout { ..Sample.corner_lot.layout(), boundary: boundary_through(corners) }
  words = verdict_words(layout.verdict())
  if Set.of(corners).size == corners.size {
    expect words.ends_with("crosses or touches itself") == meets_itself(corners)
  } else {
    named = words.words().list().filter_map(word => word.to_int())
    expect named.size == 2 and named[0] < named[1]
    expect corners[named[0] - 1] == corners[named[1] - 1]
  }
}

fn expect_true_overrun(layout: Layout) {
  verdict = layout.verdict()
  if verdict is not :cut_across | :touches | :overruns(_) { return }
  (corners, spine, track) = (layout.boundary.corners, layout.spine(), layout.track)
  words = verdict_words(verdict)
  outside = [spine.from, spine.to]
    .filter(center => not winds_round(corners, center) or span_to_a_fence(corners, center) == 0.0)
    .map(center => span_to_a_fence(corners, center))
  if outside.is_empty() and is_fenced_off(corners, spine.from, spine.to) {
    expect words == "Doesn’t fit: a fence cuts across the track"
    return
  }

  over = if outside.max() is some(farthest) {
    farthest + F64(track.radius + track.lanes.count * track.lanes.width + layout.margin)
  } else {
    F64(layout.margin) - clearance(layout)
  }

  if words.ends_with("touches the boundary") {
    expect over < 1.21
  } else {
    // Rounding the centers can move them 0.71 mm, and the figure is rounded too.
    expect words.ends_with(" m over the boundary")
    expect printed(words.words().list()[2]).is_near(over, 1.21)
  }
}

test "a track that slides out of a jagged field is said to be as far over as it is" (
  star: Star,
  lap: Lap,
  radius: Radius,
  lanes: Lanes,
  margin: Margin,
  angle: Angle,
  heading: Angle,
) {
  (boundary, track) = (star.boundary(), Track(lap, radius, lanes))
  for meters in 0..165 by 7 {
    middle = Point.nearest(Vec.toward(F64(heading) * 0.1) * F64(meters))
    expect_true_overrun(Layout { boundary, track, place: Place { middle, angle }, margin })
  }
}

// The north fence has a corner every 10 m, which may be on the line between the centers.
type Height = Int where 1 <= it <= 4
type Skyline = List<Height> where it.size == 11

test "a fence cuts across just if it goes right through, whichever corner is the first" (
  skyline: Skyline,
) {
  corners = [(0, 0), (100, 0)] + List.filled_by(11, i => (100 - 10 * i, 15 * skyline[i]))
  for first in 0..corners.size {
    expect_true_overrun(opening_track_on(corners[first..] + corners[..first]))
  }
}

test "a track whose middle is in a notch is off the field, though both its centers are on it" {
  corners = [(0, 0), (100, 0), (100, 60), (52, 60), (52, 20), (48, 20), (48, 60), (0, 60)]
  layout = opening_track_on(corners)
  expect verdict_words(layout.verdict()) == "Doesn’t fit: the track is off the field"
}

test "a margin that just touches is told from one that is 5 mm clear or 5 mm over" with test_tabs {
  tab = open_page()
  for (width, words) in [
    ("49.2", "Doesn’t fit: the safety margin touches the boundary"),
    ("49.21", "Fits, with 0.005 m to spare"),
    ("49.19", "Doesn’t fit: 0.005 m over the boundary"),
  ] {
    use_rectangle(tab, "120", width)
    expect text_of(tab, "#verdict") == words
  }
}

test "the meters over the boundary grow with the lap" with test_tabs {
  tab = open_page()
  use_sample(tab, "Behind the gym")
  tab.click("Track")
  for (lap, over) in [("200 m", "9.407"), ("300 m", "34.407"), ("400 m", "59.407")] {
    tab.click(lap)
    expect text_of(tab, "#verdict") == "Doesn’t fit: {over} m over the boundary"
  }
}

test "a corner that moves no fence doesn't change the meters over" with test_tabs {
  words = "Doesn’t fit: 47.582 m over the boundary"
  tab = open_page()
  tab.click("400 m")
  tab.click("Field")
  tab.click("Use rectangle")
  expect text_of(tab, "#verdict") == words
  tab.press_in("Add a corner after corner 4", "enter")
  tab.press_in("Add a corner after corner 2", "enter")
  expect text_of(tab, "#verdict") == words
  tab.click("Sheet")
  expect text_of(tab, ".alert.danger") == "{words}. Don’t set it out as it is."
}

test "a fence between the bend centers is said to cut across the track" with test_tabs {
  tab = open_page()
  corners = [(0, 0), (100, 0), (100, 60), (64, 60), (64, 20), (60, 20), (60, 60), (0, 60)]
  load(tab, design_with(opening_track_on(corners)))
  expect text_of(tab, "#verdict") == "Doesn’t fit: a fence cuts across the track"
}
