import test_tabs
import ../helpers { load, open_page, opening_track_on, text_of }
import ../rules/samples { Sample }
import ../rules/segment { Point }
import ../rules/survey { Scribble, boundary_through, meets_itself }

test "a boundary's fault is named truly, and corners that hide each other by their numbers" (
  scribble: Scribble,
) {
  corners = scribble.map(((x, y)) => Point { x: x * 30_000, y: y * 30_000 })
  layout = Layout { ..Sample.corner_lot.layout(), boundary: boundary_through(corners) }
  words = verdict_words(layout, layout.verdict())
  if Set.of(corners).size == corners.size {
    expect words.ends_with("crosses or touches itself") == meets_itself(corners)
  } else {
    named = words.words().list().filter_map(word => word.to_int())
    expect named.size == 2 and named[0] < named[1]
    expect corners[named[0] - 1] == corners[named[1] - 1]
  }
}

test "the meters over the boundary grow with the lap" with test_tabs {
  tab = open_page()
  tab.click("Field")
  tab.click("Behind the gym")
  tab.click("Track")
  for (lap, over) in [("200 m", "9.407"), ("300 m", "34.407"), ("400 m", "59.407")] {
    tab.click(lap)
    expect text_of(tab, "#verdict") == "Doesn’t fit: {over} m over the boundary"
  }
}

test "a corner that moves no fence doesn't change the meters over" with test_tabs {
  words = "Doesn’t fit: 47.582 m over the boundary"
  tab = open_page()
  tab.click("400 m")
  tab.click("Field")
  tab.click("Use rectangle")
  expect text_of(tab, "#verdict") == words
  tab.press_in("Add a corner after corner 4", "enter")
  tab.press_in("Add a corner after corner 2", "enter")
  expect text_of(tab, "#verdict") == words
  tab.click("Sheet")
  expect text_of(tab, ".alert.danger") == "{words}. Don’t set it out as it is."
}

test "a fence between the bend centers is said to cut across the track" with test_tabs {
  tab = open_page()
  corners = [(0, 0), (100, 0), (100, 60), (64, 60), (64, 20), (60, 20), (60, 60), (0, 60)]
  load(tab, opening_track_on(corners))
  expect text_of(tab, "#verdict") == "Doesn’t fit: a fence cuts across the track"
}
