import test_tabs { css }
import ../helpers { drag, enter, open_page, pixel_of, place_of, point_to, pull, text_of }

with test_tabs

const first_place = "translate(56 38) rotate(16)"

test "dragging the infield moves the track, as one step of Undo" {
  tab = open_page()
  pull(tab, (60.0, 30.0), (61.0, 31.0))
  point_to(tab, 60.0, 35.0)
  tab.pointer_up()
  expect place_of(tab) == "translate(56 43) rotate(16)"

  // The corner at (54, 66) is now 2 sin 16° + 23 cos 16° = 22.660 m from the spine.
  expect text_of(tab, "#verdict") == "Doesn’t fit: 1.940 m over the boundary"
  expect tab.count(css(".overrun")) == 1 and tab.count(css(".fence.crossed")) == 2

  tab.click("Undo")
  expect place_of(tab) == first_place and tab.is_disabled("Undo")
  tab.press("control+shift+z")
  expect place_of(tab) == "translate(56 43) rotate(16)" and tab.is_disabled("Redo")
}

test "dragging a straight widens the bends, and the straights shorten to hold the lap" {
  tab = open_page()
  expect text_of(tab, ".dimensions text") == "45.965 m | 17.000 m"

  // This is 4 m straight out from the back straight.
  drag(tab, (60.0, 60.0), (58.897, 63.845))
  expect text_of(tab, ".dimensions text") == "39.681 m | 19.000 m"
}

test "dragging a bend stretches the track, and the knob beyond it turns the track" {
  tab = open_page()
  enter(tab, "Angle", "0")

  // Two meters more of length take 2 / (pi - 2) m from the radius, and the other bend stays.
  drag(tab, (14.0, 44.0), (12.0, 44.0))
  expect tab.value("Bend radius") == "15.25" and place_of(tab) == "translate(55 38) rotate(0)"

  tab.hover("Turn the track")
  tab.pointer_down()
  point_to(tab, 55.0, 70.0)
  tab.pointer_up()
  expect tab.value("Angle") == "90" and tab.value("Bend radius") == "15.25"
}

test "Escape or Undo in the middle of a drag ends it" {
  tab = open_page()
  pull(tab, (60.0, 30.0), (70.0, 30.0))
  expect place_of(tab) == "translate(66 38) rotate(16)"
  tab.press(each("escape", "control+z"))
  point_to(tab, 75.0, 30.0)
  tab.pointer_up()
  expect place_of(tab) == first_place and tab.is_disabled("Undo")
}

test "a second finger or a canceled touch puts the track back" {
  tab = open_page()
  (x, y) = pixel_of(tab, 60.0, 30.0)
  tab.finger_down(css("#plan"), x, y)
  tab.finger_move(css("#plan"), x + 50.0, y)
  expect place_of(tab) != first_place
  tab.cancel_touch()
  expect place_of(tab) == first_place

  tab.finger_down(css("#plan"), x, y)
  tab.finger_move(css("#plan"), x + 50.0, y)
  tab.finger_down(css("#plan"), x - 50.0, y, finger: 2)
  tab.finger_up(finger: 2)
  tab.finger_up()
  expect place_of(tab) == first_place and tab.is_disabled("Undo")
}

test "the arrow keys move a handle, and a click on one changes nothing" {
  tab = open_page()
  tab.click("Pull bend A")
  expect tab.is_disabled("Undo")
  tab.press_in("Move the track", "right")
  tab.press_in("Move the track", "shift+down")
  expect place_of(tab) == "translate(56.1 37) rotate(16)"
}

test "an arrow key turns a full-size track that lies on the diagonal" {
  tab = open_page()
  tab.click("400 m")
  enter(tab, "Angle", "45")
  tab.press_in("Turn the track", "up")
  expect tab.value("Angle") == "45.1"
}

test "dragging the grass pans the view, and a button brings everything back" {
  tab = open_page()
  before = pixel_of(tab, 0.0, 0.0)
  drag(tab, (5.0, 12.0), (25.0, 12.0))
  tab.click("Zoom in")
  expect pixel_of(tab, 0.0, 0.0) != before and place_of(tab) == first_place
  tab.click("Show everything")
  expect pixel_of(tab, 0.0, 0.0) == before
}
