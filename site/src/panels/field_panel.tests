import test_tabs { BrowserTab, css }
import ../helpers { attribute_of, drag, enter, open_page, place_of, text_of, use_rectangle }

with test_tabs

fn open_rectangle() -> BrowserTab {
  tab = open_page()
  tab.click("Field")
  enter(tab, "Length", "120")
  tab.type("Width", "50")
  tab.click("Use rectangle")
  tab
}

fn outline(tab: BrowserTab) -> Text { attribute_of(tab, ".field", "d") }

test "a typed rectangle becomes the field, with the track in its middle" {
  tab = open_rectangle()
  expect outline(tab) == "M 0 0 L 120 0 L 120 50 L 0 50 Z"
  expect place_of(tab) == "translate(60 25) rotate(0)"
  expect text_of(tab, "#verdict") == "Fits, with 0.400 m to spare"
  expect text_of(tab, "#area") == "6,000 m² inside"
}

test "a rectangle that is wider than it is long turns the track to lie along it" {
  tab = open_page()
  use_rectangle(tab, "60", "100")
  tab.click("Track")
  expect tab.value("Angle") == "90" and text_of(tab, "#verdict") == "Fits, with 2.418 m to spare"
  tab.click("Sheet")
  expect tab.texts(css("#pegs dd"))[..2] == [
    "40.373 m from corner 3, 40.373 m from corner 4",
    "40.373 m from corner 1, 40.373 m from corner 2",
  ]
}

test "corners can be dragged, typed, added and removed" {
  tab = open_rectangle()
  drag(tab, (120.0, 50.0), (90.0, 40.0))
  enter(tab, "Corner 4 east", "-2.5")
  expect outline(tab) == "M 0 0 L 120 0 L 90 40 L -2.5 50 Z"
  expect text_of(tab, ".fence-length") == "120.0 m | 50.0 m | 93.0 m | 50.1 m"
  expect text_of(tab, ".corners td:nth-child(4)") == "120.00 m | 50.00 m | 93.04 m | 50.06 m"

  tab.click("Add a corner after corner 2")
  drag(tab, (60.0, 0.0), (60.0, -5.0))
  tab.press_in("Add a corner after corner 1", "enter")
  expect outline(tab) == "M 0 0 L 30 -2.5 L 60 -5 L 120 0 L 105 20 L 90 40 L -2.5 50 Z"

  for _ in 0..4 { tab.click("Remove corner 2") }
  expect outline(tab) == "M 0 0 L 90 40 L -2.5 50 Z" and tab.is_disabled("Remove corner 1")
}

test "a measured corner that is nudged there and back is where it was" {
  tab = open_page()
  tab.click("Field")
  enter(tab, "Corner 6 east", "53.9")
  enter(tab, "Corner 6 north", "62.96")
  tab.press_in("Move corner 6", "right")
  tab.press_in("Move corner 6", "left")

  // It is 2.1 sin 16° + 24.96 cos 16° = 24.572 m from the spine, and the margin ends at 24.6 m.
  expect text_of(tab, "#verdict") == "Doesn’t fit: 0.028 m over the boundary"
  expect tab.value("Corner 6 north") == "62.96"
}

test "a boundary that crosses itself holds no track" {
  tab = open_rectangle()
  enter(tab, "Corner 3 east", "-20")
  expect text_of(tab, "#verdict") == "Doesn’t fit: the boundary crosses or touches itself"
  expect tab.count(css("#area")) == 0 and tab.is_disabled("Fit it for me")
}

test "a last corner that is typed on top of the first is named" {
  tab = open_rectangle()
  tab.press_in("Add a corner after corner 4", "enter")
  enter(tab, "Corner 5 north", "0")
  expect text_of(tab, "#verdict") == "Doesn’t fit: corners 1 and 5 are in one place"
  expect tab.count(css("#area")) == 0 and tab.is_disabled("Fit it for me")
}

test "a sample replaces the field and the track, until it is undone" {
  tab = open_rectangle()
  tab.click("Soccer field")

  // The bends, six lanes and the margin take 23 + 7.32 + 1 m of the 34 m to each side, and half
  // of the straight and those take 57.378 m of the 60 m to each end.
  expect text_of(tab, "#verdict") == "Fits, with 2.622 m to spare"
  tab.click("Undo")
  expect outline(tab) == "M 0 0 L 120 0 L 120 50 L 0 50 Z"
}

fn click_at(tab: BrowserTab, points: [(F64, F64)]) {
  for point in points { drag(tab, point, point) }
}

test "a boundary is drawn a click at a time, and closed at its first corner" {
  tab = open_rectangle()
  tab.click("Draw a new boundary")

  // The second corner is clicked twice, and the third is a slip that is taken back.
  click_at(tab, [(5.0, 0.0), (105.0, 0.0), (105.0, 0.0), (50.0, 20.0)])
  tab.click("Undo")
  expect tab.is_disabled("Close the boundary")
  click_at(tab, [(105.0, 55.0), (5.0, 55.0)])
  expect text_of(tab, ".fence-length") == "100.0 m | 55.0 m | 100.0 m"
  click_at(tab, [(5.3, 0.3)])
  expect outline(tab) == "M 5 0 L 105 0 L 105 55 L 5 55 Z" and tab.is_visible("Draw a new boundary")
}

test "a drawing that is left unfinished changes nothing, and isn't there next time" {
  set_time_limit(120s)
  tab = open_rectangle()
  tab.click("Draw a new boundary")
  click_at(tab, [(5.0, 0.0), (105.0, 0.0), (50.0, 20.0)])
  expect tab.count(css(".sketch .corner")) == 3
  match each(0..3) {
    0 => tab.press("escape")
    1 => tab.click("Cancel")
    else => tab.click("Track")
  }

  tab.click("Field")
  tab.click("Draw a new boundary")
  expect outline(tab) == "M 0 0 L 120 0 L 120 50 L 0 50 Z"
    and tab.count(css(".sketch .corner")) == 0
}
