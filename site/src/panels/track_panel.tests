import test_tabs { css }
import ../helpers { enter, open_page, place_of, text_of }

with test_tabs

test "typing the standard track gives the rule book's figures" {
  tab = open_page()
  tab.click("400 m")
  for (label, text) in [
    ("Bend radius", "36.5"), ("Lanes", "8"), ("Lane width", "1.22"), ("Lane 1", "0.3"),
    ("Safety margin", "2"),
  ] {
    enter(tab, label, text)
  }

  expect text_of(tab, ".figures dd") == "84.389 m | 115.611 m | 453.030 m | 180.909 × 96.520 m"
  expect tab.count(css(".lane-line")) == 9 and tab.value("Lap length") == "400"

  // Ten centimeters more of radius is 0.628 m more of lap.
  enter(tab, "Other lanes", "0.3")
  expect tab.is_visible("453.658 m")
}

test "a lap that is too short for the bends shrinks them, and an angle wraps round" {
  tab = open_page()
  enter(tab, "Lap length", "100")
  enter(tab, "Angle", "-90")
  expect tab.value("Bend radius") == "8.5" and place_of(tab) == "translate(56 38) rotate(270)"
}

test "moving lane 1's measuring line out tightens the widest bends, as one step of Undo" {
  tab = open_page()
  enter(tab, "Bend radius", "31.312")
  enter(tab, "Lane 1", "0.5")
  expect tab.value("Bend radius") == "31.012" and tab.value("Lap length") == "200"
  expect tab.texts(css(".figures dd"))[0] == "1.002 m"
  tab.click("Undo")
  expect tab.value("Bend radius") == "31.312" and tab.value("Lane 1") == "0.2"
}
