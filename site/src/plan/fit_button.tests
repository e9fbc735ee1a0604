import test_tabs { BrowserTab, open_tab, wait }
import ../helpers { drag, enter, load, open_page, place_of, text_of, use_rectangle }
import ../rules/fixtures { ellipse }
import ../rules/samples

with test_tabs

fn fit_to_rectangle(length: Str, width: Str) -> BrowserTab {
  tab = open_page()
  use_rectangle(tab, length, width)
  tab.click("Track")
  expect text_of(tab, "#verdict").starts_with("Doesn’t fit")
  tab.click("Fit it for me")
  wait(1s)
  tab
}

test "a track that is too wide is reshaped, as one step of Undo" {
  tab = fit_to_rectangle("120", "45")
  expect text_of(tab, "#verdict").starts_with("Fits") and tab.value("Lap length") == "200"
  expect tab.is_visible("The bend radius is now {tab.value("Bend radius")} m, to make it fit.")
  tab.click("Undo")
  expect tab.value("Bend radius") == "17" and place_of(tab) == "translate(60 22.5) rotate(0)"
}

test "a shorter lap is offered, and is used only if it is accepted" {
  // Bends of 14.9 m fill the width, and leave 35 m for each straight: a lap of 164.9 m.
  tab = fit_to_rectangle("80", "45")
  expect tab.is_visible("No room was found for a 200 m lap")
  tab.press("escape")
  expect tab.value("Lap length") == "200"
  tab.click("Fit it for me")
  wait(1s)
  tab.click("Use 160 m")
  expect text_of(tab, "#verdict").starts_with("Fits") and tab.value("Lap length") == "160"
}

test "an offer isn't used if the design has changed since it was made" {
  tab = fit_to_rectangle("80", "45")
  enter(open_tab("/"), "Lanes", "8")
  tab.click("Use 160 m")
  expect tab.value("Lanes") == "8" and tab.value("Lap length") == "200"
  expect tab.is_visible("The design has changed since that was offered. Try fitting it again.")
}

test "a field that is too small for any lap says so" {
  tab = fit_to_rectangle("20", "20")
  expect tab.is_visible("No room was found for any lap. Try fewer or narrower lanes.")
}

test "a field with the most corners can be searched, and its track dragged" {
  set_time_limit(120s)
  var design = samples.first_design()
  design.layout.boundary = ellipse(50.0, 35.0)
  tab = open_page()
  load(tab, design)
  tab.click("400 m")
  drag(tab, (60.0, 30.0), (70.0, 30.0))
  tab.click("Fit it for me")
  wait(1s)
  expect tab.is_visible("No room was found for a 400 m lap")
}
