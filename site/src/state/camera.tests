import test_tabs { BrowserTab, css }
import ../helpers { attribute_of, open_page, pixel_of, place_of, text_of, use_sample }

with test_tabs

fn is_in_view(tab: BrowserTab, x: F64, y: F64) -> Bool {
  (plan, (left, top)) = (tab.bounding_box(css("#plan")), pixel_of(tab, x, y))
  0.0 <= left <= plan.width and 0.0 <= top <= plan.height
}

fn drawn_field(tab: BrowserTab) -> (Text, Text) {
  (attribute_of(tab, "#ground", "transform"), attribute_of(tab, ".field", "d"))
}

test "Undo and Redo bring a field of another size wholly into view" {
  tab = open_page()
  at_first = drawn_field(tab)
  expect not is_in_view(tab, 190.0, 106.0)
  use_sample(tab, "Full size")
  tab.press("control+z")
  expect drawn_field(tab) == at_first
  tab.press("control+y")
  expect drawn_field(tab).1 == "M 0 0 L 190 0 L 190 86 L 170 106 L 0 106 Z"
  expect is_in_view(tab, 0.0, 0.0) and is_in_view(tab, 190.0, 106.0)
  expect text_of(tab, "#verdict") == "Fits, with 5.545 m to spare"
}

fn pixels_in_a_meter(tab: BrowserTab) -> F64 {
  pixel_of(tab, 1.0, 0.0).0 - pixel_of(tab, 0.0, 0.0).0
}

test "the mouse wheel zooms the view, and changes nothing in the design" {
  tab = open_page()
  (scale, place) = (pixels_in_a_meter(tab), place_of(tab))
  tab.scroll_by(css("#plan"), 0.0, -200.0)
  expect pixels_in_a_meter(tab) > scale
  expect place_of(tab) == place and tab.is_disabled("Undo")
}
