// Steps and questions for the tests of the page. Tracks and fields are in rules/fixtures.tests.
import json
import test_tabs { BrowserTab, css, open_blank_tab, role }
import ./rules/design { Design }
import ./rules/layout { Layout }
import ./rules/samples { first_design }

pub fn open_page(address: Str = "/") -> BrowserTab {
  tab = open_blank_tab()
  tab.resize(1360, 820)
  tab.visit(address)
  tab
}

pub fn open_marks() -> BrowserTab {
  tab = open_page()
  tab.click("Marks")
  tab
}

pub fn design_with(layout: Layout) -> Design { Design { ..first_design(), layout } }

// Opens the page again, with a design as the one that was saved.
pub fn load(tab: BrowserTab, design: Design) { load_text(tab, json.encode(design)) }

pub fn load_text(tab: BrowserTab, saved: Str) {
  tab.store(:local, "design", saved)
  tab.reload()
}

pub fn saved_text(tab: BrowserTab) -> Text {
  tab.stored(:local, "design") else panic("nothing was saved")
}

pub fn text_of(tab: BrowserTab, selector: Str) -> Text { tab.texts(css(selector)).join(" | ") }

pub fn attribute_of(tab: BrowserTab, selector: Str, name: Str) -> Text {
  tab.attribute(css(selector), name) else panic("{selector} has no {name}")
}

// The numbers in a path or a transform.
pub fn numbers_in(text: Str) -> List<F64> {
  text.replace("(", " ").replace(")", " ").words().list().filter_map(word => word.to_float())
}

// Where the middle of the track is drawn, and at what angle.
pub fn place_of(tab: BrowserTab) -> Text { attribute_of(tab, "#track", "transform") }

// Where a point of the field is drawn, in pixels from the plan's top left corner.
pub fn pixel_of(tab: BrowserTab, x: F64, y: F64) -> (F64, F64) {
  [left, top, across, down] = numbers_in(attribute_of(tab, "#ground", "transform")) else {
    panic("the ground is moved and scaled")
  }

  (left + x * across, top + y * down)
}

pub fn point_to(tab: BrowserTab, x: F64, y: F64) {
  (left, top) = pixel_of(tab, x, y)
  tab.point_at(css("#plan"), left, top)
}

// Presses at one point of the field and moves to another, without letting go.
pub fn pull(tab: BrowserTab, from: (F64, F64), to: (F64, F64)) {
  point_to(tab, from.0, from.1)
  tab.pointer_down()
  point_to(tab, to.0, to.1)
}

pub fn drag(tab: BrowserTab, from: (F64, F64), to: (F64, F64)) {
  pull(tab, from, to)
  tab.pointer_up()
}

pub fn enter(tab: BrowserTab, label: Str, text: Str) {
  tab.type(role(:field, label), text)
  tab.press("enter")
}

pub fn use_rectangle(tab: BrowserTab, length: Str, width: Str) {
  tab.click("Field")
  enter(tab, "Length", length)
  enter(tab, "Width", width)
  tab.click("Use rectangle")
}

pub fn use_sample(tab: BrowserTab, name: Str) {
  tab.click("Field")
  tab.click(name)
}

pub fn link_from(tab: BrowserTab) -> Text {
  tab.click("Copy a link")
  link = tab.copied() else panic("nothing was copied")
  "/#{link.cut('#').1 else panic("the link has no design")}"
}

pub fn add_event(tab: BrowserTab, runners: Int, leg: Int) {
  tab.click("Events…")
  enter(tab, "Runners", "{runners}")
  enter(tab, "Each runs", "{leg}")
  tab.click("Add")
  tab.click("Done")
}

// The events that Marks has a button for.
pub fn event_names(tab: BrowserTab) -> List<Text> {
  tab.texts(css("[aria-label=Events] > [aria-pressed]"))
}

pub fn choose_way(tab: BrowserTab, label: Str) { tab.type("How it’s run", label) }

// A table's rows, each with its cells between spaces.
pub fn rows_of(tab: BrowserTab, table: Str) -> List<Text> {
  cells = tab.texts(css("{table} td"))
  cells.chunks(tab.count(css("{table} th"))).map(row => row.join(" "))
}

// Whether something that is pinned to the plan is within some pixels of a point of the field.
pub fn is_pinned_at(tab: BrowserTab, selector: Str, x: F64, y: F64, pixels: F64 = 0.05) -> Bool {
  drawn = numbers_in(attribute_of(tab, selector, "transform"))
  (left, top) = pixel_of(tab, x, y)
  (drawn[0] - left).hypot(drawn[1] - top) <= pixels
}
