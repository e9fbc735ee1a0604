import test_tabs { BoundingBox, BrowserTab, css, open_tab, role }
import ../helpers { attribute_of, enter, event_names, open_page, text_of }

with test_tabs

test "a number that is out of range is refused, with its limits" {
  tab = open_page()
  enter(tab, "Bend radius", "40")
  expect text_of(tab, "small.danger") == "Enter 5 to 31.312 m." and tab.value("Bend radius") == "17"
  enter(tab, "Bend radius", "20")
  enter(tab, "Lanes", "4.5")
  expect text_of(tab, "small.danger") == "Enter a whole number from 1 to 10."

  for text in ["", "wide", "1e300", "-1"] { enter(tab, "Lane width", text) }
  expect tab.value("Lane width") == "1.1"
  tab.click("Undo")
  expect tab.value("Bend radius") == "17" and tab.is_disabled("Undo")
}

test "a lane width that is refused on the way to the sheet is still said to be refused" {
  tab = open_page()
  tab.type("Lane width", "122")
  tab.click("Sheet")
  expect text_of(tab, "#summary").starts_with("Lanes are 1.1 m wide.")
  expect tab.has_text(css("body"), "Enter 0.6 to 2 m.")
}

test "wherever a number is refused, that is still said after the click that took its field away" {
  set_time_limit(120s)
  tab = open_page()
  for (step, label, next_step) in [
    ("Field", "Length", "Track"),
    ("Field", "Corner 2 north", "Marks"),
    ("Track", "Lanes", "Field"),
    ("Track", "Safety margin", "Sheet"),
  ] {
    tab.reload()
    tab.click(step)
    tab.type(role(:field, label), "99999")
    expect not tab.has_text(css("body"), "Enter ")
    tab.click(next_step)
    expect tab.has_text(css("body"), "Enter ")
  }
}

test "a message in the events dialog doesn't move Done from under the click that brought it" {
  tab = open_page()
  tab.click("Marks")
  for (runners, leg) in [("1", "0.5"), ("8", "9000")] {
    tab.click("Events…")
    tab.type(role(:field, "Runners"), runners)
    tab.type(role(:field, "Each runs"), leg)
    tab.click("Done")
    expect tab.count(css(".events-dialog")) == 0
  }

  tab.click("Events…")
  tab.type(role(:field, "Runners"), "0.5")
  tab.click("Done")
  expect tab.count(css(".events-dialog")) == 0 and tab.has_text(css("body"), "Enter ")
}

test "Use rectangle changes nothing while its length is refused" {
  tab = open_page()
  tab.click("Field")
  for (text, why) in [("85 m", "Enter just a number, 10 to 2000."), ("5", "Enter 10 to 2000 m.")] {
    tab.type(role(:field, "Length"), text)
    for _ in 0..2 {
      tab.click("Use rectangle")
      expect text_of(tab, "#area") == "5,972 m² inside" and tab.is_disabled("Undo")
      expect tab.value(role(:field, "Length")) == text and text_of(tab, "small.danger") == why
    }
  }

  tab.type(role(:field, "Length"), "85")
  tab.click("Use rectangle")
  expect text_of(tab, "#area") == "5,100 m² inside" and tab.count(css("small.danger")) == 0
}

test "Add adds nothing while its distance is refused" {
  tab = open_page()
  tab.click("Marks")
  tab.click("Events…")
  for text in ["1,600", "20"] {
    tab.type(role(:field, "Each runs"), text)
    tab.click("Add")
    expect event_names(tab).size == 5
    expect text_of(tab, "small.danger").contains("30 to 10000")
  }

  tab.type(role(:field, "Each runs"), "1600")
  tab.click("Add")
  tab.click("Done")
  expect event_names(tab).join(" | ") == "60 m | 100 m | 200 m | 400 m | 1600 m | 4 × 100 m"
}

test "the click that ends a refused entry isn't lost" {
  tab = open_page()
  (width, height) = each((1360, 820), (1360, 640), (375, 553))
  tab.resize(width, height)
  tab.type(role(:field, "Lanes"), "99")
  tab.click("Get the start marks")
  expect tab.count(css(".readings tbody tr")) == 6
  expect tab.has_text(css("body"), "Lanes wasn’t changed.")
}

// What may be typed in a box, and the number that it stands for in each box that takes it.
table Typing | typed: Str | meters: Int? | runners: Int? {
  four       | "4"        | none         | 4
  eighty     | "80"       | 80           | none
  spaced     | " 90 "     | 90           | none
  too_many   | "99999"    | none         | none
  with_unit  | "85 m"     | none         | none
  ambiguous  | "1,600"    | none         | none
  blank      | ""         | none         | none
}

type Move = first_box(Typing) | second_box(Typing) | leave_box | press_button

// Each box gets every kind of text on top of a good number, and is mended again. A generated list
// would open a page for each try, which takes minutes.
fn moves(first_good: Typing) -> List<Move> {
  var all = List<Move>()
  for typing in Typing.all {
    all.extend([:first_box(typing), :press_button, :first_box(first_good)])
    all.extend([:second_box(typing), :leave_box, :press_button, :second_box(:eighty)])
  }

  all + [
    :first_box(:with_unit), :second_box(:blank), :press_button, :second_box(:spaced), :press_button,
  ]
}

// A button and its two boxes, with the numbers that those begin with.
table Form  | button: Str     | first_box: Str | first: Int | second_box: Str | second: Int {
  rectangle | "Use rectangle" | "Length"       | 100        | "Width"         | 60
  own_event | "Add"           | "Runners"      | 1          | "Each runs"     | 75
}

// Makes all those moves. After each press, `expect_used` gets the numbers that the boxes show, or
// none if either is refused.
fn type_and_press(tab: BrowserTab, form: Form, expect_used: fn((Int, Int)?)) {
  asks_for_runners = form == :own_event
  var first: Int? = form.first, second: Int? = form.second
  for move in moves(if asks_for_runners { :four } else { :eighty }) {
    match move {
      :first_box(typing) => {
        tab.type(role(:field, form.first_box), typing.typed)
        first = if asks_for_runners { typing.runners } else { typing.meters }
      }
      :second_box(typing) => {
        tab.type(role(:field, form.second_box), typing.typed)
        second = typing.meters
      }
      :leave_box => tab.focus(form.button)
      :press_button => {
        tab.click(form.button)
        expect_used(if (first, second) is (some(a), some(b)) { (a, b) } else { none })
        expect tab.is_visible(css("small.danger")) == (first is none or second is none)
      }
    }
  }
}

test "whatever was typed before, Use rectangle uses what its boxes show or says why not" {
  set_time_limit(120s)
  tab = open_tab("/")
  tab.click("Field")
  var outline = attribute_of(tab, ".field", "d")
  type_and_press(tab, :rectangle, numbers => {
    if numbers is some((x, y)) { outline = "M 0 0 L {x} 0 L {x} {y} L 0 {y} Z" }
    expect attribute_of(tab, ".field", "d") == outline
  })
}

test "whatever was typed before, Add uses what its boxes show or says why not" {
  set_time_limit(120s)
  tab = open_tab("/")
  tab.click("Marks")
  tab.click("Events…")
  var names = Set.of(event_names(tab))
  type_and_press(tab, :own_event, numbers => {
    if numbers is some((runners, leg)) {
      names.add(if runners == 1 { "{leg} m" } else { "{runners} × {leg} m" })
    }

    expect Set.of(event_names(tab)) == names
  })
}

const controls = ":is(.top-bar, .plan-bar, .panel) :is(button, input):not(:is(.toasts, #notices) *)"

fn overlap(a: BoundingBox, b: BoundingBox) -> Bool {
  a.x < b.x + b.width and b.x < a.x + a.width and a.y < b.y + b.height and b.y < a.y + a.height
}

// A message comes or goes as the focus leaves a box, which is between a click's press and release.
test "whichever number is refused or mended, no control moves" {
  set_time_limit(120s)
  (width, height) = each((1360, 820), (375, 553))
  step = each("Field", "Track", "Marks")
  tab = open_page()
  tab.resize(width, height)
  tab.click(step)
  if step == "Marks" { tab.click("Events…") }
  for label in labels_on(step) {
    good = tab.value(role(:field, label))
    for text in ["99999", good, "1,600", good] {
      tab.focus(role(:field, label))
      before = tab.bounding_boxes(css(controls))
      tab.type(role(:field, label), text)
      tab.press("enter")
      expect tab.bounding_boxes(css(controls)) == before
    }
  }
}

table labels_on(step: Str) -> List<Text> {
  "Field" => ["Length", "Width", "Corner 7 north"]
  "Track" => ["Angle", "Lanes", "Other lanes"]
  else    => ["Runners", "Each runs"]
}

test "the message about a refused number covers no button or box, in any window" {
  set_time_limit(120s)
  (width, height) = each((1360, 820), (1000, 500), (768, 1024), (375, 553))
  tab = open_page()
  tab.resize(width, height)
  for (text, message) in [("99", ".toast"), ("six", "#notices")] {
    tab.type(role(:field, "Lanes"), text)
    tab.press("enter")
    box = tab.bounding_box(css(message))
    expect box.x >= 0.0 and box.y >= 0.0 and box.x + box.width <= F64(width)
    expect not tab.bounding_boxes(css(".top-bar, .plan-bar button, .panel"))
      .any(it => overlap(it, box))
  }
}
