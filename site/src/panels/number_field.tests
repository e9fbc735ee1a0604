import test_tabs { BoundingBox, css, open_tab, role }
import ../helpers { attribute_of, open_page, text_of }

with test_tabs

test "wherever a number is refused, that is still said after the click that took its field away" {
  set_time_limit(120s)
  tab = open_page()
  for (step, label, next_step) in [
    ("Field", "Length", "Track"),
    ("Field", "Corner 2 north", "Marks"),
    ("Track", "Lanes", "Field"),
    ("Track", "Safety margin", "Sheet"),
  ] {
    tab.reload()
    tab.click(step)
    tab.type(role(:field, label), "99999")
    expect not tab.has_text(css("body"), "Enter ")
    tab.click(next_step)
    expect tab.has_text(css("body"), "Enter ")
  }
}

test "a message in the events dialog doesn't move Done from under the click that brought it" {
  tab = open_page()
  tab.click("Marks")
  for (runners, leg) in [("1", "0.5"), ("8", "9000")] {
    tab.click("Events…")
    tab.type(role(:field, "Runners"), runners)
    tab.type(role(:field, "Each runs"), leg)
    tab.click("Done")
    expect tab.count(css(".events-dialog")) == 0
  }

  tab.click("Events…")
  tab.type(role(:field, "Runners"), "0.5")
  tab.click("Done")
  expect tab.count(css(".events-dialog")) == 0 and tab.has_text(css("body"), "Enter ")
}

test "Use rectangle changes nothing while its length is refused" {
  tab = open_page()
  tab.click("Field")
  for (text, why) in [("85 m", "Enter just a number, 10 to 2000."), ("5", "Enter 10 to 2000 m.")] {
    tab.type(role(:field, "Length"), text)
    for _ in 0..2 {
      tab.click("Use rectangle")
      expect text_of(tab, "#area") == "5,972 m² inside" and tab.is_disabled("Undo")
      expect tab.value(role(:field, "Length")) == text and text_of(tab, "small.danger") == why
    }
  }

  tab.type(role(:field, "Length"), "85")
  tab.click("Use rectangle")
  expect text_of(tab, "#area") == "5,100 m² inside" and tab.count(css("small.danger")) == 0
}

const event_buttons = "[aria-label=Events] > [aria-pressed]"

test "Add adds nothing while its distance is refused" {
  tab = open_page()
  tab.click("Marks")
  tab.click("Events…")
  for text in ["1,600", "20"] {
    tab.type(role(:field, "Each runs"), text)
    tab.click("Add")
    expect tab.count(css(event_buttons)) == 5
    expect text_of(tab, "small.danger").contains("30 to 10000")
  }

  tab.type(role(:field, "Each runs"), "1600")
  tab.click("Add")
  tab.click("Done")
  expect text_of(tab, event_buttons) == "60 m | 100 m | 200 m | 400 m | 1600 m | 4 × 100 m"
}

test "the click that ends a refused entry isn't lost" {
  tab = open_page()
  (width, height) = each((1360, 820), (1360, 640), (375, 553))
  tab.resize(width, height)
  tab.type(role(:field, "Lanes"), "99")
  tab.click("Get the start marks")
  expect tab.count(css(".readings tbody tr")) == 6
  expect tab.has_text(css("body"), "Lanes wasn’t changed.")
}

// What may be typed in a box, and the number that it stands for in each box that takes it.
table Typing | typed: Str | meters: Int? | runners: Int? {
  four       | "4"        | none         | 4
  eighty     | "80"       | 80           | none
  spaced     | " 90 "     | 90           | none
  too_many   | "99999"    | none         | none
  with_unit  | "85 m"     | none         | none
  ambiguous  | "1,600"    | none         | none
  blank      | ""         | none         | none
}

type Move = first_box(Typing) | second_box(Typing) | leave_box | press_button

// Each box gets every kind of text on top of a good number, and is mended again. A generated list
// would open a page for each try, which takes minutes.
fn moves(first_good: Typing) -> List<Move> {
  var all = List<Move>()
  for typing in Typing.all {
    all.extend([:first_box(typing), :press_button, :first_box(first_good)])
    all.extend([:second_box(typing), :leave_box, :press_button, :second_box(:eighty)])
  }

  all + [
    :first_box(:with_unit), :second_box(:blank), :press_button, :second_box(:spaced), :press_button,
  ]
}

test "whatever was typed before, Use rectangle uses what its boxes show or says why not" {
  set_time_limit(120s)
  tab = open_tab("/")
  tab.click("Field")
  var length: Int? = 100, width: Int? = 60, outline = attribute_of(tab, ".field", "d")
  for move in moves(:eighty) {
    match move {
      :first_box(typing) => {
        tab.type(role(:field, "Length"), typing.typed)
        length = typing.meters
      }
      :second_box(typing) => {
        tab.type(role(:field, "Width"), typing.typed)
        width = typing.meters
      }
      :leave_box => tab.focus("Use rectangle")
      :press_button => {
        tab.click("Use rectangle")
        if (length, width) is (some(x), some(y)) { outline = "M 0 0 L {x} 0 L {x} {y} L 0 {y} Z" }
        expect attribute_of(tab, ".field", "d") == outline
        expect tab.is_visible(css("small.danger")) == (length is none or width is none)
      }
    }
  }
}

test "whatever was typed before, Add uses what its boxes show or says why not" {
  set_time_limit(120s)
  tab = open_tab("/")
  tab.click("Marks")
  tab.click("Events…")
  var runners: Int? = 1, leg: Int? = 75, names = Set.of(tab.texts(css(event_buttons)))
  for move in moves(:four) {
    match move {
      :first_box(typing) => {
        tab.type(role(:field, "Runners"), typing.typed)
        runners = typing.runners
      }
      :second_box(typing) => {
        tab.type(role(:field, "Each runs"), typing.typed)
        leg = typing.meters
      }
      :leave_box => tab.focus("Add")
      :press_button => {
        tab.click("Add")
        if (runners, leg) is (some(n), some(each_runs)) {
          names.add(if n == 1 { "{each_runs} m" } else { "{n} × {each_runs} m" })
        }

        expect Set.of(tab.texts(css(event_buttons))) == names
        expect tab.is_visible(css("small.danger")) == (runners is none or leg is none)
      }
    }
  }
}

const controls = ":is(.top-bar, .plan-bar, .panel) :is(button, input):not(:is(.toasts, #notices) *)"

fn overlap(a: BoundingBox, b: BoundingBox) -> Bool {
  a.x < b.x + b.width and b.x < a.x + a.width and a.y < b.y + b.height and b.y < a.y + a.height
}

// A message comes or goes as the focus leaves a box, which is between a click's press and release.
test "whichever number is refused or mended, no control moves" {
  set_time_limit(120s)
  (width, height) = each((1360, 820), (375, 553))
  step = each("Field", "Track", "Marks")
  tab = open_page()
  tab.resize(width, height)
  tab.click(step)
  if step == "Marks" { tab.click("Events…") }
  for label in labels_on(step) {
    good = tab.value(role(:field, label))
    for text in ["99999", good, "1,600", good] {
      tab.focus(role(:field, label))
      before = tab.bounding_boxes(css(controls))
      tab.type(role(:field, label), text)
      tab.press("enter")
      expect tab.bounding_boxes(css(controls)) == before
    }
  }
}

table labels_on(step: Str) -> List<Text> {
  "Field" => ["Length", "Width", "Corner 7 north"]
  "Track" => ["Angle", "Lanes", "Other lanes"]
  else    => ["Runners", "Each runs"]
}

test "the message about a refused number covers no button or box, in any window" {
  set_time_limit(120s)
  (width, height) = each((1360, 820), (1000, 500), (768, 1024), (375, 553))
  tab = open_page()
  tab.resize(width, height)
  for (text, message) in [("99", ".toast"), ("six", "#notices")] {
    tab.type(role(:field, "Lanes"), text)
    tab.press("enter")
    box = tab.bounding_box(css(message))
    expect box.x >= 0.0 and box.y >= 0.0 and box.x + box.width <= F64(width)
    expect not tab.bounding_boxes(css(".top-bar, .plan-bar button, .panel"))
      .any(it => overlap(it, box))
  }
}
