import test_tabs { css, role }
import ../helpers { open_page, text_of }

with test_tabs

test "wherever a number is refused, that is still said after the click that took its field away" {
  set_time_limit(120s)
  tab = open_page()
  for (step, label, next_step) in [
    ("Field", "Length", "Track"),
    ("Field", "Corner 2 north", "Marks"),
    ("Track", "Lanes", "Field"),
    ("Track", "Safety margin", "Sheet"),
  ] {
    tab.reload()
    tab.click(step)
    tab.type(role(:field, label), "99999")
    expect not tab.has_text(css("body"), "Enter ")
    tab.click(next_step)
    expect tab.has_text(css("body"), "Enter ")
  }
}

test "a message in the events dialog doesn't move Done from under the click that brought it" {
  tab = open_page()
  tab.click("Marks")
  for (runners, leg) in [("1", "0.5"), ("8", "9000")] {
    tab.click("Events…")
    tab.type(role(:field, "Runners"), runners)
    tab.type(role(:field, "Each runs"), leg)
    tab.click("Done")
    expect tab.count(css(".events-dialog")) == 0
  }

  tab.click("Events…")
  tab.type(role(:field, "Runners"), "0.5")
  tab.click("Done")
  expect tab.count(css(".events-dialog")) == 0 and tab.has_text(css("body"), "Enter ")
}

test "Use rectangle changes nothing while its length is refused" {
  tab = open_page()
  tab.click("Field")
  for (text, why) in [("85 m", "Enter just a number, 10 to 2000."), ("5", "Enter 10 to 2000 m.")] {
    tab.type(role(:field, "Length"), text)
    for _ in 0..2 {
      tab.click("Use rectangle")
      expect text_of(tab, "#area") == "5,972 m² inside" and tab.is_disabled("Undo")
      expect tab.value(role(:field, "Length")) == text and text_of(tab, "small.danger") == why
    }
  }

  tab.type(role(:field, "Length"), "85")
  tab.click("Use rectangle")
  expect text_of(tab, "#area") == "5,100 m² inside" and tab.count(css("small.danger")) == 0
}

const event_buttons = "[aria-label=Events] > [aria-pressed]"

test "Add adds nothing while its distance is refused" {
  tab = open_page()
  tab.click("Marks")
  tab.click("Events…")
  for text in ["1,600", "20"] {
    tab.type(role(:field, "Each runs"), text)
    tab.click("Add")
    expect tab.count(css(event_buttons)) == 5
    expect text_of(tab, "small.danger").contains("30 to 10000")
  }

  tab.type(role(:field, "Each runs"), "1600")
  tab.click("Add")
  tab.click("Done")
  expect text_of(tab, event_buttons) == "60 m | 100 m | 200 m | 400 m | 1600 m | 4 × 100 m"
}

test "the click that ends a refused entry isn't lost" {
  tab = open_page()
  (width, height) = each((1360, 820), (1360, 640), (375, 553))
  tab.resize(width, height)
  tab.type(role(:field, "Lanes"), "99")
  tab.click("Get the start marks")
  expect tab.count(css(".readings tbody tr")) == 6
  expect tab.has_text(css("body"), "Lanes wasn’t changed.")
}
