import test_tabs { css, role }
import ../helpers { open_page }

with test_tabs

test "wherever a number is refused, that is still said after the click that took its field away" {
  set_time_limit(120s)
  tab = open_page()
  for (step, label, next_step) in [
    ("Field", "Length", "Track"),
    ("Field", "Corner 2 north", "Marks"),
    ("Track", "Lanes", "Field"),
    ("Track", "Safety margin", "Sheet"),
  ] {
    tab.reload()
    tab.click(step)
    tab.type(role(:field, label), "99999")
    expect not tab.has_text(css("body"), "Enter ")
    tab.click(next_step)
    expect tab.has_text(css("body"), "Enter ")
  }
}

test "a message in the events dialog doesn't move Done from under the click that brought it" {
  tab = open_page()
  tab.click("Marks")
  for (runners, leg) in [("1", "0.5"), ("8", "9000")] {
    tab.click("Events…")
    tab.type(role(:field, "Runners"), runners)
    tab.type(role(:field, "Each runs"), leg)
    tab.click("Done")
    expect tab.count(css(".events-dialog")) == 0
  }

  tab.click("Events…")
  tab.type(role(:field, "Runners"), "0.5")
  tab.click("Done")
  expect tab.count(css(".events-dialog")) == 0 and tab.has_text(css("body"), "Enter ")
}
