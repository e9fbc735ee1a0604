import test_tabs { css, role }
import ../helpers { enter, event_names, open_marks, text_of }

with test_tabs

test "an event of one's own is added once, however often it is asked for" {
  tab = open_marks()
  tab.click("Events…")
  enter(tab, "Runners", "5")
  enter(tab, "Each runs", "3000")
  expect tab.is_disabled("Add") and tab.is_visible("A race can be up to 10000 m in all.")
  enter(tab, "Each runs", "80")
  tab.click("Add")
  tab.click("Add")
  tab.click(role(:checkbox, "800 m"))
  tab.click("Done")
  expect event_names(tab).join(" | ")
    == "60 m | 100 m | 200 m | 400 m | 800 m | 4 × 100 m | 5 × 80 m"
  expect tab.is_visible("5 × 80 m: Start") and tab.count(css(".zone")) == 24
}

test "an event of one's own that is unticked stays on offer until the dialog is closed" {
  tab = open_marks()
  tab.click("Events…")
  usual = text_of(tab, ".event-choices label")
  enter(tab, "Runners", "3")
  enter(tab, "Each runs", "70")
  tab.click("Add")
  tab.click(role(:checkbox, "3 × 70 m"))
  expect event_names(tab).join(" | ") == "60 m | 100 m | 200 m | 400 m | 4 × 100 m"
  expect text_of(tab, ".event-choices label").contains("4 × 50 m | 3 × 70 m | 4 × 100 m")
  tab.click("Done")
  tab.click("Events…")
  expect text_of(tab, ".event-choices label") == usual and not usual.contains("3 × 70 m")
}
