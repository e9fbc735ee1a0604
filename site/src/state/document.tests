import test_tabs { css, open_tab }
import ../helpers { enter, load_text, open_page, place_of, pull, saved_text }

with test_tabs

test "the design is still there after a reload, and so is an Undo" {
  tab = open_page()
  enter(tab, "Lanes", "4")
  enter(tab, "Angle", "20")
  tab.click("Undo")
  tab.reload()
  expect tab.value("Lanes") == "4" and tab.value("Angle") == "16"
}

test "a saved design that breaks a rule isn't used" {
  tab = open_page()
  enter(tab, "Bend radius", "18")
  load_text(tab, saved_text(tab).replace(`"radius":18000`, `"radius":40000`))
  expect tab.value("Bend radius") == "17"
  expect tab.is_visible("The saved design couldn’t be read, so this is a sample.")
}

test "the page still works when nothing can be saved" {
  tab = open_page()
  tab.set_storage_full(true)
  enter(tab, "Lanes", "4")
  expect tab.count(css(".lane-line")) == 5
}

test "another tab's change ends a drag here, and can't be undone from here" {
  tab = open_page()
  enter(tab, "Lanes", "4")
  other = open_tab("/")
  pull(tab, (60.0, 30.0), (70.0, 30.0))
  enter(other, "Angle", "20")
  tab.pointer_up()
  expect place_of(tab) == "translate(56 38) rotate(20)" and tab.is_disabled("Undo")
}
