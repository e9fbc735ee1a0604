import json
import test_tabs { open_tab }
import ../helpers { enter, link_from, load, open_page, saved_text }
import ../rules/samples

with test_tabs

test "a link opens the same design in another browser, once" {
  tab = open_page()
  enter(tab, "Lane width", "0.9")
  phone = open_tab(link_from(tab), browser: "phone")
  expect phone.value("Lane width") == "0.9"
  enter(phone, "Lane width", "1")
  phone.reload()
  expect phone.value("Lane width") == "1"
}

test "a link replaces one's own design only if that is agreed to, and can then be undone" {
  tab = open_page()
  link = link_from(tab)
  enter(tab, "Lanes", "3")
  tab.visit(link)
  tab.click("Keep mine")
  expect tab.value("Lanes") == "3"
  tab.visit(link)
  tab.click("Replace it")
  expect tab.value("Lanes") == "6"
  tab.click("Undo")
  expect tab.value("Lanes") == "3"
}

test "a link that was cut short opens nothing" {
  tab = open_page()
  link = link_from(tab)
  enter(tab, "Lanes", "3")
  tab.visit(link.first_bytes(link.size - 40))
  expect tab.value("Lanes") == "3"
    and tab.is_visible("That link is damaged, so nothing was opened.")
}

test "a link that is opened in a new tab, and closed again, leaves one's own design" {
  tab = open_page()
  link = link_from(tab)
  enter(tab, "Lanes", "3")
  other = open_tab(link)
  expect other.is_visible("Replace the design that is saved here?")
  other.close()
  expect tab.value("Lanes") == "3"
}

test "no way of opening a link, short of agreeing to it, changes what was saved" {
  set_time_limit(120s)
  tab = open_page()
  link = link_from(tab)
  var own = samples.first_design()
  match each(0..3) {
    0 => own.layout.boundary.split_fence(0)
    1 => own.layout.margin = 1_001
    else => own.zones = :thirty
  }

  load(tab, own)
  opener = if each(true, false) { open_tab("/") } else { tab }
  opener.visit(link)
  opener.press("escape")
  opener.reload()
  opener.visit(link)
  opener.reload()
  expect saved_text(tab) == json.encode(own)
}
