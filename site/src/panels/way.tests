import codec
import test_tabs { BrowserTab, css, open_tab, role }
import ../helpers {
  add_event, choose_way, enter, link_from, load_text, open_marks, open_page, rows_of, text_of,
  use_sample,
}

with test_tabs

fn staggers(tab: BrowserTab) -> List<Text> { tab.texts(css(".readings td:nth-child(2)")) }

test "the 1500 m is on offer, and its curved start is one table" {
  tab = open_marks()
  tab.click("Events…")
  tab.click(role(:checkbox, "1500 m"))
  tab.click("Done")
  tab.click("1500 m")
  expect text_of(tab, ".way") == "Run in lanes all the way." and staggers(tab)[5] == "259.181"
  expect text_of(tab, ".alert").starts_with("The lanes don’t all pass the finish line equally")
  choose_way(tab, "Curved start")
  expect text_of(tab, ".way") == "Run from a curved start, with no lanes."
  expect staggers(tab).join(" ") == "0.000 0.271 0.792 1.500 2.376 3.411"
  expect tab.count(css("[aria-label=Lines], .alert")) == 0
}

test "each end of a curve has its own side, check and ▲, and the key says how to paint it" {
  tab = open_marks()
  add_event(tab, 1, 775)
  expect not text_of(tab, ".key").contains("Don’t square")
  choose_way(tab, "Curved start")
  expect tab.texts(css(".readings th")) == [
    "Lane", "Stagger", "Inside side", "Inside from A", "Inside from B", "Inside check",
    "Outside side", "Outside from A", "Outside from B", "Outside check",
  ]
  expect rows_of(tab, ".readings")[4]
    .ends_with(" home 21.400 67.363 ▲ 30.047 past F back 22.500 68.460 ▲ 31.413 before C")
  expect text_of(tab, ".key").contains("Don’t square")

  // Here the tapes cross at 13.6° on lane 4's inside edge, and at 11.9° on its outside edge.
  add_event(tab, 1, 780)
  choose_way(tab, "Curved start")
  expect tab.count(css(".readings td:nth-child(6) strong")) == 2
  expect tab.count(css(".readings td:nth-child(10) strong")) == 3
}

test "a relay's tables come in the order that they are reached, on Marks and on the Sheet" {
  tab = open_marks()
  add_event(tab, 4, 200)
  choose_way(tab, "Break after 3 bends")
  tables = [
    ("Start", "52.162"), ("Zone 1 opens", "17.604"), ("Zone 1 closes", "14.407"),
    ("Break line", "0.325"), ("Zone 2 opens", "0.000"), ("Zone 2 closes", "0.000"),
    ("Zone 3 opens", "0.000"), ("Zone 3 closes", "0.000"),
  ]

  expect text_of(tab, "[aria-label=Lines] button") == tables.map(((name, _)) => name).join(" | ")
  var cells = List<Text>()
  for i, (name, stagger) in tables {
    tab.click(name)
    expect staggers(tab)[5] == stagger
    if i >= 4 { expect staggers(tab).all(other => other == "0.000") }
    if i == 4 {
      expect rows_of(tab, ".readings").all(row => row.ends_with(" 10.000 before F"))
    }

    cells.append(tab.texts(css(".readings td")))
  }

  tab.click("Sheet")
  tab.set_printing(true)
  expect tab.texts(css(".sheet-marks h3"))[11..] == tables.map(((name, _)) => "4 × 200 m: {name}")
  expect text_of(tab, ".readings td").ends_with(cells.join(" | "))
  expect tab.texts(css(".way"))[4..] == [
    "Run in lanes all the way.",
    "Run in lanes for 3 bends, up to the break line, and then with no lanes.",
  ]
  expect text_of(tab, ".key").contains("Don’t square")
  expect text_of(tab, "#summary")
    .ends_with("Every race is run counterclockwise, and ends at line F.")
}

fn set_lap(tab: BrowserTab, meters: Str) {
  tab.click("Track")
  enter(tab, "Lap length", meters)
  tab.click("Marks")
}

test "a choice that can't be met is kept, with its reason on paper too, until it can be" {
  tab = open_marks()
  choose_way(tab, "Curved start")
  expect staggers(tab)[5] == "3.411" and tab.count(css(".alert")) == 0
  set_lap(tab, "250")
  expect staggers(tab)[5] == "18.569" and tab.value("How it’s run") == "curved_start"
  for step in ["Marks", "Sheet"] {
    tab.click(step)
    tab.set_printing(true)
    expect tab.texts(css(".way")).all(words => words == "Run in lanes all the way.")
    expect tab.is_visible(
      "“Curved start” was chosen, but lane 1 has less than a lap left at the curve. So the 200 m is marked in lanes."
    )
    tab.set_printing(false)
  }

  set_lap(tab, "200")
  expect staggers(tab)[5] == "3.411" and tab.count(css(".alert")) == 0
}

test "a relay whose break line falls in a zone is marked in lanes, and names the zone" {
  tab = open_marks()
  add_event(tab, 8, 50)
  choose_way(tab, "Break after 1 bend")
  expect text_of(tab, ".alert")
    == "“Break after 1 bend” was chosen, but the break line falls in zone 1. So the 8 × 50 m is marked in lanes."
  expect staggers(tab)[5] == "69.115" and not tab.is_visible("Break line")
}

// This is what the page saved, and put in a link, before an event could leave its lanes.
const old_design = `{"layout":{"boundary":{"corners":[{"x":0,"y":8000},{"x":36000,"y":0},{"x":106000,"y":22000},{"x":112000,"y":58000},{"x":84000,"y":76000},{"x":54000,"y":66000},{"x":6000,"y":56000}]},"track":{"lap":200000,"radius":17000,"lanes":{"count":6,"width":1100,"first_offset":200,"other_offset":200}},"place":{"middle":{"x":56000,"y":38000},"angle":160},"margin":1000},"program":{"events":[{"leg":400,"runners":1},{"leg":800,"runners":1}]},"zones":"twenty"}`

test "an older design or link opens with every event in lanes" {
  is_link = each(true, false)
  tab = open_page(if is_link { "/#design={codec.base64_url(old_design)}" } else { "/" })
  if not is_link { load_text(tab, old_design) }
  tab.click("Sheet")
  expect text_of(tab, ".way") == "Run in lanes all the way. | Run in lanes all the way."
  expect staggers(tab).join(" ")
    == "0.000 13.823 27.646 41.469 55.292 69.115 0.000 27.646 55.292 82.938 110.584 138.230"
}

test "a choice is one event's, can be undone, and is kept by a reload and a link" {
  tab = open_marks()
  tab.click("400 m")
  choose_way(tab, "Break after 2 bends")
  expect staggers(tab)[5] == "34.883"
  tab.press_in("How it’s run", "ctrl+z")
  expect staggers(tab)[5] == "69.115" and tab.value("How it’s run") == "in_lanes"
  tab.click("Redo")

  // The line on show goes with the choice.
  tab.click("Break line")
  tab.click("Undo")
  expect tab.is_visible("400 m: Start") and staggers(tab)[5] == "69.115"
  tab.click("Redo")

  phone = open_tab(link_from(tab), browser: "phone")
  tab.reload()
  for opened in [tab, phone] {
    opened.click("Marks")
    expect opened.value("How it’s run") == "in_lanes" and staggers(opened)[5] == "34.558"
    opened.click("400 m")
    expect opened.value("How it’s run") == "break_after_two" and staggers(opened)[5] == "34.883"
  }
}

test "no column of a curve's table is cut off, on a screen or on paper" {
  tab = open_marks()
  add_event(tab, 1, 775)
  choose_way(tab, "Curved start")
  for (width, is_paper) in [(360, false), (900, false), (1100, false), (700, true)] {
    tab.resize(width, 740)
    tab.set_printing(is_paper)
    last = tab.bounding_box(css(".readings tr:nth-child(5) td:last-child"))
    expect last.x + last.width <= F64(width) and not tab.overflows_horizontally(css(".readings"))
  }
}

const uncounted = "Run in lanes up to the break line, and then with no lanes."
const take_care = "Take care which time each lane breaks at the line. From lane 1 out: "

fn break_warnings(tab: BrowserTab) -> List<Text> {
  tab.texts(css(".alert")).filter_map(warning => warning.strip_prefix(take_care))
}

test "where lanes start past the break line, no bends are counted, and each is told when to break" {
  tab = open_page()
  use_sample(tab, "Behind the gym")
  tab.click("Marks")
  for (runners, leg) in [(2, 400), (1, 800)] {
    add_event(tab, runners, leg)
    choose_way(tab, "Break after 3 bends")
    expect text_of(tab, ".way") == uncounted and staggers(tab)[3] == "21.690"
    expect break_warnings(tab) == ["second, second, first, first."]
  }

  tab.click("Sheet")
  for is_paper in [true, false] {
    tab.set_printing(is_paper)
    expect tab.texts(css(".way"))[4..6] == [uncounted, "Run in lanes all the way."]
    expect tab.texts(css(".way"))[6] == uncounted
    expect break_warnings(tab) == List.filled(2, "second, second, first, first.")
    expect tab.is_visible("Use the start marks of the 800 m.")
  }

  tab.click("Marks")
  choose_way(tab, "Break after 2 bends")
  expect text_of(tab, ".way")
    == "Run in lanes for 2 bends, up to the break line, and then with no lanes."
  expect break_warnings(tab).is_empty()
}

test "there is a warning about the break line only if some lane has to run over it" {
  tab = open_marks()
  add_event(tab, 1, 650)
  choose_way(tab, "Break after 1 bend")
  expect text_of(tab, ".way")
    == "Run in lanes for 1 bend, up to the break line, and then with no lanes."
  expect break_warnings(tab).is_empty()
  choose_way(tab, "Break after 2 bends")
  expect text_of(tab, ".way") == uncounted and break_warnings(tab).is_empty()
  choose_way(tab, "Break after 3 bends")
  expect text_of(tab, ".way") == uncounted
  expect break_warnings(tab) == ["second, first, first, first, first, first."]
}
