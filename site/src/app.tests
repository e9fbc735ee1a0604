import test_tabs { css, open_tab, wait }
import ./helpers { attribute_of, numbers_in, open_page, rows_of, text_of, use_rectangle }

with test_tabs

test "the page opens on a track that fits its field" {
  tab = open_tab("/")

  // The corner at (54, 66) is nearest. It is 2 sin 16° + 28 cos 16° = 27.467 m from the spine.
  expect tab.texts(css("#verdict")) == ["Fits, with 2.867 m to spare"]
  expect tab.count(css(".lane-line")) == 7 and tab.count(css(".overrun")) == 0
  expect tab.attribute(css("#track"), "transform") == "translate(56 38) rotate(16)"
  expect tab.attribute(css(".field"), "d")
    == "M 0 8 L 36 0 L 106 22 L 112 58 L 84 76 L 54 66 L 6 56 Z"

  // The straights are 100 m less pi times 17.2 m, and the margin ends 17 + 6 × 1.1 + 1 m out.
  expect tab.attribute(css(".margin"), "d")
    == "M 22.982 -24.6 A 24.6 24.6 0 0 1 22.982 24.6 L -22.982 24.6 A 24.6 24.6 0 0 1 -22.982 -24.6 Z"
  radii = List.filled_by(
    7,
    i => numbers_in(attribute_of(tab, ".lane-line:nth-child({i + 1} of .lane-line)", "d"))[2],
  )
  expect radii == [17.0, 18.1, 19.2, 20.3, 21.4, 22.5, 23.6]
  expect tab.attribute(css(".finish-line"), "d") == "M 22.982 -17 L 22.982 -23.6"
}

test "the README's example runs as it is shown" {
  tab = open_page()
  use_rectangle(tab, "100", "60")
  expect text_of(tab, "#verdict") == "Fits, with 2.418 m to spare"
  tab.click("Sheet")
  expect tab.texts(css("#pegs dd"))[..2] == [
    "40.373 m from corner 2, 40.373 m from corner 3",
    "40.373 m from corner 4, 40.373 m from corner 1",
  ]

  for button in ["Marks", "200 m", "Lane 3"] { tab.click(button) }
  expect rows_of(tab, ".readings")[2] == "3 13.823 home 19.200 60.293 20.300 61.195 13.393 past F"
  expect text_of(tab, ".tapes text") == "19.200 m | 60.293 m"
}

test "every step fits a phone" {
  tab = open_page()
  tab.resize(360, 740)
  for step in ["Field", "Track", "Marks", "Sheet"] {
    tab.click(step)
    expect not tab.overflows_horizontally(css("html"))
    expect not tab.overflows_horizontally(css(".panel-body"))
    expect tab.bounding_box(css("#plan")).height >= 280.0
  }
}

test "whichever step is printed, the paper says if the track doesn't fit" {
  tab = open_page()
  tab.click("400 m")
  for step in ["Marks", "Field", "Track", "Sheet"] {
    tab.click(step)
    tab.set_printing(true)
    expect tab.has_text(css("body"), "Doesn’t fit")
    tab.set_printing(false)
  }
}

test "the page survives random use" {
  set_time_limit(120s)
  open_page().run_random_steps(120)
}

test "each step leads on to the next" {
  tab = open_page()
  tab.click("Field")
  for invitation in ["Place the track", "Get the start marks", "Make the sheet to print"] {
    tab.click(invitation)
  }

  expect text_of(tab, "[role=tab][aria-selected=true]") == "Sheet" and tab.is_visible("Print")
}

test "a handle says what it does" {
  tab = open_page()
  tab.hover("Pull bend B")
  wait(1s)
  expect text_of(tab, "[role=tooltip]") == "Pull bend B"
}
