// What the plan shows on paper. A CSS pixel is printed as 0.75 pt.
import test_tabs { BrowserTab, css }
import ../helpers { attribute_of, design_with, load, numbers_in, open_page, pixel_of, use_sample }
import ../rules/fixtures { notched_field }
import ../rules/samples { Sample }
import ../rules/vec { Vec }

with test_tabs

const windows = [(375, 553), (1360, 820), (2560, 1300)]

// A number or a letter, and its box from the plan's top left corner.
data Printed { text: Text, middle: Vec, size: Vec }

fn print(tab: BrowserTab) -> List<Printed> {
  tab.set_printing(false)
  tab.click("Sheet")
  tab.click("Print")
  tab.set_printing(true)
  plan = tab.bounding_box(css("#plan-frame > svg[viewBox]"))
  (texts, boxes) = (tab.texts(css("#plan-frame text")), tab.bounding_boxes(css("#plan-frame text")))
  List.filled_by(texts.size, i => Printed {
    text: texts[i],
    middle: Vec {
      x: boxes[i].x + boxes[i].width / 2.0 - plan.x,
      y: boxes[i].y + boxes[i].height / 2.0 - plan.y,
    },
    size: Vec { x: boxes[i].width, y: boxes[i].height },
  })
}

fn expect_same(first: [Printed], second: [Printed]) {
  expect first.map(it => it.text) == second.map(it => it.text)
  for i, it in first {
    expect it.middle.distance_to(second[i].middle) < 0.1
      and it.size.distance_to(second[i].size) < 0.1
  }
}

// A line of text is less than 1.3 times as high as its type.
fn is_eight_points(it: Printed) -> Bool { it.size.y * 0.75 >= 8.0 * 1.3 }

test "Behind the gym is printed the same from a phone, a laptop and a wide screen" {
  set_time_limit(120s)
  tab = open_page()
  load(tab, design_with(Sample.behind_the_gym.layout()))
  first = print(tab)
  for text in "A B C D E F 1 2 3 6".words() {
    expect is_eight_points(expect_uncovered(first, text))
  }

  for (width, height) in windows {
    tab.resize(width, height)
    expect_same(first, print(tab))
  }
}

test "whatever the field, the window and the zoom, Print gives one plan that can be read on A4" {
  set_time_limit(120s)
  var layout = each(Sample.all).layout()
  if each(true, false) { layout.track = layout.track.with_lap(1_000_000) }
  tab = open_page()
  load(tab, design_with(layout))
  first = print(tab)
  expect first.size >= 10 and first.all(is_eight_points)

  // Inside a browser's usual margins, A4 is 718 pixels wide.
  expect tab.bounding_box(css("#plan-frame > svg[viewBox]")).width <= 718.0
  for (width, height) in [(667, 375), (3440, 1300)] {
    tab.set_printing(false)
    tab.resize(width, height)
    tab.click("Zoom in")
    expect_same(first, print(tab))
  }
}

fn expect_uncovered(all: [Printed], text: Str) -> Printed {
  [found] = all.filter(it => it.text == text) else panic("{text} isn't printed just once")

  // Another label's disc reaches 12 pixels from its middle.
  for other in all.filter(it => it.text != text) {
    (apart, reach) = (found.middle - other.middle, found.size / 2.0 + 12.0)
    expect apart.x.abs() >= reach.x or apart.y.abs() >= reach.y
  }

  found
}

// Where each line of a kind begins and ends.
fn lines_on(tab: BrowserTab, plan: Str, kind: Str) -> List<(Vec, Vec)> {
  List.filled_by(tab.count(css("{plan} {kind}")), i => {
    ends = numbers_in(attribute_of(tab, "{plan} {kind}:nth-child({i + 1} of {kind})", "d"))
    (Vec { x: ends[0], y: ends[1] }, Vec { x: ends[2], y: ends[3] })
  })
}

test "beside a small notch, a line leads from the end of a peg's tape to its corner's number" {
  tab = open_page()
  load(tab, design_with(notched_field()))
  all = print(tab)
  for text in "A B C D E F 1 2 4 5 6".words() { _ = expect_uncovered(all, text) }
  expect all.map(it => it.text).filter(text => text.ends_with(" m"))
    == ["40.373 m", "39.635 m", "40.373 m", "40.373 m"]
  three = expect_uncovered(all, "3")
  tape_end = lines_on(tab, "#paper-plan", ".tape")[1].0
  leaders = lines_on(tab, "#paper-plan", ".leader")
  [(_, to)] = leaders.filter(((from, _)) => from == tape_end) else panic("no one line leads away")
  expect to.distance_to(three.middle) <= 12.0
}

test "on a small phone, crowded labels move aside on the screen but not on paper" {
  tab = open_page()
  tab.resize(375, 553)
  use_sample(tab, "Behind the gym")
  tab.click("Sheet")
  label = ":is(.peg, .joint, .corner)"
  texts = tab.texts(css("#plan {label}"))
  expect texts.sorted().join(" ") == "1 2 3 4 5 6 A B C D E F"

  // The track's middle is at (39, 18), its straights are 39.814 m, and its radius is 11 m.
  leaders = lines_on(tab, "#plan", ".leader")
  expect leaders.size == 5
  for (text, x, y) in [
    ("C", 58.907, 29.0), ("D", 19.093, 29.0), ("E", 19.093, 7.0), ("F", 58.907, 7.0),
    ("5", 48.0, 36.0),
  ] {
    nth = (texts.find(text) else panic("{text} isn't shown")) + 1
    at = numbers_in(attribute_of(tab, "#plan {label}:nth-child({nth} of {label})", "transform"))
    (left, top) = pixel_of(tab, x, y)
    expect leaders.any(
      ((from, to)) => from.distance_to(Vec { x: left, y: top }) < 0.01
        and to.distance_to(Vec { x: at[0], y: at[1] }) <= 12.0
    )
  }

  tab.set_printing(true)
  expect tab.count(css("#paper-plan {label}")) == 12 and tab.count(css("#paper-plan .leader")) == 0
}

fn paper_scale(tab: BrowserTab) -> F64 {
  numbers_in(attribute_of(tab, "#paper-plan .ground", "transform"))[2]
}

test "the browser's own Print keeps the zoom" {
  tab = open_page()
  tab.click("Sheet")
  whole = paper_scale(tab)
  tab.click("Zoom in")
  expect paper_scale(tab).is_near(whole * 1.5, 1e-9)
}
