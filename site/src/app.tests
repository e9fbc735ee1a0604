import test_tabs { css, open_tab }

with test_tabs

test "the page opens on a track that fits its field" {
  tab = open_tab("/")

  // The corner at (54, 66) is nearest. It is 2 sin 16° + 28 cos 16° = 27.467 m from the spine.
  expect tab.texts(css("#verdict")) == ["Fits, with 2.867 m to spare"]
  expect tab.count(css(".lane-line")) == 7 and tab.count(css(".overrun")) == 0
  expect tab.attribute(css("#track"), "transform") == "translate(56 38) rotate(16)"
  expect tab.attribute(css(".field"), "d")
    == "M 0 8 L 36 0 L 106 22 L 112 58 L 84 76 L 54 66 L 6 56 Z"

  // The straights are 100 m less pi times 17.2 m, and the margin ends 17 + 6 × 1.1 + 1 m out.
  expect tab.attribute(css(".margin"), "d")
    == "M 22.982 -24.6 A 24.6 24.6 0 0 1 22.982 24.6 L -22.982 24.6 A 24.6 24.6 0 0 1 -22.982 -24.6 Z"
  expect tab.attribute(css(".finish-line"), "d") == "M 22.982 -17 L 22.982 -23.6"
}
