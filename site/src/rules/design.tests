import ./samples { first_design }

test "any design reads back as it was saved" (design: Design) {
  expect json.try_decode<Design>(json.encode(design)) == design
}

// The proofs take these rules for granted, and a link or a saved design can say anything.
test "a design that breaks a rule of its types isn't read" {
  (good, bad) = each(
    (`"lap":200000`, `"lap":49999`),
    (`"radius":17000`, `"radius":31313`),
    (`"count":6`, `"count":0`),
    (`"width":1100`, `"width":599`),
    (`"other_offset":200`, `"other_offset":501`),
    (`"margin":1000`, `"margin":-1`),
    (`"angle":160`, `"angle":3600`),
    (`"x":56000`, `"x":2000001`),
    (`"x":112000`, `"x":2000001`),
    (`"leg":60`, `"leg":100`),
    (`"leg":60`, `"leg":29`),
    (`"leg":100,"runners":4`, `"leg":2501,"runners":4`),
  )

  saved = json.encode(first_design())
  expect saved.contains(good) and json.try_decode<Design>(saved) == first_design()
  expect json.try_decode<Design>(saved.replace(good, bad)) is none
}
