import ./event { Event }
import ./layout { Margin, Place }
import ./samples { first_design }
import ./survey { Star }
import ./track { Lanes, Lap, Radius, Track }

test "any design reads back as it was saved" (
  star: Star,
  lap: Lap,
  radius: Radius,
  lanes: Lanes,
  place: Place,
  margin: Margin,
  events: List<Event>,
  zones: ZoneRule,
) {
  layout = Layout { boundary: star.boundary(), track: Track(lap, radius, lanes), place, margin }
  design = Design { layout, program: Program(events), zones }
  expect json.try_decode<Design>(json.encode(design)) == design
}

// The proofs take these rules for granted, and a link or a saved design can say anything.
test "a design that breaks a rule of its types isn't read" {
  (good, bad) = each(
    (`"lap":200000`, `"lap":49999`),
    (`"radius":17000`, `"radius":31313`),
    (`"count":6`, `"count":0`),
    (`"width":1100`, `"width":599`),
    (`"other_offset":200`, `"other_offset":501`),
    (`"margin":1000`, `"margin":-1`),
    (`"angle":160`, `"angle":3600`),
    (`"x":56000`, `"x":2000001`),
    (`"x":112000`, `"x":2000001`),
    (`"leg":60`, `"leg":100`),
    (`"leg":60`, `"leg":29`),
    (`"leg":100,"runners":4`, `"leg":2501,"runners":4`),
  )

  saved = json.encode(first_design())
  expect saved.contains(good) and json.try_decode<Design>(saved) == first_design()
  expect json.try_decode<Design>(saved.replace(good, bad)) is none
}
