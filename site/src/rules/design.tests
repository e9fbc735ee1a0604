import ./event { Event, Way }
import ./layout { Margin, Place }
import ./samples { first_design }
import ./survey { Star }
import ./track { Lanes, Lap, Radius, Track }

test "any design reads back as it was saved" (
  star: Star,
  lap: Lap,
  radius: Radius,
  lanes: Lanes,
  place: Place,
  margin: Margin,
  events: List<(Event, Way)>,
  zones: ZoneRule,
) {
  layout = Layout { boundary: star.boundary(), track: Track(lap, radius, lanes), place, margin }
  var program = Program(events.map(((event, _)) => event))
  for (event, way) in events { program.choose_way(event, way) }
  design = Design { layout, program, zones }
  expect json.try_decode<Design>(json.encode(design)) == design
}

// The proofs take these rules for granted, and a link or a saved design can say anything.
test "a design that breaks a rule of its types isn't read" {
  (good, bad) = each(
    (`"lap":200000`, `"lap":49999`),
    (`"radius":17000`, `"radius":31313`),
    (`"count":6`, `"count":0`),
    (`"width":1100`, `"width":599`),
    (`"other_offset":200`, `"other_offset":501`),
    (`"margin":1000`, `"margin":-1`),
    (`"angle":160`, `"angle":3600`),
    (`"x":56000`, `"x":2000001`),
    (`"x":112000`, `"x":2000001`),
    (`"leg":60`, `"leg":100`),
    (`"leg":60`, `"leg":29`),
    (`"leg":100,"runners":4`, `"leg":2501,"runners":4`),
    (`"ways":[]`, `"ways":[[{"leg":400},"break_after_four"]]`),
  )

  saved = json.encode(first_design())
  expect saved.contains(good) and json.try_decode<Design>(saved) == first_design()
  expect json.try_decode<Design>(saved.replace(good, bad)) is none
}

test "a design from before there were ways has every event in lanes" {
  saved = json.encode(first_design()).replace(`,"ways":[]`, "")
  expect not saved.contains("ways") and json.try_decode<Design>(saved) == first_design()
  program = first_design().program
  expect program.events.all(event => program.way_of(event) == :in_lanes)
}
