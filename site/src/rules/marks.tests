import ./fixtures { course_for, school_track, standard_track }

fn starts(track: Track, meters: Int) -> List<Mark> {
  course_for(1, meters, :in_lanes, track).marks_on(:start)
}

fn staggers_in_millimeters(track: Track, meters: Int) -> List<Int> {
  marks = starts(track, meters)
  marks.map(mark => (stagger(track, marks[0], mark.lane) + 500) / 1000)
}

// Each is pi times the gap between the two measuring lines, for each bend that is run.
test "the standard track's staggers are those of its one and two bends" {
  expect staggers_in_millimeters(standard_track, 200)
    == [0, 3_519, 7_351, 11_184, 15_017, 18_850, 22_682, 26_515]
  expect staggers_in_millimeters(standard_track, 400)
    == [0, 7_037, 14_703, 22_368, 30_034, 37_699, 45_365, 53_030]
}

test "a race that fits on the home straight has no stagger" {
  expect staggers_in_millimeters(standard_track, 60).all(stagger => stagger == 0)
  expect starts(standard_track, 60)
    .all(mark => mark.spot == Spot { section: :home_straight, along: 24_389_390 })
}

test "a race that starts on a bend is staggered for just the part that is run" {
  // The straight is 42.823 m, which leaves 17.177 m of a bend whose radius is 18.2 m.
  expect staggers_in_millimeters(school_track, 60) == [0, 944, 1_888, 2_831]
}

test "a race of whole laps starts lane 1 on the finish line" {
  expect starts(school_track, 200)[0].spot == Spot { section: :bend_a, along: 0 }
  expect starts(school_track, 200)[0].full_laps == 0
  expect starts(school_track, 800)[0].full_laps == 3
}

test "a stagger of more than a lap leaves that lane fewer laps to run" {
  expect starts(school_track, 10_000).map(mark => mark.full_laps) == [49, 48, 47, 45]
}
