import ./fixtures { standard_track }

test "the standard track has the straights and lanes that the rule book gives" {
  track = standard_track

  // The book rounds these to 84.39 m, 407.04 m and 453.03 m.
  expect track.straight() == 84_389_390
  expect track.lap_in(1) == 400_000_000
  expect track.lap_in(2) == 407_037_166
  expect track.lap_in(8) == 453_030_084
  expect track.outer_radius() == 46_260
}

test "a radius that the lap has no room for is brought back to one that it has" {
  track = Track(200_000, 90_000, Lanes {})
  expect track.radius == 31_312
  expect 1_000_000 <= track.straight() < 1_004_000
  expect track.with_radius(-3).radius == 5_000
}

test "a new lap keeps the bends if it can, and otherwise their proportion" {
  track = standard_track
  expect track.with_lap(300_000).radius == 36_500
  expect track.with_lap(200_000).radius == 18_250
}
