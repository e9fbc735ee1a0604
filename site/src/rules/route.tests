import ./fixtures { opening_track }
import ./marks { mark_with_left }
import ./ovals { oval_of }
import ./track { Lanes, Lap, Radius }

test "from lane 1's measuring line, the shortest route is that line" {
  for meters in 200..=400 {
    mark = mark_with_left(opening_track, 1, :start, meters * 1_000_000)
    expect (route_from(opening_track, mark, 17_200).length - meters * 1_000_000).abs() <= 1
  }
}

test "the route is as long as a taut string, from all round any track" (
  lap: Lap,
  radius: Radius,
  lanes: Lanes,
) {
  track = Track(lap, radius, lanes)
  oval = oval_of(track, 1)
  for step in 0..40 {
    left = lap + lap * step / 40
    for edge in 1..=lanes.count {
      out = track.line_radius(edge)
      route = route_from(track, mark_with_left(track, 1, :start, left * 1000), out)
      (straight, along) = oval.taut_string(oval.point(F64(left), F64(out)), F64(left))
      expect (F64(route.length) / 1e3).is_near(straight + along, 0.005)
      expect (F64(route.straight) / 1e3).is_near(straight, 0.005)
    }
  }
}
