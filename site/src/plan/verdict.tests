import ../rules/samples { Sample }
import ../rules/segment { Point }
import ../rules/survey { Scribble, boundary_through, meets_itself }

test "a boundary's fault is named truly, and corners that hide each other by their numbers" (
  scribble: Scribble,
) {
  corners = scribble.map(((x, y)) => Point { x: x * 30_000, y: y * 30_000 })
  layout = Layout { ..Sample.corner_lot.layout(), boundary: boundary_through(corners) }
  words = verdict_words(layout, layout.verdict())
  if Set.of(corners).size == corners.size {
    expect words.ends_with("crosses or touches itself") == meets_itself(corners)
  } else {
    named = words.words().list().filter_map(word => word.to_int())
    expect named.size == 2 and named[0] < named[1]
    expect corners[named[0] - 1] == corners[named[1] - 1]
  }
}
