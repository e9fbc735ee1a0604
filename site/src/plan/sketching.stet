// The boundary that is being drawn.
import ../rules/segment { Point }
import ../state/camera { to_screen }
import ../state/sketch
import ./dimensions { Along }
import ./drawing_kit { CornerNumber, Pinned, Rule }

pub view Sketch() {
  live corners = sketch.corners

  <g class="sketch">
    for i in 1..@corners.size { <SketchedFence from={@corners[i - 1]} to={@corners[i]}/> }
    if @corners.last() is some(last) and sketch.aim is some(aim) and aim != last {
      <g class="aiming"><SketchedFence from={last} to={aim}/></g>
    }

    for i, corner in @corners key i {
      <Pinned
        at={to_screen(corner.in_meters())}
        class="corner"
        class.closes={i == 0 and sketch.can_close}
      >
        <CornerNumber number="{i + 1}"/>
      </Pinned>
    }
  </g>
}

view SketchedFence(from: Point, to: Point) {
  live start = from.in_meters()
  live end = to.in_meters()

  <Rule from={to_screen(@start)} to={to_screen(@end)} class="fence"/>
  <Along
    class="fence-length"
    from={@start}
    to={@end}
    words="{@start.distance_to(@end).to_fixed(1)} m"
  />
}

pub view SketchButtons() {
  <button class="primary" disabled={not sketch.can_close} on.click={sketch.close()}>
    "Close the boundary"
  </button>
  <button class="raised" on.click={sketch.cancel()}>"Cancel"</button>
}
