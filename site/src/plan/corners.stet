// The boundary's corners and fences, as handles and labels.
import ../rules/lengths { shown }
import ../rules/segment { Segment }
import ../rules/setting_out { pegs }
import ../state/camera
import ../state/document
import ./grips { Handle }
import ./labels { Along, Pinned, Rule }

// A fence that is drawn shorter than this has no room for its length and its +.
const least_fence_pixels = 56.0

pub view CornerHandles() {
  live boundary = document.layout.boundary

  for i, fence in @boundary.fences() key i {
    if fence.meters() * camera.placement.scale >= least_fence_pixels {
      <Along
        class="fence-length"
        from={fence.from.in_meters()}
        to={fence.to.in_meters()}
        words="{fence.meters().to_fixed(1)} m"
        lift={if @boundary.runs_clockwise() { 20.0 } else { -20.0 }}
      />
      if @boundary.can_add_corner() { <AddCorner index={i} fence={fence}/> }
    }
  }

  for i, corner in @boundary.corners key i {
    <Handle
      grip={:corner(i)}
      at={corner.in_meters()}
      label="Move corner {i + 1}"
      class="handle corner"
    >
      <CornerNumber index={i}/>
    </Handle>
  }
}

view AddCorner(index: Size, fence: Segment) {
  <Handle
    grip={:fence(index)}
    at={fence.middle()}
    label="Add a corner after corner {index + 1}"
    class="handle add"
  >
    <circle class="knob" r="8"/>
    <path d="M -4 0 H 4 M 0 -4 V 4"/>
  </Handle>
}

// The tapes that find the bend centers, and the numbers of the corners.
pub view Ties() {
  for peg in pegs(document.layout) key peg.name {
    <g class="tapes">
      for tie in peg.ties key tie.corner {
        <Rule
          from={tie.from}
          to={peg.at}
          class="tape"
          class.a={peg.name == "A"}
          class.b={peg.name == "B"}
        />
        <Along from={peg.at} to={tie.from} words="{shown(tie.length)} m" share={0.4}/>
      }
    </g>
  }

  for i, corner in document.layout.boundary.corners key i {
    <Pinned at={corner.in_meters()} class="corner"><CornerNumber index={i}/></Pinned>
  }
}

pub view CornerNumber(index: Size) {
  <circle class="knob" r="11"/>
  <text>"{index + 1}"</text>
}
