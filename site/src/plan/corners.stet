// The boundary's corners and fences, as handles and labels.
import ../rules/segment { Segment }
import ../state/camera
import ../state/document
import ./dimensions { Along }
import ./drawing_kit { CornerNumber }
import ./grips { Handle }

// A fence that is drawn shorter than this has no room for its length and its +.
const least_fence_pixels = 56.0

pub view CornerHandles() {
  live boundary = document.layout.boundary

  for i, fence in @boundary.fences() key i {
    if fence.meters() * camera.placement.scale >= least_fence_pixels {
      <Along
        class="fence-length"
        from={fence.from.in_meters()}
        to={fence.to.in_meters()}
        words="{fence.meters().to_fixed(1)} m"
        lift={if @boundary.runs_clockwise() { 20.0 } else { -20.0 }}
      />
      if @boundary.can_add_corner() { <AddCorner index={i} fence={fence}/> }
    }
  }

  for i, corner in @boundary.corners key i {
    <Handle
      grip={:corner(i)}
      at={corner.in_meters()}
      label="Move corner {i + 1}"
      class="handle corner"
    >
      <CornerNumber number="{i + 1}"/>
    </Handle>
  }
}

view AddCorner(index: Size, fence: Segment) {
  <Handle
    grip={:fence(index)}
    at={fence.middle()}
    label="Add a corner after corner {index + 1}"
    class="handle add"
  >
    <circle class="knob" r="8"/>
    <path d="M -4 0 H 4 M 0 -4 V 4"/>
  </Handle>
}
