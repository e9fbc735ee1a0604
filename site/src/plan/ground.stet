// What is on the ground: the field and the track. These are drawn in meters, with y pointing north.
import extra/gestures { Placement }
import ../rules/lengths { to_meters }
import ../rules/track { Track }
import ../rules/track_frame { Joint, center_a, center_b }
import ../state/document
import ./shapes

// Its children are drawn in meters.
pub view Frame(at: Placement, children: view(), ...g) {
  <g class="ground" transform="translate({at.x} {at.y}) scale({at.scale} {-at.scale})" ...>
    children()
  </g>
}

// The screen's plan and the paper's both use these, so they are in neither. One is always hidden.
pub view Definitions() {
  live outline = shapes.polygon(document.layout.boundary.corners)

  <svg class="definitions" width="0" height="0" aria-hidden="true">
    <pattern id="mown" width="10" height="10" patternUnits="userSpaceOnUse">
      <rect class="grass" width="10" height="10"/>
      <rect class="grass-stripe" width="5" height="10"/>
    </pattern>
    <clipPath id="beyond-fence">
      <path clip-rule="evenodd" d="M -3000 -3000 H 3000 V 3000 H -3000 Z {@outline}"/>
    </clipPath>
  </svg>
}

pub view Field() {
  <path class="field" d={shapes.polygon(document.layout.boundary.corners)}/>
}

// Draws the fences, and shows in red where the track or its margin is on the wrong side of them.
pub view Fences() {
  live spine = document.layout.spine()
  live reach = to_meters(document.layout.reach())

  if not document.fits {
    <path class="overrun" d={shapes.oval(@spine.from.in_meters(), @spine.to.in_meters(), @reach)}/>
  }

  <path class="fence" d={shapes.polygon(document.layout.boundary.corners)}/>
  for i, fence in document.layout.crossed_fences() key i {
    <path class="fence crossed" d={shapes.line(fence.from.in_meters(), fence.to.in_meters())}/>
  }
}

// Its children are drawn in the track's own frame, so they don't change as the track is moved.
pub view TrackFrame(children: view(), ...g) {
  live place = document.layout.place

  <g transform="translate({shapes.pair(@place.middle.in_meters())}) rotate({@place.degrees()})" ...>
    children()
  </g>
}

pub view Surface() {
  live track = document.track
  live inside = oval_of(@track, @track.radius)
  live finish = Joint.finish.edges(@track)

  <path class="margin" d={oval_of(@track, document.layout.reach())}/>
  <path class="surface" d="{oval_of(@track, @track.outer_radius())} {@inside}"/>
  for line in 0..=@track.lanes.count {
    <path class="lane-line" d={oval_of(@track, @track.line_radius(line))}/>
  }

  <path class="finish-line" d={shapes.line(@finish.0, @finish.1)}/>
}

pub fn oval_of(track: Track, radius: Int) -> Text {
  shapes.oval(center_b(track), center_a(track), to_meters(radius))
}
