// The parts of the track that can be dragged.
import icons { Icon }
import ../rules/dragging { Grip, half_length }
import ../rules/lengths { to_meters }
import ../rules/marks { Section, Spot }
import ../rules/track { Track }
import ../rules/track_frame { point_at }
import ../rules/vec { Vec }
import ../state/camera { to_screen }
import ../state/document
import ../state/pointer
import ./drawing_kit { Pinned, Rule }
import ./ground
import ./shapes

const turn_stalk_pixels = 26.0

// Something to drag, or to move with the arrow keys.
pub view Handle(grip: Grip, at: Vec, label: Str, children: view(), ...g) {
  <Pinned
    at={to_screen(at)}
    role="button"
    tabindex="0"
    aria-label={label}
    data-tip={label}
    on.pointerdown={pointer.offer(grip)}
    on.keydown={pointer.press_key(event, grip, at)}
    ...
  >
    <circle class="touch-area" r="20"/>
    children()
  </Pinned>
}

// Makes the whole of each bend, each straight and the infield draggable. It goes in a TrackFrame.
pub view TrackAreas() {
  live track = document.track

  <path
    class="area"
    d={ground.oval_of(@track, @track.radius)}
    on.pointerdown={pointer.offer(:whole)}
  />
  for section in Section.all {
    <path
      class="area"
      d={area_of(@track, section)}
      on.pointerdown={pointer.offer(:section(section))}
    />
  }
}

fn area_of(track: Track, section: Section) -> Text {
  end = Spot { section, along: section.length(track, 1) }
  shapes.band(track, 1, Spot { section, along: 0 }, end, track.radius, track.outer_radius())
}

pub view TrackHandles() {
  live track = document.track
  live place = document.layout.place
  live stalk_from = Vec {
    x: half_length(@track) + to_meters(document.layout.reach() - @track.radius),
    y: 0.0,
  }

  live stalk_to = @stalk_from + Vec { x: turn_stalk_pixels / camera.placement.scale, y: 0.0 }

  <Rule
    from={to_screen(@place.on_field(@stalk_from))}
    to={to_screen(@place.on_field(@stalk_to))}
    class="stalk"
  />
  <Knob grip={:whole} at={@place.middle.in_meters()} label="Move the track"/>
  <Knob grip={:turn} at={@place.on_field(@stalk_to)} label="Turn the track"/>
  for section in Section.all {
    <Knob
      grip={:section(section)}
      at={@place.on_field(middle_of(@track, section))}
      label="Pull {if section.is_bend() { "" } else { "the " }}{section.label}"
    />
  }
}

fn middle_of(track: Track, section: Section) -> Vec {
  spot = Spot { section, along: section.length(track, 1) / 2 }
  point_at(track, 1, spot, (track.radius + track.outer_radius()) / 2)
}

view Knob(grip: Grip, at: Vec, label: Str) {
  <Handle grip={grip} at={at} label={label} class="handle">
    <circle class="knob" r="13"/>
    <g transform="rotate({-document.layout.place.degrees()}) translate(-8 -8)">
      <Icon name={icon_for(grip)} width="16" height="16"/>
    </g>
  </Handle>
}

table icon_for(grip: Grip) -> icons.Drawing {
  :turn                                  => icons.rotate_ccw
  :section(:bend_a) or :section(:bend_b) => icons.move_horizontal
  :section(_)                            => icons.move_vertical
  else                                   => icons.move
}
