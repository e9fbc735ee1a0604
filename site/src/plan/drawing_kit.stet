// Words and pegs on the plan. They are placed by a point of the field, but keep their size.
import ../rules/lengths { shown, shown_fine, to_meters }
import ../rules/tapes { center_a, center_b }
import ../rules/vec { Vec, pi }
import ../state/camera
import ../state/document
import ./shapes

pub view Pinned(at: Vec, children: view(), ...g) {
  <g transform="translate({shapes.pair(camera.to_screen(at))})" ...>children()</g>
}

// Words that lie along a line, `lift` pixels to its left, and the right way up.
pub view Along(from: Vec, to: Vec, words: Str, lift: F64 = 10.0, share: F64 = 0.5, ...g) {
  live angle = (to - from).angle()
  live upright = (@angle + pi / 2.0).floor_mod(pi) - pi / 2.0
  live at = from + (to - from) * share + Vec.toward(@angle).left() * lift / camera.placement.scale

  <Pinned at={@at} ...>
    <text transform="rotate({-@upright.to_degrees().round_to(1)})">{words}</text>
  </Pinned>
}

pub view Rule(from: Vec, to: Vec, ...path) {
  <path d={shapes.line(camera.to_screen(from), camera.to_screen(to))} .../>
}

pub view Centers() {
  live place = document.layout.place

  <Pinned at={@place.on_field(center_a(document.track))} class="peg a">
    <circle r="10"/><text>"A"</text>
  </Pinned>
  <Pinned at={@place.on_field(center_b(document.track))} class="peg b">
    <circle r="10"/><text>"B"</text>
  </Pinned>
}

// The two lengths that trade against each other as the track is dragged.
pub view Dimensions() {
  live track = document.track
  live place = document.layout.place
  live a = @place.on_field(center_a(@track))
  live b = @place.on_field(center_b(@track))
  live rim = @b + Vec.toward(@place.radians() + 0.72 * pi) * to_meters(@track.radius)

  <g class="dimensions">
    <Rule from={@b} to={@a} class="rule"/>
    <Rule from={@b} to={@rim} class="rule"/>
    <Along from={@b} to={@a} words="{shown_fine(@track.straight())} m" lift={-28.0}/>
    <Along from={@b} to={@rim} words="{shown(@track.radius)} m" share={0.56}/>
  </g>
}
