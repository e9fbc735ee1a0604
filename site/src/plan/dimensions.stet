// The bend centers on the screen's plan, and the lengths that are written on it.
import ../rules/lengths { shown, shown_fine, to_meters }
import ../rules/track_frame { center_a, center_b }
import ../rules/vec { Vec, pi }
import ../state/camera { to_screen }
import ../state/document
import ./drawing_kit { PegLetter, Rule, Slanted, upright_degrees }

// Words that lie along a line of the field, `lift` pixels to its left.
pub view Along(from: Vec, to: Vec, words: Str, lift: F64 = 10.0, share: F64 = 0.5, ...g) {
  live run = to - from
  live at = from + @run * share + Vec.toward(@run.angle()).left() * lift / camera.placement.scale

  // The field's y points up, so its angles turn the other way from the screen's.
  <Slanted at={to_screen(@at)} degrees={-upright_degrees(@run)} words={words} .../>
}

pub view Centers() {
  live place = document.layout.place

  <PegLetter at={to_screen(@place.on_field(center_a(document.track)))} letter="A"/>
  <PegLetter at={to_screen(@place.on_field(center_b(document.track)))} letter="B"/>
}

// The two lengths that trade against each other as the track is dragged.
pub view Dimensions() {
  live track = document.track
  live place = document.layout.place
  live a = @place.on_field(center_a(@track))
  live b = @place.on_field(center_b(@track))
  live rim = @b + Vec.toward(@place.radians() + 0.72 * pi) * to_meters(@track.radius)

  <g class="dimensions">
    <Rule from={to_screen(@b)} to={to_screen(@a)} class="rule"/>
    <Rule from={to_screen(@b)} to={to_screen(@rim)} class="rule"/>
    <Along from={@b} to={@a} words="{shown_fine(@track.straight())} m" lift={-28.0}/>
    <Along from={@b} to={@rim} words="{shown(@track.radius)} m" share={0.56}/>
  </g>
}
