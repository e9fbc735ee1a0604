// Says whether the track fits, and by how much.
import icons { Icon }
import ../rules/layout { Layout, Verdict }
import ../rules/lengths { shown, to_millimeters }
import ../state/document

pub fn verdict_words(layout: Layout, verdict: Verdict) -> Text {
  room = to_millimeters(layout.room())
  match verdict {
    :fits => "Fits, with {shown(room)} m to spare"
    :overruns if layout.is_cut_across() => "Doesn’t fit: a fence cuts across the track"
    :overruns if room >= 0 => "Doesn’t fit: the safety margin touches the boundary"
    :overruns => "Doesn’t fit: {shown(-room)} m over the boundary"
    :off_field => "Doesn’t fit: the track is off the field"
    :tangled if layout.boundary.doubled_corners() is some((first, second)) =>
      "Doesn’t fit: corners {first + 1} and {second + 1} are in one place"
    :tangled => "Doesn’t fit: the boundary crosses or touches itself"
  }
}

pub view VerdictBanner() {
  <p id="verdict" role="status" class.fits={document.verdict == :fits}>
    <Icon name={if document.verdict == :fits { icons.circle_check } else { icons.triangle_alert }}/>
    {verdict_words(document.layout, document.verdict)}
  </p>
}
