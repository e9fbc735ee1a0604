// Says whether the track fits, and by how much.
import icons { Icon }
import ../rules/layout { Verdict }
import ../rules/lengths { shown, to_millimeters }
import ../state/document

pub table verdict_words(verdict: Verdict) -> Text {
  :doubled_corners(a, b) => "Doesn’t fit: corners {a + 1} and {b + 1} are in one place"
  :tangled               => "Doesn’t fit: the boundary crosses or touches itself"
  :off_field             => "Doesn’t fit: the track is off the field"
  :fits(meters)          => "Fits, with {shown(to_millimeters(meters))} m to spare"
  :cut_across            => "Doesn’t fit: a fence cuts across the track"
  :touches               => "Doesn’t fit: the safety margin touches the boundary"
  :overruns(meters)      => "Doesn’t fit: {shown(to_millimeters(meters))} m over the boundary"
}

pub view VerdictBanner() {
  <p id="verdict" role="status" class.fits={document.fits}>
    <Icon name={if document.fits { icons.circle_check } else { icons.triangle_alert }}/>
    {verdict_words(document.verdict)}
  </p>
}
