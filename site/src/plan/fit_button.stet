// Finds the track a place on the field, or offers a shorter lap if there seems to be none.
import icons { Icon }
import widgets/dialog
import widgets/toasts
import ../rules/layout { Layout }
import ../rules/lengths { to_meters }
import ../rules/search
import ../state/camera
import ../state/document

pub view FitButton() {
  <button
    class="raised"
    disabled={document.verdict.is_tangled()}
    aria-busy={fit.running}
    on.click={fit()}
  >
    <Icon name={icons.wand_sparkles}/>"Fit it for me"
  </button>
}

action fit() {
  skip if running

  // The search holds the page up, so first let the button show that it is busy.
  await sleep(30ms)
  asked = document.layout
  if search.fitted(asked) is some(found) {
    adopt(found)
    if found.track.radius != asked.track.radius {
      toasts.show("The bend radius is now {to_meters(found.track.radius)} m, to make it fit.")
    }
  } else if search.shortened_to_fit(asked) is some(shorter) {
    lap = to_meters(shorter.track.lap)
    title = "No room was found for a {to_meters(asked.track.lap)} m lap"
    detail = "A {lap} m lap fits. Fewer or narrower lanes would leave room for a longer one."
    if not await dialog.confirm(title, detail: detail, accept: "Use {lap} m") { return }

    // Another tab may have changed the field or the lanes while the question was open.
    if document.layout == asked {
      adopt(shorter)
    } else {
      toasts.show(
        "The design has changed since that was offered. Try fitting it again.",
        kind: :warning,
      )
    }
  } else {
    toasts.show("No room was found for any lap. Try fewer or narrower lanes.", kind: :warning)
  }
}

fn adopt(found: Layout) {
  document.change(it => (it.layout.track, it.layout.place) = (found.track, found.place))
  camera.show_all()
}
