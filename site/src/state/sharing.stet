// A link that holds the whole design, to send to someone or to open on a phone at the field.
import browser
import codec
import json
import router
import widgets/dialog
import widgets/toasts
import ../rules/design { Design }
import ../rules/samples
import ./camera
import ./document

// The design goes after the #, which a browser doesn't send to the page's host.
const prefix = "design="

// This has room for every corner and for hundreds of events. A longer link could hang the page.
const longest_link = 20_000

pub action copy_link() {
  skip if running

  packed = codec.base64_url(json.encode(document.design))
  if await Clipboard.write("{window.origin}{window.location.pathname}#{prefix}{packed}") {
    toasts.show("The link is copied. It opens the design as it is now.", kind: :success)
  } else {
    toasts.show("This browser wouldn’t copy the link.", kind: :error)
  }
}

// Takes the design from the page's address, if that has one.
pub fn open_link() {
  fragment = router.fragment()
  packed = fragment.strip_prefix(prefix) else return

  // Otherwise a reload would open it again, over any later changes.
  router.replace("#")
  shared = unpacked(packed) else return toasts.show(
    "That link is damaged, so nothing was opened.",
    kind: :error,
    duration: 0s,
  )

  if shared != document.design { offer(shared) }
}

// Only one design is saved, and Undo ends with the tab, so someone's own work needs a yes to go.
action offer(shared: Design) {
  restart if running

  if document.design != samples.first_design() {
    title = "Replace the design that is saved here?"
    detail = "This browser keeps only one. To keep yours too, first copy a link to it."
    is_agreed = await dialog.confirm(
      title,
      detail: detail,
      accept: "Replace it",
      decline: "Keep mine",
      is_destructive: true,
    )
    if not is_agreed { return }
  }

  document.change(it => it = shared)
  camera.show_all()
  toasts.show("The link’s design is open. Undo brings back the one that was here.", duration: 10s)
}

fn unpacked(packed: Str) -> Design? {
  if packed.size > longest_link { return none }
  bytes = try codec.from_base64_exact(packed, codec.base64_url_safe)
  json.try_decode<Design>(try bytes.utf8())
}
