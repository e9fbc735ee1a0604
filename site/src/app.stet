import icons { Icon }
import router
import widgets/dialog { ConfirmDialog }
import widgets/shortcuts { Command }
import widgets/toasts { ToastList }
import widgets/tooltips { Tooltips }
import ./panels/panel { Panel }
import ./plan/plan { Plan }
import ./state/camera
import ./state/document
import ./state/sharing
import ./state/sketch

type Shortcut = undo | redo | cancel

const commands = [
  Command { id: Shortcut.undo, label: "Undo", keys: "mod+z" },
  Command { id: Shortcut.redo, label: "Redo", keys: "mod+shift+z" },
  Command { id: Shortcut.redo, label: "Redo", keys: "mod+y" },
  Command { id: Shortcut.cancel, label: "Cancel", keys: "escape" },
]

fn run(shortcut: Shortcut) {
  before = document.layout.boundary
  match shortcut {
    :undo if sketch.is_drawing => sketch.take_back()
    :redo if sketch.is_drawing => return
    :cancel if sketch.is_drawing => sketch.cancel()
    :undo => document.step_back()
    :redo => document.step_forward()
    :cancel => return document.drop_draft()
  }

  // Undo may bring back a field of quite another size.
  if document.layout.boundary != before { camera.show_all() }
}

view Page() {
  var listener = shortcuts.Listener()

  task open_link {
    restart on router.url

    sharing.open_link()
  }

  <div
    class="app"
    on.keydown={if @listener.press(event, commands) is some(shortcut) { run(shortcut) }}
  >
    <TopBar/>
    <main>
      <Plan/>
      <Panel/>
    </main>
    <ConfirmDialog/>
    <ToastList/>
    <Tooltips/>
  </div>
}

view TopBar() {
  <header class="top-bar">
    <svg class="logo" viewBox="0 0 40 24" aria-hidden="true">
      <rect x="2" y="2" width="36" height="20" rx="10"/>
      <rect x="7" y="7" width="26" height="10" rx="5"/>
    </svg>
    <h1>"Running Track Layout"</h1>
    <button class="ghost" aria-label="Copy a link" on.click={sharing.copy_link()}>
      <Icon name={icons.link}/><span class="wide-only">"Copy a link"</span>
    </button>
    <button
      class="ghost icon"
      aria-label="Undo"
      data-tip="Undo"
      disabled={not (document.can_undo or sketch.is_drawing)}
      on.click={run(:undo)}
    >
      <Icon name={icons.undo_2}/>
    </button>
    <button
      class="ghost icon"
      aria-label="Redo"
      data-tip="Redo"
      disabled={not document.can_redo or sketch.is_drawing}
      on.click={run(:redo)}
    >
      <Icon name={icons.redo_2}/>
    </button>
  </header>
}
