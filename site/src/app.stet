import widgets/dialog
import widgets/shortcuts { Command }
import widgets/toasts
import widgets/tooltips

import ./state/desk
import ./state/store
import ./views/fore_edge { ForeEdge }
import ./views/sheet { Sheet }
import ./views/top_bar { TopBar }
import ./views/workspace { Workspace }

type Shortcut = undo | redo

const commands = [
  Command { id: Shortcut.undo, label: "Undo", keys: "mod+z" },
  Command { id: Shortcut.redo, label: "Redo", keys: "mod+shift+z" },
]

view Page() {
  var listener = shortcuts.Listener()

  <div class="app" on.keydown={if @listener.press(event, commands) is some(id) { run(id) }}>
    <TopBar/>
    if store.is_unreadable {
      <p class="alert warning" role="alert">
        "The guide that was saved in this browser can’t be read, so this is the sample. If you downloaded a copy, open that."
      </p>
    }
    <ForeEdge/>
    <Workspace/>
    <div class="paper">
      <Sheet id="paper" handout={desk.handout} is_large_print={desk.is_large_print}/>
    </div>
    <dialog.ConfirmDialog/>
    <toasts.ToastList/>
    <tooltips.Tooltips/>
  </div>
}

fn run(shortcut: Shortcut) {
  match shortcut {
    :undo => store.step_back()
    :redo => store.step_forward()
  }
}
