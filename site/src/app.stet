import widgets/dialog
import widgets/shortcuts { Command }
import widgets/toasts
import widgets/tooltips

import ./state/rescue
import ./state/store
import ./views/fore_edge { ForeEdge }
import ./views/papers { Papers }
import ./views/top_bar { TopBar }
import ./views/unread_guides { UnreadGuides }
import ./views/workspace { Workspace }

claim before rescue.erase(_) { dialog.confirm returned true }

type Shortcut = undo | redo

const commands = [
  Command { id: Shortcut.undo, label: "Undo", keys: "mod+z" },
  Command { id: Shortcut.redo, label: "Redo", keys: "mod+shift+z" },
]

view Page() {
  var listener = shortcuts.Listener()

  <div class="app" on.keydown={if @listener.press(event, commands) is some(id) { run(id) }}>
    <TopBar/>
    <UnreadGuides/>
    <ForeEdge/>
    <Workspace/>
    <div class="paper"><Papers id="paper"/></div>
    <dialog.ConfirmDialog/>
    <toasts.ToastList/>
    <tooltips.Tooltips/>
  </div>
}

fn run(shortcut: Shortcut) {
  match shortcut {
    :undo => store.step_back()
    :redo => store.step_forward()
  }
}
