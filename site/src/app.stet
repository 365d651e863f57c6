import widgets/dialog
import widgets/toasts
import widgets/tooltips

import ./state/rescue
import ./state/store
import ./views/fore_edge { ForeEdge }
import ./views/papers { Papers }
import ./views/top_bar { TopBar }
import ./views/undo_keys
import ./views/unread_guides { UnreadGuides }
import ./views/workspace { Workspace }

claim before rescue.erase(_) { dialog.confirm returned true }

view Page() {
  <div
    class="app"
    on.keydown={undo_keys.press(event)}
    on.beforeinput={undo_keys.replace_browsers_undo(event)}
    // A paste is a change of its own, apart from any typing before or after it.
    on.paste={store.end_typing()}
    on.input={if event.input_type == "insertFromPaste" { store.end_typing() }}
  >
    <TopBar/>
    <UnreadGuides/>
    <ForeEdge/>
    <Workspace/>
    <div class="paper"><Papers id="paper"/></div>
    <dialog.ConfirmDialog/>
    <toasts.ToastList/>
    <tooltips.Tooltips/>
  </div>
}
