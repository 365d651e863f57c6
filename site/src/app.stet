import widgets/dialog
import widgets/toasts
import widgets/tooltips

import ./clicks
import ./rules/guide { Guide }
import ./rules/passage { Passage }
import ./state/notebook
import ./state/rescue
import ./state/undoing
import ./views/chosen_sheets { ChosenSheets }
import ./views/fore_edge { ForeEdge }
import ./views/top_bar { TopBar }
import ./views/unread_guides { UnreadGuides }
import ./views/workspace { Workspace }

claim before rescue.erase(_) { dialog.confirm returned true }

// The second click of a double click never allows, takes back, removes or deletes anything.
claim before Passage.allowing { clicks.is_first returned true }
claim before Passage.taking_back { clicks.is_first returned true }
claim before Guide.remove_edition { clicks.is_first returned true }
claim before Guide.remove_chapter { clicks.is_first returned true }
claim before Guide.remove_meeting { clicks.is_first returned true }
claim before notebook.delete { clicks.is_first returned true }

view Page() {
  <div
    class="app"
    on.keydown={undoing.press_key(event)}
    on.beforeinput={undoing.replace_browsers_undo(event)}
    // A paste is a change of its own, apart from any typing before or after it.
    on.paste={undoing.end_change()}
    on.input={if event.input_type == "insertFromPaste" { undoing.end_change() }}
  >
    <TopBar/>
    <UnreadGuides/>
    <ForeEdge/>
    <Workspace/>
    <div class="print-copy"><ChosenSheets id="print-copy"/></div>
    <dialog.ConfirmDialog/>
    <toasts.ToastList/>
    <tooltips.Tooltips/>
  </div>
}
