// The editor and the handout, side by side where there's room and one at a time where there isn't.
import extra/panes { Pane, Panes }

import ../state/desk
import ../state/drafts
import ./editor { Editor }
import ./preview { Preview }

const least_width = 400

const layout = [
  Pane { label: "Editor", least: least_width },
  Pane { label: "Handout", least: least_width },
]

pub view Workspace() {
  var is_wide = has_room_for_both()

  task follow_window {
    loop {
      await Window.wait_for(["resize"])
      if has_room_for_both() == @is_wide { continue }

      // The editor is about to be drawn afresh.
      drafts.enter_place()
      @is_wide = not @is_wide
    }
  }

  if @is_wide {
    <main>
      <Panes panes={layout}>
        view pane(index) {
          if index == 0 { <Editor/> } else { <Preview/> }
        }
      </Panes>
    </main>
  } else {
    <main>
      if desk.side == :editor { <Editor/> } else { <Preview/> }
    </main>
    <div class="segmented sides">
      <button aria-pressed={desk.side == :editor} on.click={desk.show(desk.section)}>
        "Edit the guide"
      </button>
      <button aria-pressed={desk.side == :handout} on.click={desk.show_handout()}>
        if desk.printout == :handout { "See the handout" } else { "See the slips" }
      </button>
    </div>
  }
}

fn has_room_for_both() -> Bool { Window.size().0 > 2 * least_width }
