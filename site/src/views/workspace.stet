// The editor and the handout, side by side where there's room and one at a time where there isn't.
import extra/panes { Pane, Panes }

import ../state/desk
import ./editor { Editor }
import ./preview { Preview }

const least_width = 400

const layout = [
  Pane { label: "Editor", least: least_width },
  Pane { label: "Handout", least: least_width },
]

pub view Workspace() {
  var window_width = Window.size().0

  task follow_window {
    loop {
      await Window.wait_for(["resize"])
      @window_width = Window.size().0
    }
  }

  if @window_width > 2 * least_width {
    <main>
      <Panes panes={layout}>
        view pane(index) {
          if index == 0 { <Editor/> } else { <Preview/> }
        }
      </Panes>
    </main>
  } else {
    <main>
      if desk.side == :editor { <Editor/> } else { <Preview/> }
    </main>
    <div class="segmented sides">
      <button aria-pressed={desk.side == :editor} on.click={desk.show(desk.section)}>
        "Edit the guide"
      </button>
      <button aria-pressed={desk.side == :handout} on.click={desk.show_handout()}>
        "See the handout"
      </button>
    </div>
  }
}
