import widgets/shortcuts { Command }
import widgets/tooltips

import ./state/store
import ./views/fore_edge { ForeEdge }
import ./views/preview { Preview }
import ./views/top_bar { TopBar }

type Shortcut = undo | redo

const commands = [
  Command { id: Shortcut.undo, label: "Undo", keys: "mod+z" },
  Command { id: Shortcut.redo, label: "Redo", keys: "mod+shift+z" },
]

view Page() {
  var listener = shortcuts.Listener()

  <div class="app" on.keydown={if @listener.press(event, commands) is some(id) { run(id) }}>
    <TopBar/>
    <ForeEdge/>
    <main><Preview/></main>
    <tooltips.Tooltips/>
  </div>
}

fn run(shortcut: Shortcut) {
  match shortcut {
    :undo => store.step_back()
    :redo => store.step_forward()
  }
}
