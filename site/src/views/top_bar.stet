import icons { Icon }

import ../state/desk
import ../state/store

pub view TopBar() {
  <header class="top-bar row dark">
    <h1><Icon name={icons.book_marked}/>"Book Group Guide Maker"</h1>
    <button
      class="ghost icon"
      aria-label="Undo"
      data-tip="Undo"
      disabled={not store.can_undo}
      on.click={store.step_back()}
    >
      <Icon name={icons.undo_2}/>
    </button>
    <button
      class="ghost icon"
      aria-label="Redo"
      data-tip="Redo"
      disabled={not store.can_redo}
      on.click={store.step_forward()}
    >
      <Icon name={icons.redo_2}/>
    </button>
    // Handouts print one at a time. In a batch, next week's could end up on the back of this one.
    <button
      class="print"
      aria-label="Print handout {desk.handout.number}"
      on.click={Window.print()}
    >
      <Icon name={icons.printer}/>
      <span class="wide-only">"Print handout {desk.handout.number}"</span>
    </button>
  </header>
}
