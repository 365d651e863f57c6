import icons { Icon }

import ../state/store

pub view TopBar() {
  <header class="top-bar row dark">
    <h1><Icon name={icons.book_marked}/>"Book Group Guide Maker"</h1>
    <button
      class="ghost icon"
      aria-label="Undo"
      data-tip="Undo"
      disabled={not store.can_undo}
      on.click={store.step_back()}
    >
      <Icon name={icons.undo_2}/>
    </button>
    <button
      class="ghost icon"
      aria-label="Redo"
      data-tip="Redo"
      disabled={not store.can_redo}
      on.click={store.step_forward()}
    >
      <Icon name={icons.redo_2}/>
    </button>
  </header>
}
