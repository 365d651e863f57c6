import icons { Icon }
import uploads

import ../state/desk
import ../state/shelf
import ../state/undoing
import ../wording
import ./new_guide { NewGuide }

pub view TopBar() {
  var is_starting = false

  <header class="top-bar row dark">
    <h1><Icon name={icons.book_marked}/>"Book Group Guide Maker"</h1>
    <button
      class="ghost icon"
      aria-label="Undo"
      data-tip="Undo"
      disabled={not undoing.can_undo}
      on.click={undoing.press_button(:back)}
    >
      <Icon name={icons.undo_2}/>
    </button>
    <button
      class="ghost icon"
      aria-label="Redo"
      data-tip="Redo"
      disabled={not undoing.can_redo}
      on.click={undoing.press_button(:forward)}
    >
      <Icon name={icons.redo_2}/>
    </button>
    <GuideButtons on.start={@is_starting = true}/>
    <PrintButton/>
  </header>
  if @is_starting { <NewGuide on.close={@is_starting = false}/> }
}

// Handouts print one at a time. In a batch, next week's could end up on the back of this one.
view PrintButton() {
  (in_full, in_short) = match desk.slips {
    [] => ("handout {desk.handout.number}", "Handout {desk.handout.number}")
    [slip] => ("slip for {wording.edition_name(slip.edition.text)}", "1 slip")
    else => ("all {desk.slips.size} slips", "{desk.slips.size} slips")
  }

  <button class="print" aria-label="Print {in_full}" on.click={Window.print()}>
    <Icon name={icons.printer}/>
    <span class="wide-only">"Print {in_full}"</span>
    <span class="narrow-only">{in_short}</span>
  </button>
}

view GuideButtons(on.start) {
  <button class="ghost" aria-label="New guide" on.click={on.start()}>
    <Icon name={icons.book_plus}/><span class="wide-only">"New guide"</span>
  </button>
  <uploads.FileButton
    class="ghost"
    aria-label="Open"
    accept=".json"
    multiple={false}
    on.files={for file in value { shelf.open(file) }}
  >
    <Icon name={icons.folder_open}/><span class="wide-only">"Open"</span>
  </uploads.FileButton>
  <button class="ghost" aria-label="Download" on.click={shelf.download()}>
    <Icon name={icons.download}/><span class="wide-only">"Download"</span>
  </button>
}
