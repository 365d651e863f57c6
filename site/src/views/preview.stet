// The chosen meeting's handout, or the slips, lying on the desk.
import icons { Icon }

import ../state/desk
import ../state/notebook
import ../wording
import ./chosen_sheets { ChosenSheets }
import ./concerns { Concerns }

pub view Preview() {
  // The handout scrolls to the part that's being written, once there's something there to see.
  task follow_writing {
    restart on notebook.open_id, notebook.kind_in_hand

    if notebook.kind_in_hand is some(kind) { Window.scroll_into_view("preview-{kind.name}") }
  }

  <section class="preview" aria-label="Preview">
    <div class="blotter">
      <header class="row dark">
        <PrintoutSwitch/>
        if desk.printout == :handout { <HandoutPicker/> } else { <SlipPicker/> }
        <label>
          <input
            type="checkbox"
            role="switch"
            checked={desk.is_large_type}
            on.change={desk.set_large_type(checked)}
          />
          "Large type"
        </label>
        <Concerns/>
      </header>
      <ChosenSheets id="preview"/>
    </div>
  </section>
}

view PrintoutSwitch() {
  <div class="segmented">
    <button
      class="small"
      aria-pressed={desk.printout == :handout}
      on.click={desk.choose_printout(:handout)}
    >
      "Handouts"
    </button>
    <button
      class="small"
      aria-pressed={desk.printout != :handout}
      disabled={desk.guide.editions.is_empty()}
      on.click={desk.choose_printout(:one_slip)}
    >
      "Slips"
    </button>
  </div>
}

view HandoutPicker() {
  <div class="picker">
    <button
      class="ghost icon small"
      aria-label="Previous meeting"
      disabled={desk.meeting == 0}
      on.click={desk.turn_to_meeting(desk.meeting - 1)}
    >
      <Icon name={icons.chevron_left}/>
    </button>
    <span>
      <span class="wide-only">"Handout "</span>
      "{desk.handout.number} of {desk.handout.meeting_count}"
    </span>
    <button
      class="ghost icon small"
      aria-label="Next meeting"
      disabled={desk.handout.next is none}
      on.click={desk.turn_to_meeting(desk.meeting + 1)}
    >
      <Icon name={icons.chevron_right}/>
    </button>
  </div>
}

view SlipPicker() {
  chosen = if desk.printout == :one_slip { desk.slip_editions.first() } else { none }

  <select aria-label="Slip for" value={chosen} on.change={desk.choose_slip(value)}>
    for index, edition in desk.guide.editions key index {
      <option value="{index}">{wording.edition_name(edition.name.text)}</option>
    }
    <option value="">"All editions"</option>
  </select>
}
