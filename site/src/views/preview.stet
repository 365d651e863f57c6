// The chosen meeting's handout, lying on the desk.
import icons { Icon }

import ../state/desk
import ../state/notebook
import ./concerns { Concerns }
import ./sheet { Sheet }

pub view Preview() {
  // The handout scrolls to the part that's being written, once there's something there to see.
  task follow_writing {
    restart on notebook.open_id, notebook.kind_in_hand

    if notebook.kind_in_hand is some(kind) { Window.scroll_into_view("preview-{kind.name}") }
  }

  <section class="preview" aria-label="Handout preview">
    <div class="blotter">
      <header class="row dark">
        <button
          class="ghost icon small"
          aria-label="Previous meeting"
          disabled={desk.meeting == 0}
          on.click={desk.turn_to_meeting(desk.meeting - 1)}
        >
          <Icon name={icons.chevron_left}/>
        </button>
        <span>
          <span class="wide-only">"Handout "</span>
          "{desk.handout.number} of {desk.handout.meeting_count}"
        </span>
        <button
          class="ghost icon small"
          aria-label="Next meeting"
          disabled={desk.handout.next is none}
          on.click={desk.turn_to_meeting(desk.meeting + 1)}
        >
          <Icon name={icons.chevron_right}/>
        </button>
        <label>
          <input
            type="checkbox"
            role="switch"
            checked={desk.is_large_print}
            on.change={desk.set_large_print(checked)}
          />
          "Large type"
        </label>
        <Concerns/>
      </header>
      <Sheet id="preview" handout={desk.handout} is_large_print={desk.is_large_print}/>
    </div>
  </section>
}
