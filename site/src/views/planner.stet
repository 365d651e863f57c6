// The controls for sharing out the reading.
import icons { Icon }

import ../state/desk
import ../state/planning
import ../wording

pub view Planner() {
  <div class="planner row dark">
    if not desk.guide.editions.is_empty() {
      <label>
        "Plan by"
        <select
          aria-label="Plan by"
          value={planning.edition_index}
          on.change={planning.plan_by(value)}
        >
          for index, edition in desk.guide.editions key index {
            <option value="{index}">{wording.edition_name(edition.name.text)}</option>
          }
        </select>
      </label>
    }
    <button class="small" aria-label="Even out the reading" on.click={planning.even_out()}>
      <Icon name={icons.scale}/><span>"Even out"<span class="wide-only">" the reading"</span></span>
    </button>
    <HoldButton meeting={desk.meeting}/>
  </div>
}

view HoldButton(meeting: Int) {
  is_held = desk.guide.schedule.meetings[meeting].is_held
  verb = if is_held { "Release" } else { "Hold" }

  <button
    class="small hold"
    aria-label="{verb} ribbon {meeting + 1}"
    data-tip="Evening out leaves a held ribbon where it is."
    disabled={desk.guide.schedule.is_last(meeting)}
    on.click={planning.set_held(meeting, not is_held)}
  >
    <Icon name={if is_held { icons.lock_open } else { icons.lock }}/>
    <span>"{verb} "<span class="wide-only">"ribbon "</span>"{meeting + 1}"</span>
  </button>
}
