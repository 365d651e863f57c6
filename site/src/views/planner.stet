// The controls for sharing out the reading.
import ../state/desk
import ../state/planning
import ../wording

pub view Planner() {
  <div class="planner row dark">
    if not desk.guide.editions.is_empty() {
      <label>
        <span class="wide-only">"Plan by"</span>
        <select
          aria-label="Plan by"
          value={planning.edition_index}
          on.change={planning.plan_by(value)}
        >
          for index, edition in desk.guide.editions key index {
            <option value="{index}">{wording.edition_name(edition.name.text)}</option>
          }
        </select>
      </label>
    }
  </div>
}
