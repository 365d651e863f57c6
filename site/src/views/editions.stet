// The copies on loan.
import icons { Icon }
import widgets/toasts

import ../clicks
import ../rules/edition { Edition, Medium }
import ../rules/printings { Printings }
import ../state/desk
import ../state/store
import ../wording
import ./blanks { Blanks }
import ./places { PlaceTable }

pub view Editions() {
  <div class="stack">
    <hgroup>
      <h2>"Editions on loan"</h2>
      <p>"Enter where each chapter begins, and every handout and slip will say where to stop."</p>
    </hgroup>
    <div class="editions">
      for index, edition in desk.guide.editions key index {
        <div>
          <EditionCard index={index} edition={edition}/>
          <Blanks
            passage={edition.name}
            printings={Printings { first: 0, end: desk.guide.meeting_count() }}
            is_on_slip
            on.change={store.change(guide => guide.rename_edition(index, value))}
          />
        </div>
      }
    </div>
    <div class="row">
      <button on.click={add(:print)}><Icon name={icons.plus}/>"Add a printed edition"</button>
      <button on.click={add(:audio)}><Icon name={icons.plus}/>"Add an audiobook"</button>
    </div>
    if not desk.guide.editions.is_empty() {
      <small class="muted">
        "Enter goes down a column, and you can paste a whole one. An empty box prints as a gap."
      </small>
      <PlaceTable/>
    }
  </div>
}

view EditionCard(index: Int, edition: Edition) {
  <div class="edition">
    <Icon name={if edition.medium == :audio { icons.headphones } else { icons.book_open }}/>
    <input
      id="edition-{index}"
      aria-label="Name of edition {index + 1}"
      placeholder="Name this edition"
      value={edition.name.text}
      on.input={store.change(
        guide => guide.rename_edition(index, edition.name.reworded(value)),
        origin: :edition_name(index),
      )}
    />
    if edition.gap_count() > 0 {
      <span class="badge warning">{edition.gap_count().with_noun("gap", "gaps")}</span>
    }
    <button
      class="ghost icon small"
      aria-label="Remove {wording.edition_name(edition.name.text)}"
      on.click={if clicks.is_first(event) { remove(index, edition.name.text) }}
    >
      <Icon name={icons.trash_2}/>
    </button>
  </div>
}

fn add(medium: Medium) {
  store.change(guide => guide.add_edition(if medium == :audio { "Audiobook" } else { "" }, medium))
  Window.focus("edition-{store.saved.editions.size - 1}")
}

fn remove(index: Int, name: Str) {
  toasts.show("{wording.edition_name(name)} removed. Undo brings it back.")
  store.change(guide => guide.remove_edition(index))
}
