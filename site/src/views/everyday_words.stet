// The words that print in lower case although a later name has them.
import browser  // With this, `element` is the browser's own.
import widgets/combobox { MultiSelect, Option }

import ../clicks
import ../state/desk
import ../state/drafts
import ../state/store
import ../state/undoing

pub view EverydayWords() {
  <hgroup>
    <h2>"Everyday words"</h2>
    <p>
      "If Rose has yet to appear, “rose” is blanked too. Words that are listed here are printed wherever they’re in lower case."
    </p>
  </hgroup>

  // drafts.stet tells by this id whether the focus is here.
  <div
    id="everyday-words"
    // A word isn't in the guide until it's entered, so only the browser can undo its typing.
    on.beforeinput={undoing.keep_browsers_undo(event)}
    on.focusout={drafts.leave_word()}
    on.mount={
      drafts.clear_word()
      clicks.let_only_first_into(element)
    }
  >
    <MultiSelect
      aria-label="Everyday words"
      chosen={desk.guide.everyday_words.map(word => Option { value: word, label: word })}
      options={[]}
      allows_custom
      on.search={drafts.type_word(value)}
      on.change={
        drafts.leave_word()
        store.change(guide => guide.everyday_words = value.map(option => option.value))
      }
    />
  </div>
}
