// Warnings of names that are blanked, and the way to say that one is only an everyday word.
import icons { Icon }
import widgets/combobox { MultiSelect, Option }

import ../rules/note { Note }
import ../rules/proofreading
import ../rules/words { words_of }
import ../state/desk
import ../state/store

pub view EarlyNames(note: Note) {
  meeting = desk.guide.schedule.meeting_for(note.chapter)

  for name in proofreading.early_names(note, desk.veils[meeting]) {
    <p class="early-name">
      <Icon name={icons.eye_off}/>
      <span>"“{name}” isn’t known by meeting {meeting + 1}, so it prints as a blank."</span>
      if words_of(name) is [word] and word.is_lower_case {
        <button class="link" on.click={store.change(guide => guide.everyday_words.push(name))}>
          "It’s an everyday word"
        </button>
      }
    </p>
  }
  for index, name in proofreading.shared_names(note, desk.veils[meeting]) key index {
    <p class="early-name">
      <Icon name={icons.eye}/>
      <span>
        "“{name}” is part of a later name too. It prints, since readers know it from this one."
      </span>
    </p>
  }
}

pub view EverydayWords() {
  <hgroup>
    <h2>"Everyday words"</h2>
    <p>
      "If Rose has yet to appear, “rose” is blanked too. Words that are listed here are printed wherever they’re in lower case."
    </p>
  </hgroup>
  <MultiSelect
    aria-label="Everyday words"
    chosen={desk.guide.everyday_words.map(word => Option { value: word, label: word })}
    options={[]}
    allows_custom
    on.change={store.change(guide => guide.everyday_words = value.map(option => option.value))}
  />
}
