// What's listed under a note: the blanks in it, and the words of later names that it makes known.
import icons

import ../rules/note { Note }
import ../rules/printings { Printings }
import ../rules/proofreading
import ../state/desk
import ../state/store
import ./blanks { Blanks, NameWarning }

pub view NoteWarnings(note: Note) {
  printings = Printings.of_note(desk.guide, note)

  if note.subject is :character(person, name) {
    <Blanks
      passage={name}
      printings={printings}
      caption="In the name: "
      on.change={revise(Note { ..note, subject: :character(person, value) })}
    />
  }
  <Blanks
    passage={note.text}
    printings={printings}
    on.change={revise(Note { ..note, text: value })}
  />
  for index, name in proofreading.shared_names(note, desk.veils[printings.first]) key index {
    <NameWarning
      icon={icons.eye}
      message="“{name}” is part of a later name too. It prints, since readers know it from this one."
    />
  }
}

// Unlike a run of typing in the note, each of these changes is a step of its own for Undo.
fn revise(note: Note) { store.change(guide => guide.revise(note)) }
