// What the librarian writes. Each note is pinned to the chapter where a reader would first know it.
import json { Json }
import unicode

import ./passage { Passage }

// A person is nothing but the number that their notes share. So they have no name of their own that
// could slip out, only the names that are pinned to chapters.
pub type Person = Int

pub type Subject =
  | character(person: Person, name: Passage)  // An empty name leaves them the one they had.
  | quotation(speaker: Person?)
  | question

pub data Note {
  key id: Int,
  chapter: Int,
  subject: Subject,
  text: Passage = Passage(""),
  put_off_to: Int? = none,  // The index of the meeting that she chose for a question.
}

pub Note is Json

pub table Kind | label: Str {
  character    | "Character note"
  quotation    | "Quotation"
  question     | "Question"
}

pub fn Note.kind(self) -> Kind {
  match @subject {
    :character(_, _) => :character
    :quotation(_) => :quotation
    :question => :question
  }
}

pub fn Note.has_text(self) -> Bool { not @text.text.is_blank() }

// A question that's still empty is never printed or counted.
pub fn Note.is_question(self) -> Bool { @subject is :question and @has_text() }

pub fn Note.person(self) -> Person? {
  if @subject is :character(person, _) { person } else { none }
}

pub fn Note.typed_name(self) -> Passage {
  if @subject is :character(_, name) { name } else { Passage("") }
}

// Returns the name that this note gives its character, if it gives one.
pub fn Note.given_name(self) -> Text? {
  claim (result is not none)
    == (@subject is :character(_, typed) and unicode.trim(typed.text) != "")
  claim if result is some(given) {
    @subject is :character(_, typed) and given == unicode.trim(typed.text)
  }

  :character(_, name) = @subject else return none
  trimmed = unicode.trim(name.text)
  if trimmed.is_empty() { none } else { trimmed }
}

pub fn Note.is_empty(self) -> Bool {
  // An empty note is left off handouts and thrown away, so nothing may be written in it.
  claim if result { @text.text.is_blank() and @given_name() is none }

  not @has_text() and @given_name() is none
}

// Returns the note as it is once the chapters from `first` on have had `change` added to them.
pub fn Note.renumbered(self, first: Int, change: Int) -> Note {
  Note { ..self, chapter: if @chapter < first { @chapter } else { @chapter + change } }
}

pub fn Note.is_put_off_past(self, meeting: Int) -> Bool {
  @put_off_to is some(chosen) and chosen > meeting
}

// Only a question is put off, and only to a meeting that there is.
pub fn Note.has_sound_choice(self, meeting_count: Int) -> Bool {
  if @put_off_to is some(chosen) {
    @subject is :question and 0 <= chosen < meeting_count
  } else {
    true
  }
}

// Returns the note as it is once the meetings from index `first` on have had `change` added to
// them.
pub fn Note.rescheduled(self, first: Int, change: Int) -> Note {
  Note {
    ..self,
    put_off_to: @put_off_to.map(chosen => if chosen < first { chosen } else { chosen + change }),
  }
}

// A note comes before those on later chapters, and before those that were added to its own later.
pub spec fn comes_before(one: Note, other: Note) -> Bool {
  one.chapter < other.chapter or (one.chapter == other.chapter and one.id < other.id)
}

pub spec fn is_in_reading_order(notes: [Note]) -> Bool {
  every later in 0..notes.size {
    every earlier in 0..later { comes_before(notes[earlier], notes[later]) }
  }
}

// Returns the notes on a run of chapters in reading order, and then in the order they were written.
pub fn pinned_between(notes: [Note], first: Int, last: Int) -> List<Note> {
  claim is_permutation(result, notes.filter(note => first <= note.chapter <= last))
  claim every note in result { first <= note.chapter <= last }

  notes.filter(note => first <= note.chapter <= last).sorted_by(note => note.chapter)
}
