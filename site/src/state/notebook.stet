// Writing notes. One is open at a time, and it's saved at every key, so there's no draft to lose.
import widgets/toasts

import ../rules/note { Note, Subject }
import ./desk
import ./store
import ./undoing { NotePart }

// A longer pause than this between two digits begins a new number, as in the browser's own lists.
const longest_pause_ms = 1000.0

// A chapter's number that's being typed, with where the note was before it and its last key's time.
data TypedPin { digits: Text, from: Int, time: F64 }

pub var open_id: Int? = none
var typed_pin: TypedPin? = none

pub live kind_in_hand =
  store.saved.notes.first_where(note => note.id == @open_id and not note.is_empty())?.kind()

pub fn add(chapter: Int, subject: Subject) {
  close()
  store.change(guide => guide.pin(chapter, subject), origin: :note(:adding))
  show(store.saved.notes.last() else return)
}

pub fn open(note: Note) {
  if @open_id != note.id { close() }
  show(note)
}

// The preview turns to the handout on which the note first appears.
fn show(note: Note) {
  @open_id = note.id
  @typed_pin = none
  desk.choose_handout(store.saved.meeting_of(note))
}

pub fn revise(note: Note, part: NotePart) {
  store.change(guide => guide.revise(note), origin: :note(part))
}

pub fn repin(note: Note, chapter: Int) {
  moved = Note { ..note, chapter }
  revise(moved, :chapter)
  show(moved)
}

// If the number turns out not to be a chapter's, the note mustn't be left at its first digit.
pub fn type_pin(note: Note, digit: Str, time: F64) {
  typed = match @typed_pin.take() {
    some(begun) if time - begun.time <= longest_pause_ms => TypedPin {
      digits: begun.digits + digit,
      from: begun.from,
      time,
    }
    else => TypedPin { digits: digit, from: note.chapter, time }
  }

  if typed.digits.to_int() is some(chapter) and 1 <= chapter <= store.saved.chapter_count() {
    repin(note, chapter)
  } else {
    repin(note, typed.from)
    toasts.show(
      "There’s no chapter {typed.digits}, so the note stays where it was.",
      kind: :warning,
    )
  }

  @typed_pin = typed
}

// Unlike a run of typing in the question, each choice is a step of its own for Undo.
pub fn ask_at(question: Note, meeting: Int) {
  store.change(guide => guide.ask_at(question.id, meeting))
  desk.choose_handout(meeting)
}

// A note that's closed with nothing in it is thrown away.
pub fn close() {
  id = @open_id.take() else return
  if store.saved.notes.any(note => note.id == id and note.is_empty()) {
    store.change(guide => guide.unpin(id), origin: :note(:discarding))
  }

  undoing.end_step()
}

pub fn delete(note: Note) {
  @open_id = none
  store.change(guide => guide.unpin(note.id))
  toasts.show("{note.kind().label} deleted. Undo brings it back.")
}
