// One note in the editor, which opens in place to be changed.
import icons { Icon }
import locale

import ../clicks
import ../rules/cast
import ../rules/note { Kind, Note, Person }
import ../rules/passage { Passage }
import ../state/desk
import ../state/notebook
import ../wording
import ./note_warnings { NoteWarnings }

pub view NoteCard(note: Note) {
  is_open = notebook.open_id == note.id

  <div class="note {note.kind().name}" class.open={is_open}>
    if is_open {
      <NoteForm note={note}/>
    } else {
      <button id="note-{note.id}" class="summary plain" on.click={notebook.open(note)}>
        <b>{heading(note)}</b>
        <span>{note.text.text}</span>
        if where_asked(note) is some(where_it_is) { <small class="asked-at">{where_it_is}</small> }
      </button>
    }
    <NoteWarnings note={note}/>
  </div>
}

fn heading(note: Note) -> Text {
  person = note.person() else return note.kind().label
  note.given_name() else name_without(note, person) else wording.unnamed_person
}

// Returns none unless she has chosen a meeting for the note.
fn where_asked(note: Note) -> Text? {
  chosen = try note.put_off_to
  meeting = desk.guide.meeting_of(note)
  asked = "Asked at meeting {number_and_date(meeting)}"
  if meeting == chosen { return asked }
  "{asked}, since its chapter isn’t read by meeting {chosen + 1}"
}

fn number_and_date(meeting: Int) -> Text {
  date = desk.guide.schedule.meetings[meeting].date else return "{meeting + 1}"
  "{meeting + 1} · {locale.date(date, style: :month_and_day)}"
}

// Returns what the person would be called at this note's chapter, if it gave them no name.
fn name_without(note: Note, person: Person) -> Text? {
  others = desk.all_notes.filter(other => other.chapter <= note.chapter and other.id != note.id)
  cast.latest_name(others, person)
}

table text_label(kind: Kind) -> Str {
  :character => "What a reader now knows"
  :quotation => "The words"
  :question  => "What to ask"
}

view NoteForm(note: Note) {
  var needs_name =
    note.person() is some(person) and name_without(note, person) is none and note.is_empty()

  fn finish() {
    notebook.close()
    if not note.is_empty() { Window.focus("note-{note.id}") }
  }

  <form on.submit={finish()} on.keydown.escape={finish()}>
    if note.subject is :character(person, name) {
      <NameField note={note} person={person} name={name} autofocus={@needs_name}/>
    }
    <label class="whole-row">
      {text_label(note.kind())}
      <textarea
        autofocus={not @needs_name}
        value={note.text.text}
        on.input={notebook.revise(Note { ..note, text: note.text.reworded(value) }, :words)}
      ></textarea>
    </label>
    if note.subject is :quotation(speaker) { <SpeakerField note={note} speaker={speaker}/> }
    <ChapterField note={note}/>
    if note.subject is :question { <MeetingField note={note}/> }
    <div class="row end">
      <button
        type="button"
        class="ghost"
        on.click={if clicks.is_first(event) { notebook.delete(note) }}
      >
        <Icon name={icons.trash_2}/>"Delete"
      </button>
      <button>"Done"</button>
    </div>
  </form>
}

view NameField(note: Note, person: Person, name: Passage, ...input) {
  <label class="whole-row">
    "Name from this chapter on"
    <input
      aria-label="Name from this chapter on"
      value={name.text}
      on.input={notebook.revise(
        Note { ..note, subject: :character(person, name.reworded(value)) },
        :name,
      )}
      ...
    />
    <small>
      if name_without(note, person) is some(before) {
        "Leave this blank to go on calling them “{before}”."
      } else {
        "Use only what a reader knows by now, such as “The stranger”."
      }
    </small>
  </label>
}

view SpeakerField(note: Note, speaker: Person?) {
  <label>
    "Said by"
    <select
      value={speaker}
      on.change={notebook.revise(Note { ..note, subject: :quotation(value) }, :speaker)}
    >
      <option value="">"Don’t say"</option>
      for person in desk.people { <option value="{person}">{desk.full_name(person)}</option> }
    </select>
  </label>
}

view ChapterField(note: Note) {
  // The form is drawn afresh under its new chapter, and the keys should go on working there.
  fn repin(chapter: Int) {
    notebook.repin(note, chapter)
    Window.focus("pinned-to")
  }

  // The browser would look for a label that starts with the digit, and take 2 for "20. Spring
  // Tide".
  fn type_digit(press: KeyEvent) {
    if press.key.parse_digits(10) is none or press.ctrl or press.alt or press.meta { return }
    press.prevent_default()
    notebook.type_pin(note, press.key, press.time_stamp)
    Window.focus("pinned-to")
  }

  <label>
    "Pinned to"
    <select
      id="pinned-to"
      value={note.chapter}
      on.change={repin(value)}
      on.keydown={type_digit(event)}
    >
      for index, title in desk.guide.chapter_titles key index {
        <option value="{index + 1}">{wording.chapter_name(index + 1, title.text)}</option>
      }
    </select>
  </label>
}

view MeetingField(note: Note) {
  <label>
    "Ask at"
    <select value={desk.guide.meeting_of(note)} on.change={notebook.ask_at(note, value)}>
      for meeting in desk.guide.schedule.meeting_for(note.chapter)..desk.guide.meeting_count() {
        <option value="{meeting}">"Meeting {number_and_date(meeting)}"</option>
      }
    </select>
  </label>
}
