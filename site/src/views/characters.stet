// The character notes again, gathered person by person, to show how each one's story unfolds.
import ../rules/cast
import ../rules/note { Person }
import ../state/desk
import ../wording
import ./everyday_words { EverydayWords }
import ./note_card { NoteCard }

pub view Characters() {
  <div class="stack">
    if desk.people.is_empty() {
      <p class="empty">
        "There’s nobody yet. In Notes, add a character to the chapter where they first appear."
      </p>
    }
    for person in desk.people { <Story person={person}/> }
    <EverydayWords/>
  </div>
}

view Story(person: Person) {
  <section class="story">
    <header class="row">
      <h2>{desk.full_name(person)}</h2>
      <small class="muted end">{standing(person)}</small>
    </header>
    for note in cast.notes_about(desk.all_notes, person) {
      <div class="step" class.unread={note.chapter > desk.handout.last_chapter}>
        <span class="number">"ch. {note.chapter}"</span>
        <NoteCard note={note}/>
      </div>
    }
  </section>
}

fn standing(person: Person) -> Text {
  known = cast.notes_about(desk.guide.known_at(desk.meeting), person)
  if known.is_empty() { return "Not met by meeting {desk.handout.number}" }
  name = cast.latest_name(known, person) else wording.unnamed_person
  "“{name}” at meeting {desk.handout.number}"
}
