// Who the characters are, going by the notes that are passed in and nothing else. Those have to be
// in reading order.
import ./note { Note, Person }

// The order is that of first appearance. An alphabetical list could hint at a later name.
pub fn people_in(notes: [Note]) -> List<Person> {
  var people = List<Person>()
  for person in notes.filter_map(note => note.person()) {
    if not people.has(person) { people.push(person) }
  }

  people
}

pub fn notes_about(notes: [Note], person: Person) -> List<Note> {
  notes.filter(note => note.person() == person)
}

pub fn names_of(notes: [Note], person: Person) -> List<Text> {
  notes_about(notes, person).filter_map(note => note.given_name())
}

pub fn latest_name(notes: [Note], person: Person) -> Text? { names_of(notes, person).last() }

pub fn names_up_to(notes: [Note], bookmark: Int) -> List<Text> {
  claim every name: Text {
    result.has(name) == any note in notes { note.chapter <= bookmark and note.given_name() == name }
  }

  notes.filter(note => note.chapter <= bookmark).filter_map(note => note.given_name())
}

pub fn names_beyond(notes: [Note], bookmark: Int) -> List<Text> {
  claim every name: Text {
    result.has(name) == any note in notes { note.chapter > bookmark and note.given_name() == name }
  }

  notes.filter(note => note.chapter > bookmark).filter_map(note => note.given_name())
}
