// Who the characters are, going by the notes that are passed in and nothing else. Those have to be
// in reading order.
import ./note { Note, Person, comes_before, is_in_reading_order }

// The order is that of first appearance. An alphabetical list could hint at a later name.
pub fn people_in(notes: [Note]) -> List<Person> {
  claim every person: Person {
    result.count(other => other == person) == Int(notes.any(note => note.person() == person))
  }

  var people = List<Person>()
  for next in notes {
    person = next.person() else continue
    if not people.has(person) { people.push(person) }
  }

  people
}

pub fn notes_about(notes: [Note], person: Person) -> List<Note> {
  notes.filter(note => note.person() == person)
}

pub fn names_of(notes: [Note], person: Person) -> List<Text> {
  notes_about(notes, person).filter_map(note => note.given_name())
}

pub fn latest_name(notes: [Note], person: Person) -> Text? {
  latest_naming(notes, person)?.given_name()
}

pub fn latest_naming(notes: [Note], person: Person) -> Note? {
  claim if is_in_reading_order(notes) { is_latest_naming(result, notes, person) }

  notes.last_where(note => note.person() == person and note.given_name() is not none)
}

// It's the last note to give the person a name, or none if they haven't been given one.
pub spec fn is_latest_naming(naming: Note?, notes: [Note], person: Person) -> Bool {
  note = naming else return every other in notes { not gives_a_name(other, person) }
  notes.has(note) and gives_a_name(note, person) and every other in notes {
    not (gives_a_name(other, person) and comes_before(note, other))
  }
}

spec fn gives_a_name(note: Note, person: Person) -> Bool {
  note.person() == person and note.given_name() is not none
}

pub fn names_up_to(notes: [Note], bookmark: Int) -> List<Text> {
  claim every name: Text {
    result.has(name) == any note in notes { note.chapter <= bookmark and note.given_name() == name }
  }

  notes.filter(note => note.chapter <= bookmark).filter_map(note => note.given_name())
}

pub fn names_beyond(notes: [Note], bookmark: Int) -> List<Text> {
  claim every name: Text {
    result.has(name) == any note in notes { note.chapter > bookmark and note.given_name() == name }
  }

  notes.filter(note => note.chapter > bookmark).filter_map(note => note.given_name())
}

// Which names are still to come depends only on the notes' chapters and subjects.
pub proof fn same_names(one: [Note], other: [Note], bookmark: Int) {
  require one.size == other.size and every index, note in one {
    note.chapter == other[index].chapter and note.subject == other[index].subject
  }

  claim names_beyond(one, bookmark) == names_beyond(other, bookmark)

  if one.size > 0 {
    same_names(one[..one.size - 1], other[..one.size - 1], bookmark)
  }
}
