// Which meetings' handouts print a text.
import ./guide { Guide }
import ./note { Note }

// These are the meetings from `first` up to but not including `end`.
pub data Printings { first: Int, end: Int }

pub fn Printings.has(self, meeting: Int) -> Bool { @first <= meeting < @end }

pub fn Printings.only(meeting: Int) -> Printings { Printings { first: meeting, end: meeting + 1 } }

// Only the notes on characters are printed on more than one handout.
pub fn Printings.of_note(guide: Guide, note: Note) -> Printings {
  first = guide.meeting_of(note)
  Printings {
    first,
    end: if note.kind() == :character { guide.meeting_count() } else { first + 1 },
  }
}

pub fn Printings.of_title(guide: Guide, chapter: Int) -> Printings {
  first = guide.schedule.meeting_for(chapter)
  Printings { first, end: first + Int(guide.schedule.bookmark(first) == chapter) }
}
