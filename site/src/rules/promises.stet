// The brief's three rules, stated of whole handouts. `handout_for` claims the last two.
import ./guide { Guide }
import ./handout { Question, Stretch, compose }
import ./veil { Veil }

// Two guides that agree up to a meeting's bookmark give it the same handout, whatever notes and
// chapter titles they have beyond it. The veil is all that reads later notes, to learn which names
// to blank, so it's the same for both here, and has tests of its own.
pub proof fn nothing_later_shows(one: Guide, other: Guide, meeting: Int, veil: Veil) {
  require one.cover == other.cover and one.editions == other.editions
  require one.schedule == other.schedule and 0 <= meeting < one.meeting_count()
  require agree_up_to(one, other, one.schedule.bookmark(meeting))
  claim if compose(one, meeting, veil) returns handout {
    if compose(other, meeting, veil) returns other_handout { handout == other_handout }
  }
}

spec fn agree_up_to(one: Guide, other: Guide, bookmark: Int) -> Bool {
  one.notes.filter(note => note.chapter <= bookmark)
      == other.notes.filter(note => note.chapter <= bookmark)
    and one.chapter_titles[..bookmark] == other.chapter_titles[..bookmark]
}

// Wherever the bookmarks are, a question is on one meeting's handout, once, and on no other. Moving
// a bookmark leaves the notes alone (Guide.move_bookmark), so it can't lose or repeat one.
pub spec fn asks_its_own_questions(questions: [Question], guide: Guide, meeting: Int) -> Bool {
  every note in guide.notes {
    is_due = note.subject is :question
      and not note.text.is_blank()
      and meeting == guide.schedule.meeting_for(note.chapter)
    questions.count(asked => asked.id == note.id) == Int(is_due)
  }
}

// Every edition is on the handout, with just the places that were entered for it. So a gap is never
// filled in, and a place that's known is never left out.
pub spec fn guesses_no_place(stretches: [Stretch], guide: Guide, meeting: Int) -> Bool {
  meetings = guide.schedule.meetings
  read_before = if meeting == 0 { 0 } else { meetings[meeting - 1].bookmark }
  stretches.size == guide.editions.size and every index, edition in guide.editions {
    stretches[index].edition == edition.name
      and stretches[index].medium == edition.medium
      and stretches[index].start == edition.places[read_before]
      and stretches[index].stop == edition.places[meetings[meeting].bookmark]
  }
}
