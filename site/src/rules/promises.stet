// What a handout tells its readers, and what it doesn't. `handout_for` claims each promise that's
// about a single handout.
import ./cast { is_latest_naming, latest_name, latest_naming, names_beyond }
import ./edition { Amount, Place }
import ./guide { Guide }
import ./handout {
  Handout, NextStop, Portrait, Question, Quotation, Stretch, compose, handout_for, veil_for,
}
import ./note { Note, Person, pinned_between }
import ./veil { Veil, Veiled }

// Two guides that agree up to a meeting give it the same handout, whatever notes, chapter titles
// and notices they have beyond it. They need the same names to come, since those decide what's
// blanked, but it doesn't matter whose names they are, or which later chapters they're pinned to.
pub proof fn nothing_later_shows(one: Guide, other: Guide, meeting: Int) {
  require 0 <= meeting < one.meeting_count() and agree_up_to(one, other, meeting)
  require names_beyond(one.notes, one.schedule.bookmark(meeting))
    == names_beyond(other.notes, other.schedule.bookmark(meeting))
  claim if handout_for(one, meeting) returns handout {
    if handout_for(other, meeting) returns other_handout { handout == other_handout }
  }

  later_names_only_make_the_veil(one, other, meeting)
  prove if veil_for(one, meeting) returns veil {
    if veil_for(other, meeting) returns other_veil { identical(veil, other_veil) }
  }
}

// Even where the names to come differ, they reach the handout only by way of its veil.
pub proof fn later_names_only_make_the_veil(one: Guide, other: Guide, meeting: Int) {
  require 0 <= meeting < one.meeting_count() and agree_up_to(one, other, meeting)
  claim if handout_for(one, meeting) returns handout {
    if veil_for(one, meeting) returns veil {
      if compose(other, meeting, veil) returns other_handout { handout == other_handout }
    }
  }

  prove one.schedule.bookmark(meeting) == other.schedule.bookmark(meeting)
  prove one.schedule.first_chapter(meeting) == other.schedule.first_chapter(meeting)
  prove identical(one.schedule.meetings[meeting], other.schedule.meetings[meeting])

  bookmark = one.schedule.bookmark(meeting)
  prove identical(pinned_between(one.notes, 1, bookmark), pinned_between(other.notes, 1, bookmark))
  prove identical(one.known_at(meeting), other.known_at(meeting))
  prove identical(one.questions_at(meeting), other.questions_at(meeting))
}

// Of the later meetings, a handout tells only how many there are, and the next one's date and
// bookmark, from which its stops and amounts follow.
spec fn agree_up_to(one: Guide, other: Guide, meeting: Int) -> Bool {
  require 0 <= meeting < one.meeting_count()

  (meetings, other_meetings) = (one.schedule.meetings, other.schedule.meetings)
  bookmark = meetings[meeting].bookmark
  one.cover == other.cover
    and one.editions == other.editions
    and one.everyday_words == other.everyday_words
    and meetings.size == other_meetings.size
    and meetings[..meeting + 1] == other_meetings[..meeting + 1]
    and meetings.get(meeting + 1)?.date == other_meetings.get(meeting + 1)?.date
    and meetings.get(meeting + 1)?.bookmark == other_meetings.get(meeting + 1)?.bookmark
    and one.notes.filter(note => note.chapter <= bookmark)
      == other.notes.filter(note => note.chapter <= bookmark)
    and one.chapter_titles[..bookmark] == other.chapter_titles[..bookmark]
}

// Wherever the bookmarks are, a question is on one meeting's handout, once, and on no other. Moving
// a bookmark leaves the notes alone (Guide.move_bookmark), so it can't lose or repeat one.
pub spec fn asks_its_own_questions(questions: [Question], guide: Guide, meeting: Int) -> Bool {
  every note in guide.notes {
    is_due = note.subject is :question
      and not note.text.text.is_blank()
      and is_asked_at(note, guide, meeting)
    questions.count(asked => asked.id == note.id) == Int(is_due)
  }
}

// That's the meeting that she chose, so long as it has read the chapter, and otherwise its own.
spec fn is_asked_at(note: Note, guide: Guide, meeting: Int) -> Bool {
  if note.put_off_to is some(chosen) and note.chapter <= guide.schedule.bookmark(chosen) {
    meeting == chosen
  } else {
    meeting == guide.schedule.meeting_for(note.chapter)
  }
}

// No choice leaves a question with no meeting to ask it, or with two.
pub proof fn every_question_has_one_meeting(guide: Guide, note: Note) {
  require guide.notes.has(note)
  claim 0 <= guide.meeting_of(note) < guide.meeting_count()
  claim every meeting in 0..guide.meeting_count() {
    is_asked_at(note, guide, meeting) == (meeting == guide.meeting_of(note))
  }
}

pub spec fn marks_what_is_carried_over(questions: [Question], guide: Guide, meeting: Int) -> Bool {
  every asked in questions {
    asked.is_carried_over == (guide.schedule.meeting_for(asked.chapter) < meeting)
  }
}

// Questions on the same chapter go in the order in which they were written.
pub spec fn keeps_the_books_order(questions: [Question]) -> Bool {
  every later, second in questions {
    every first in questions[..later] {
      first.chapter < second.chapter or (first.chapter == second.chapter and first.id < second.id)
    }
  }
}

// Each question that's asked is one of the guide's, in its own words apart from blanked names.
pub spec fn invents_no_question(questions: [Question], guide: Guide, veil: Veil) -> Bool {
  every asked in questions {
    any note in guide.notes {
      asked.id == note.id and asked.chapter == note.chapter and asked.text == veil.over(note.text)
    }
  }
}

// Everyone whom readers have met has one portrait, and nobody else has any. `known_at` claims to
// return just the notes at or before the bookmark that aren't empty, in reading order.
pub spec fn portrays_everyone_met(
  portraits: [Portrait],
  guide: Guide,
  meeting: Int,
  veil: Veil,
) -> Bool {
  known = guide.known_at(meeting)
  has_each_person_once(portraits, known) and every portrait in portraits {
    is_true_to(portrait, known, guide.schedule.first_chapter(meeting), veil)
  }
}

pub spec fn has_each_person_once(portraits: [Portrait], known: [Note]) -> Bool {
  every person: Person {
    portraits.count(portrait => portrait.person == person)
      == Int(known.any(note => note.person() == person))
  }
}

// A portrait has the person's latest name, and every note about them that isn't empty. Those from
// before the meeting's first chapter are set apart from the rest.
pub spec fn is_true_to(portrait: Portrait, known: [Note], first: Int, veil: Veil) -> Bool {
  notes = known.filter(note => note.person() == portrait.person)
  earlier = notes.filter(note => note.chapter < first)
  has_former_name = if latest_name(earlier, portrait.person)
      == latest_name(known, portrait.person) {
    portrait.former_name is none
  } else {
    goes_by_latest_name(portrait.former_name, portrait.person, earlier, veil)
  }

  goes_by_latest_name(portrait.name, portrait.person, known, veil)
    and has_former_name
    and portrait.is_newcomer == (first > 1 and earlier.is_empty())
    and tells_all_of(portrait.earlier, earlier, veil)
    and tells_all_of(portrait.latest, notes.filter(note => note.chapter >= first), veil)
}

spec fn goes_by_latest_name(shown: Veiled?, person: Person, notes: [Note], veil: Veil) -> Bool {
  naming = latest_naming(notes, person)
  is_latest_naming(naming, notes, person) and shown == naming.map(note => veil.over_name(note))
}

pub spec fn tells_all_of(shown: [Veiled], notes: [Note], veil: Veil) -> Bool {
  due = notes.filter(note => not note.text.text.is_blank())
  shown.size == due.size and every index, note in due { shown[index] == veil.over(note.text) }
}

// The quotations are just those on the meeting's own chapters that aren't empty, in reading order.
pub spec fn quotes_what_is_due(
  quotations: [Quotation],
  known: [Note],
  first: Int,
  veil: Veil,
) -> Bool {
  due = known.filter(
    note => note.subject is :quotation(_)
      and note.chapter >= first
      and not note.text.text.is_blank()
  )
  quotations.size == due.size
    and every index, note in due { quotes(quotations[index], note, known, veil) }
}

pub spec fn quotes(quotation: Quotation, note: Note, known: [Note], veil: Veil) -> Bool {
  has_its_speaker = if note.subject is :quotation(some(speaker)) {
    goes_by_latest_name(quotation.speaker, speaker, known, veil)
  } else {
    quotation.speaker is none
  }

  has_its_speaker and quotation.chapter == note.chapter and quotation.text == veil.over(note.text)
}

// With the other promises, this accounts for all of the text on a handout.
pub spec fn describes_its_meeting(
  handout: Handout,
  guide: Guide,
  meeting: Int,
  veil: Veil,
) -> Bool {
  details = guide.schedule.meetings[meeting]
  next = guide.schedule.meetings.get(meeting + 1)
  handout.cover == guide.cover
    and handout.number == meeting + 1
    and handout.meeting_count == guide.schedule.meetings.size
    and handout.next?.date == next?.date
    and handout.next?.last_chapter == next?.bookmark
    and handout.date == details.date
    and handout.notice == veil.over(details.notice)
    and handout.first_chapter == guide.schedule.first_chapter(meeting)
    and handout.last_chapter == details.bookmark
    and handout.last_title == veil.over(guide.chapter_titles[details.bookmark - 1])
}

// Every edition is on the handout, with just the places that were entered for it. So a gap is never
// filled in, and a place that's known is never left out.
pub spec fn guesses_no_place(stretches: [Stretch], guide: Guide, meeting: Int, veil: Veil) -> Bool {
  meetings = guide.schedule.meetings
  read_before = if meeting == 0 { 0 } else { meetings[meeting - 1].bookmark }
  stretches.size == guide.editions.size and every index, edition in guide.editions {
    stretches[index].edition == veil.over(edition.name)
      and stretches[index].medium == edition.medium
      and stretches[index].start == edition.places[read_before]
      and stretches[index].stop == edition.places[meetings[meeting].bookmark]
  }
}

// "Next time" has every edition, under the name that this handout gives it, with the stop that was
// entered and the amount from this meeting's stop to that one.
pub spec fn tells_next_stops(stops: [NextStop], guide: Guide, meeting: Int, veil: Veil) -> Bool {
  meetings = guide.schedule.meetings
  stops.size == guide.editions.size and every index, edition in guide.editions {
    stops[index].edition == veil.over(edition.name)
      and stops[index].medium == edition.medium
      and stops[index].stop == edition.places[meetings[meeting + 1].bookmark]
      and is_amount(
        stops[index].amount,
        edition.places[meetings[meeting].bookmark],
        stops[index].stop,
      )
  }
}

// An amount is the stop minus the start. It's a gap just if one is missing, or they run backward.
pub spec fn is_amount(amount: Amount?, start: Place?, stop: Place?) -> Bool {
  if start is some(from) and stop is some(to) and from <= to {
    amount is some(known) and known == to - from
  } else {
    amount is none
  }
}
