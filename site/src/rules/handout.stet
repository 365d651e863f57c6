// Everything that's printed for one meeting. The view that draws a handout is given this value and
// never sees the guide.
import time

import ./cast
import ./edition { Amount, Edition, Medium, Place }
import ./guide { Cover, Guide }
import ./note { Note, Person, is_in_reading_order }
import ./promises
import ./veil { Veil, Veiled }

pub data Handout {
  cover: Cover,
  number: Int,
  meeting_count: Int,
  date: time.Date?,
  notice: Veiled,
  first_chapter: Int,
  last_chapter: Int,
  last_title: Veiled,
  stretches: List<Stretch>,
  portraits: List<Portrait>,
  quotations: List<Quotation>,
  questions: List<Question>,
  next: NextMeeting?,
}

// What to read in one edition. `stop` is where the next chapter begins, and not the page before,
// since that would be a guess: a chapter may begin halfway down a page.
pub data Stretch { edition: Veiled, medium: Medium, start: Place?, stop: Place? }

// `earlier` is what readers knew at the last meeting, and `latest` is what they've learned since.
pub data Portrait {
  person: Person,
  name: Veiled?,
  former_name: Veiled?,
  is_newcomer: Bool,
  earlier: List<Veiled>,
  latest: List<Veiled>,
}

pub data Quotation { chapter: Int, text: Veiled, speaker: Veiled? }
pub data Question { key id: Int, chapter: Int, text: Veiled, is_carried_over: Bool }
pub data NextMeeting { date: time.Date?, last_chapter: Int, stops: List<NextStop> }
pub data NextStop { edition: Veiled, medium: Medium, stop: Place?, amount: Amount? }

pub fn veil_for(guide: Guide, meeting: Int) -> Veil {
  Veil(guide.notes, guide.schedule.bookmark(meeting), guide.everyday_words)
}

pub fn handout_for(guide: Guide, meeting: Int) -> Handout {
  require 0 <= meeting < guide.meeting_count()
  claim promises.asks_its_own_questions(result.questions, guide, meeting)
  claim promises.invents_no_question(result.questions, guide, veil_for(guide, meeting))
  claim promises.marks_what_is_carried_over(result.questions, guide, meeting)
  claim promises.keeps_the_books_order(result.questions)

  // Whatever she has chosen, nobody is asked about a chapter that they haven't read.
  claim every asked in result.questions { asked.chapter <= result.last_chapter }
  claim if guide.notes.all(note => note.put_off_to is none) {
    every asked in result.questions {
      asked.chapter >= result.first_chapter and not asked.is_carried_over
    }
  }

  claim promises.portrays_everyone_met(result.portraits, guide, meeting, veil_for(guide, meeting))
  claim promises.quotes_what_is_due(
    result.quotations,
    guide.known_at(meeting),
    guide.schedule.first_chapter(meeting),
    veil_for(guide, meeting),
  )
  claim promises.describes_its_meeting(result, guide, meeting, veil_for(guide, meeting))
  claim promises.guesses_no_place(result.stretches, guide, meeting, veil_for(guide, meeting))
  claim if result.next is some(next) {
    promises.tells_next_stops(next.stops, guide, meeting, veil_for(guide, meeting))
  }

  // With no next meeting, the sheet tells its readers to go on to the end of the book.
  claim (result.next is none) == (result.last_chapter == guide.chapter_count())

  compose(guide, meeting, veil_for(guide, meeting))
}

pub fn compose(guide: Guide, meeting: Int, veil: Veil) -> Handout {
  require 0 <= meeting < guide.meeting_count()

  schedule = guide.schedule
  (first, last) = (schedule.first_chapter(meeting), schedule.bookmark(meeting))
  known = guide.known_at(meeting)
  Handout {
    cover: guide.cover,
    number: meeting + 1,
    meeting_count: guide.meeting_count(),
    date: schedule.meetings[meeting].date,
    notice: veil.over(schedule.meetings[meeting].notice),
    first_chapter: first,
    last_chapter: last,
    last_title: veil.over(guide.chapter_titles[last - 1]),
    stretches: guide.editions.map(edition => stretch_in(edition, first, last, veil)),
    portraits: portraits_from(known, first, veil),
    quotations: quotations_from(known, first, veil),
    questions: questions_for(guide, meeting, veil),
    next: if schedule.meetings.get(meeting + 1) is some(next) {
      NextMeeting {
        date: next.date,
        last_chapter: next.bookmark,
        stops: guide.editions.map(edition => next_stop_in(edition, last + 1, next.bookmark, veil)),
      }
    } else {
      none
    },
  }
}

fn stretch_in(edition: Edition, first: Int, last: Int, veil: Veil) -> Stretch {
  Stretch {
    edition: veil.over(edition.name),
    medium: edition.medium,
    start: edition.start_of(first),
    stop: edition.start_of(last + 1),
  }
}

// The veil is this meeting's, since its readers don't yet know the next one's names.
fn next_stop_in(edition: Edition, first: Int, last: Int, veil: Veil) -> NextStop {
  NextStop {
    edition: veil.over(edition.name),
    medium: edition.medium,
    stop: edition.start_of(last + 1),
    amount: edition.amount_of(first, last),
  }
}

fn portraits_from(known: [Note], first: Int, veil: Veil) -> List<Portrait> {
  proved require is_in_reading_order(known)
  claim promises.has_each_person_once(result, known)
  claim every portrait in result { promises.is_true_to(portrait, known, first, veil) }

  var portraits = List<Portrait>()
  for person in cast.people_in(known) { portraits.push(portrait_of(person, known, first, veil)) }
  portraits
}

fn portrait_of(person: Person, known: [Note], first: Int, veil: Veil) -> Portrait {
  proved require is_in_reading_order(known)
  claim result.person == person and promises.is_true_to(result, known, first, veil)

  notes = cast.notes_about(known, person)
  earlier = notes.filter(note => note.chapter < first)
  prove is_in_reading_order(earlier)
  (naming, before) = (cast.latest_naming(known, person), cast.latest_naming(earlier, person))
  is_renamed = before?.given_name() != naming?.given_name()
  Portrait {
    person,
    name: naming.map(note => veil.over_name(note)),
    former_name: if is_renamed { before.map(note => veil.over_name(note)) } else { none },
    is_newcomer: first > 1 and earlier.is_empty(),
    earlier: texts_of(earlier, veil),
    latest: texts_of(notes.filter(note => note.chapter >= first), veil),
  }
}

fn texts_of(notes: [Note], veil: Veil) -> List<Veiled> {
  claim promises.tells_all_of(result, notes, veil)

  notes.filter(note => note.has_text()).map(note => veil.over(note.text))
}

fn quotations_from(known: [Note], first: Int, veil: Veil) -> List<Quotation> {
  proved require is_in_reading_order(known)
  claim promises.quotes_what_is_due(result, known, first, veil)

  due = known.filter(
    note => note.subject is :quotation(_) and note.chapter >= first and note.has_text()
  )
  due.map(note => quotation_of(note, known, veil))
}

fn quotation_of(note: Note, known: [Note], veil: Veil) -> Quotation {
  claim if is_in_reading_order(known) { promises.quotes(result, note, known, veil) }

  naming = if note.subject is :quotation(some(speaker)) {
    cast.latest_naming(known, speaker)
  } else {
    none
  }

  Quotation {
    chapter: note.chapter,
    text: veil.over(note.text),
    speaker: naming.map(it => veil.over_name(it)),
  }
}

fn questions_for(guide: Guide, meeting: Int, veil: Veil) -> List<Question> {
  require 0 <= meeting < guide.meeting_count()
  claim promises.asks_its_own_questions(result, guide, meeting)
  claim promises.invents_no_question(result, guide, veil)
  claim promises.marks_what_is_carried_over(result, guide, meeting)
  claim promises.keeps_the_books_order(result)

  first = guide.schedule.first_chapter(meeting)
  asked = guide.questions_at(meeting)
  asked.map(note => Question {
    id: note.id,
    chapter: note.chapter,
    text: veil.over(note.text),
    is_carried_over: note.chapter < first,
  })
}
