// What the librarian would want to know before she prints a handout or a slip.
import ./edition { Edition, turns_back_on_the_way }
import ./guide { Guide }
import ./handout { handout_for, veil_for }
import ./name { Name }
import ./note { Note }
import ./printings { Printings }
import ./slip { slip_veil }
import ./veil { Veil }
import ./words { is_in_lower_case }

pub type Concern =
  | no_editions
  | gap(edition: Int, chapter: Int)
  | out_of_order(edition: Int, chapter: Int)
  | name_in_notice(name: Text)
  | name_in_title(name: Text)
  | name_in_edition(name: Text, edition: Int)
  | name_in_note(name: Text, note: Note)
  | name_in_description(name: Text, note: Note)
  | no_questions

pub fn concerns_for(guide: Guide, meeting: Int) -> List<Concern> {
  require 0 <= meeting < guide.meeting_count()

  // A handout with a stop before its start is never ready to print.
  claim if handout_for(guide, meeting) returns handout {
    every stretch in handout.stretches {
      if stretch.start is some(start) and stretch.stop is some(stop) and stop < start {
        not result.is_empty()
      }
    }
  }

  var concerns = place_concerns(guide, meeting) + name_concerns(guide, meeting)
  if guide.questions_at(meeting).is_empty() { concerns.push(:no_questions) }
  concerns
}

pub fn slip_concerns_for(guide: Guide, index: Int) -> List<Concern> {
  var concerns = concerns_in_edition(guide, index, 0, guide.meeting_count() - 1)
  for name in slip_veil(guide).hidden_in(guide.editions[index].name) {
    concerns.push(:name_in_edition(name, index))
  }

  concerns
}

fn place_concerns(guide: Guide, meeting: Int) -> List<Concern> {
  require 0 <= meeting < guide.meeting_count()
  claim every edition in guide.editions {
    if runs_backward(edition, guide, meeting) { not result.is_empty() }
  }

  if guide.editions.is_empty() { return [:no_editions] }

  // "Next time" gives the next meeting's stop and amount.
  last = min(meeting + 1, guide.meeting_count() - 1)
  var concerns = List<Concern>()
  for index in 0..guide.editions.size {
    concerns += concerns_in_edition(guide, index, meeting, last)
  }

  concerns
}

spec fn runs_backward(edition: Edition, guide: Guide, meeting: Int) -> Bool {
  edition.stops_before_start(
    guide.schedule.first_chapter(meeting),
    guide.schedule.bookmark(meeting),
  )
}

// Returns what's wrong with an edition's starts, stops and amounts, from one meeting to another.
fn concerns_in_edition(guide: Guide, index: Int, first: Int, last: Int) -> List<Concern> {
  claim every meeting in first..=last {
    if runs_backward(guide.editions[index], guide, meeting) { not result.is_empty() }
  }

  edition = guide.editions[index]
  schedule = guide.schedule
  var concerns = concerns_at(edition, index, schedule.first_chapter(first))

  // Each meeting starts where the one before it stopped.
  for meeting in first..=last {
    invariant if concerns.is_empty() {
      not edition.is_out_of_order_at(schedule.first_chapter(meeting))
        and every done in first..meeting { not runs_backward(edition, guide, done) }
    }

    bookmark = schedule.bookmark(meeting)
    concerns += concerns_at(edition, index, bookmark + 1)
    concerns += concerns_between(edition, index, schedule.first_chapter(meeting), bookmark)
  }

  concerns
}

fn concerns_at(edition: Edition, index: Int, chapter: Int) -> List<Concern> {
  if edition.start_of(chapter) is none { return [:gap(index, chapter)] }
  if edition.is_out_of_order_at(chapter) { [:out_of_order(index, chapter)] } else { [] }
}

// A run of chapters can stop before it starts, although there's nothing to check at either end.
// Only then does this return the places out of order on the way.
fn concerns_between(edition: Edition, index: Int, first: Int, last: Int) -> List<Concern> {
  require 1 <= first <= last < edition.places.size
  claim if edition.stops_before_start(first, last) {
    edition.is_out_of_order_at(first)
      or edition.is_out_of_order_at(last + 1)
      or not result.is_empty()
  }

  if edition.amount_of(first, last) is not none { return [] }
  at_ends = concerns_at(edition, index, first) + concerns_at(edition, index, last + 1)
  if not at_ends.is_empty() { return [] }

  proof turns_back_on_the_way(edition, first, first + 1, last)
  var concerns = List<Concern>()
  for chapter in first + 1..=last {
    invariant if concerns.is_empty() {
      every done in first + 1..chapter { not edition.is_out_of_order_at(done) }
    }

    if edition.is_out_of_order_at(chapter) { concerns.push(:out_of_order(index, chapter)) }
  }

  concerns
}

fn name_concerns(guide: Guide, meeting: Int) -> List<Concern> {
  veil = veil_for(guide, meeting)
  details = guide.schedule.meetings[meeting]
  var concerns = List<Concern>()
  for name in veil.hidden_in(details.notice) { concerns.push(:name_in_notice(name)) }
  for name in veil.hidden_in(guide.chapter_titles[details.bookmark - 1]) {
    concerns.push(:name_in_title(name))
  }

  for index, edition in guide.editions {
    for name in veil.hidden_in(edition.name) { concerns.push(:name_in_edition(name, index)) }
  }

  for note in guide.known_at(meeting) {
    if not Printings.of_note(guide, note).has(meeting) { continue }
    for name in blanked_names(note, veil) { concerns.push(:name_in_note(name, note)) }
    for name in doubtful_names(note, veil) { concerns.push(:name_in_description(name, note)) }
  }

  concerns
}

// Returns the names in a note that the veil blanks, each once.
fn blanked_names(note: Note, veil: Veil) -> List<Text> {
  var names = List<Text>()
  for name in veil.hidden_in(note.typed_name()) + veil.hidden_in(note.text) {
    if not names.has(name) { names.push(name) }
  }

  names
}

// Returns the pieces of later names that print because this note's name makes them known.
pub fn shared_names(note: Note, veil: Veil) -> List<Text> {
  veil.shared_in(note.given_name() else return [])
}

// "Nell Garrity" is surely meant to be known. But "Edmund the lodger" may be a slip, and the page
// can't tell it from "Tom the ferryman".
fn doubtful_names(note: Note, veil: Veil) -> List<Text> {
  given = note.given_name() else return []
  if not Name(given).is_description() { return [] }
  shared_names(note, veil).filter(name => not is_in_lower_case(name))
}
