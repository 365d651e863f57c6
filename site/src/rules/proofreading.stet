// What the librarian would want to know before she prints a handout or a slip.
import ./edition { Edition, turns_back_on_the_way }
import ./guide { Guide }
import ./handout { handout_for, veil_for }
import ./name { Name }
import ./note { Note }
import ./slip { slip_veil }
import ./veil { Veil }

pub type Concern =
  | no_editions
  | gap(edition: Int, chapter: Int)
  | out_of_order(edition: Int, chapter: Int)
  | name_in_notice(name: Text)
  | name_in_title(name: Text)
  | name_in_edition(name: Text, edition: Int)
  | name_in_note(name: Text, note: Note)
  | name_in_description(name: Text, note: Note)
  | no_questions

pub fn concerns_for(guide: Guide, meeting: Int) -> List<Concern> {
  require 0 <= meeting < guide.meeting_count()

  // A handout with a stop before its start is never ready to print.
  claim if handout_for(guide, meeting) returns handout {
    every stretch in handout.stretches {
      if stretch.start is some(start) and stretch.stop is some(stop) and stop < start {
        not result.is_empty()
      }
    }
  }

  var concerns = place_concerns(guide, meeting) + name_concerns(guide, meeting)
  if guide.questions_at(meeting).is_empty() { concerns.push(:no_questions) }
  concerns
}

pub fn slip_concerns_for(guide: Guide, index: Int) -> List<Concern> {
  edition = guide.editions[index]
  var concerns = faults_at(edition, index, 1)

  // Each meeting starts where the one before it stopped.
  for meeting in 0..guide.meeting_count() { concerns += faults_in_row(guide, index, meeting) }
  for name in slip_veil(guide).hidden_in(edition.name) {
    concerns.push(:name_in_edition(name, index))
  }

  concerns
}

fn place_concerns(guide: Guide, meeting: Int) -> List<Concern> {
  claim every edition in guide.editions {
    if runs_backward(edition, guide, meeting) { not result.is_empty() }
  }

  if guide.editions.is_empty() { return [:no_editions] }
  var concerns = List<Concern>()
  schedule = guide.schedule
  for index, edition in guide.editions {
    concerns += faults_at(edition, index, schedule.first_chapter(meeting))
    concerns += faults_in_row(guide, index, meeting)
    if not schedule.is_last(meeting) { concerns += faults_in_row(guide, index, meeting + 1) }
  }

  concerns
}

spec fn runs_backward(edition: Edition, guide: Guide, meeting: Int) -> Bool {
  edition.stops_before_start(
    guide.schedule.first_chapter(meeting),
    guide.schedule.bookmark(meeting),
  )
}

fn faults_at(edition: Edition, index: Int, chapter: Int) -> List<Concern> {
  if edition.start_of(chapter) is none { return [:gap(index, chapter)] }
  if edition.is_out_of_order_at(chapter) { [:out_of_order(index, chapter)] } else { [] }
}

// Returns what's wrong with a meeting's stop and its amount. Its start is left to the caller.
fn faults_in_row(guide: Guide, index: Int, meeting: Int) -> List<Concern> {
  claim if runs_backward(guide.editions[index], guide, meeting) {
    guide.editions[index].is_out_of_order_at(guide.schedule.first_chapter(meeting))
      or not result.is_empty()
  }

  edition = guide.editions[index]
  (first, last) = (guide.schedule.first_chapter(meeting), guide.schedule.bookmark(meeting))
  var faults = faults_at(edition, index, last + 1)
  has_sound_ends = faults.is_empty() and faults_at(edition, index, first).is_empty()

  // A stop can be before its start although each is in order with its own neighbours.
  if has_sound_ends and edition.amount_of(first, last) is none {
    proof turns_back_on_the_way(edition, first, first + 1, last)
    for chapter in first + 1..=last {
      invariant if faults.is_empty() {
        every done in first + 1..chapter { not edition.is_out_of_order_at(done) }
      }

      if edition.is_out_of_order_at(chapter) { faults.push(:out_of_order(index, chapter)) }
    }
  }

  faults
}

fn name_concerns(guide: Guide, meeting: Int) -> List<Concern> {
  veil = veil_for(guide, meeting)
  details = guide.schedule.meetings[meeting]
  var concerns = List<Concern>()
  for name in veil.hidden_in(details.notice) { concerns.push(:name_in_notice(name)) }
  for name in veil.hidden_in(guide.chapter_titles[details.bookmark - 1]) {
    concerns.push(:name_in_title(name))
  }

  for index, edition in guide.editions {
    for name in veil.hidden_in(edition.name) { concerns.push(:name_in_edition(name, index)) }
  }

  for note in guide.known_at(meeting) {
    // Only the notes on characters are printed on more than one handout.
    if note.kind() != :character and guide.meeting_of(note) != meeting { continue }
    for name in blanked_names(note, veil) { concerns.push(:name_in_note(name, note)) }
    for name in doubtful_names(note, veil) { concerns.push(:name_in_description(name, note)) }
  }

  concerns
}

// Returns the names in a note that the veil blanks, each once.
fn blanked_names(note: Note, veil: Veil) -> List<Text> {
  var names = List<Text>()
  for name in veil.hidden_in(note.typed_name()) + veil.hidden_in(note.text) {
    if not names.has(name) { names.push(name) }
  }

  names
}

// Returns the pieces of later names that print because this note's name makes them known.
pub fn shared_names(note: Note, veil: Veil) -> List<Text> {
  given = note.given_name() else return []
  veil.shared_in(given).map(word => "{given[word.start..word.end]}")
}

// "Nell Garrity" is surely meant to be known. But "Edmund the lodger" may be a slip, and the page
// can't tell it from "Tom the ferryman".
fn doubtful_names(note: Note, veil: Veil) -> List<Text> {
  given = note.given_name() else return []
  if not Name(given).is_description() { return [] }
  veil.shared_in(given)
    .filter(word => not word.is_lower_case)
    .map(word => "{given[word.start..word.end]}")
}
