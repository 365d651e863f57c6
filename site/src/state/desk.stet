// What the librarian is looking at. None of this is saved.
import ../rules/cast
import ../rules/handout { handout_for }
import ../rules/note { Person, pinned_between }
import ../rules/slip { chapters_read, slip_for }
import ../rules/veil { Veil }
import ../wording
import ./edition_choice { edition_choice }
import ./ribbon
import ./store

pub table Section | label: Str {
  notes           | "Notes"
  characters      | "Characters"
  editions        | "Editions"
  meetings        | "Meetings"
  book            | "Book"
}

// A narrow window shows only one of these at a time.
pub type Side = editor | handout

// What's in the preview, which is also what's printed.
pub type Printout = handout | one_slip | all_slips

pub var section = Section.notes
pub var side = Side.handout
pub var is_large_type = false
var chosen_meeting = 0
var chosen_printout = Printout.handout

pub live guide = ribbon.previewed
pub live meeting = min(@chosen_meeting, @guide.meeting_count() - 1)
pub live handout = handout_for(@guide, @meeting)

live slip_choice = edition_choice(store.saved.editions)
pub live printout = if @guide.editions.is_empty() { Printout.handout } else { @chosen_printout }

pub live slip_editions: List<Int> = match @printout {
  :handout => []
  :one_slip => [@slip_choice.index]
  :all_slips => List.filled_by(@guide.editions.size, index => index)
}

pub live slips = @slip_editions.map(index => slip_for(@guide, index))

// The veils follow only these, so they aren't all made again at each key of a title or a notice.
live notes = @guide.notes
live bookmarks = @guide.schedule.meetings.map(it => it.bookmark)
live everyday_words = @guide.everyday_words
pub live veils = @bookmarks.map(bookmark => Veil(@notes, bookmark, @everyday_words))
pub live slip_veil = Veil(@notes, chapters_read, @everyday_words)

pub live all_notes = pinned_between(@guide.notes, 1, @guide.chapter_count())
pub live people = cast.people_in(@all_notes)

// The editor knows the whole story, so it calls a person by all of their names.
pub fn full_name(person: Person) -> Text {
  wording.or_else(cast.names_of(@all_notes, person).join(" → "), wording.unnamed_person)
}

pub fn show(wanted: Section) {
  @side = :editor
  @section = wanted
  choose_meeting(@meeting)
  scroll_to_notes(@meeting)
}

pub fn show_handout() { @side = :handout }

pub fn set_large_type(is_on: Bool) { @is_large_type = is_on }

pub fn choose_meeting(index: Int) { @chosen_meeting = index }

pub fn choose_printout(wanted: Printout) { @chosen_printout = wanted }

// None stands for all of the editions.
pub fn choose_slip(edition: Int?) {
  index = edition else return choose_printout(:all_slips)
  @slip_choice.choose(index)
  choose_printout(:one_slip)
}

pub fn choose_handout(index: Int) {
  choose_meeting(index)
  choose_printout(:handout)
}

// Shows a meeting's handout, and scrolls to its notes if those are what's being edited.
pub fn turn_to_meeting(index: Int) {
  choose_handout(index)
  scroll_to_notes(index)
}

fn scroll_to_notes(index: Int) {
  if @section == :notes {
    Window.scroll_to("chapter-{@guide.schedule.first_chapter(index)}")
  }
}

pub fn turn_to_chapter(chapter: Int) {
  @side = :editor
  @section = :notes
  choose_handout(@guide.schedule.meeting_for(chapter))
  Window.scroll_to("chapter-{chapter}")
}

// Goes to the box in which a chapter's start is entered.
pub fn show_place(edition: Int, chapter: Int) {
  show(:editions)
  Window.reveal_row("places", "{chapter}")
  Window.focus("place-{edition}-{chapter}")
}

pub fn place_name(edition: Int, chapter: Int) -> Text {
  place = if chapter > @guide.chapter_count() { "the end" } else { "chapter {chapter}’s start" }
  "{wording.edition_name(@guide.editions[edition].name.text)}: {place}"
}
