// Typing that isn't in the guide yet: a page or a time, half a date, or an everyday word.
import browser
import widgets/toasts

import ../rules/edition { Edition }
import ../rules/guide { Guide }
import ./store

// A page or a time that's being typed, with its edition as it then was.
pub data PlaceDraft { index: Int, edition: Edition, chapter: Int, text: Text }

var place: PlaceDraft? = none

// A draft that has been taken back, which can be put back while the guide is as it then was.
var withdrawn_place: (PlaceDraft, Guide)? = none

// The everyday word that's being written, and the guide as it was at that word's latest key.
var word = ""
var guide_at_word: Guide? = none

// A field sends no change when the page is closed or printed.
task enter_on_leaving {
  loop {
    await Window.wait_for(["pagehide", "visibilitychange", "beforeprint"])
    enter_place()
  }
}

pub fn type_place(take typed: PlaceDraft) { @place = typed }

pub fn place_typed_in(index: Int, chapter: Int) -> Text? {
  if @place?.index == index and @place?.chapter == chapter { @place?.text } else { none }
}

pub fn has_place() -> Bool { @place is not none }

// Whether the draft can be read, and differs from what's in the guide.
pub fn has_new_place() -> Bool {
  typed = @place else return false
  read = typed.edition.medium.read_place(typed.text) catch _ { return false }
  read != typed.edition.start_of(typed.chapter)
}

pub fn withdraw_place() {
  typed = @place.take() else return
  @withdrawn_place = (typed, store.saved)
}

pub fn can_put_back_place() -> Bool {
  @withdrawn_place is some((_, guide)) and guide == store.saved
}

pub fn put_back_place() {
  (typed, _) = @withdrawn_place.take() else return
  @place = typed
}

pub fn enter_place() {
  @withdrawn_place = none
  PlaceDraft { index, edition, chapter, text } = @place.take() else return
  if store.saved.editions.get(index) != edition {
    return refuse("“{text}” wasn’t entered, since its edition was changed in another tab.")
  }

  enter_places(index, chapter, [text])
}

// Fills an edition's column from this chapter down, with all of the entries or with none.
pub fn enter_places(index: Int, chapter: Int, entries: [Text]) {
  edition = copy store.saved.editions[index]
  room = edition.places.size - (chapter - 1)
  if entries.size > room {
    return refuse("That’s {entries.size} rows, with room for only {room}.")
  }

  places = entries.map(entry => edition.medium.read_place(entry)) catch error {
    return refuse("“{error.typed}” wasn’t entered. {edition.medium.hint}")
  }

  @place = none
  store.change(guide => {
    for offset, start in places { guide.set_start(index, chapter + offset, start) }
  })
}

pub fn refuse(reason: Str) { toasts.show(reason, kind: :warning, duration: 8s) }

// Returns the meeting whose date has the focus and is half typed. Only its box knows of that.
pub fn half_dated_meeting() -> Int? {
  input = try focused_input()
  meeting = try input.id.strip_prefix("date-")?.to_int()
  if input.validity.valid { none } else { meeting }
}

pub fn show_date_again(meeting: Int) {
  input = focused_input() else return
  input.value = store.saved.schedule.meetings[meeting].date.map(date => "{date}") else ""
  Window.report_change("date-{meeting}")
}

fn focused_input() -> HTMLInputElement? { document.active_element?.as<HTMLInputElement>() }

pub fn type_word(text: Str) {
  @word = text
  if not text.is_empty() { @guide_at_word = store.saved }
}

pub fn leave_word() { @guide_at_word = none }

pub fn clear_word() {
  @word = ""
  leave_word()
}

pub fn has_word() -> Bool { not @word.is_empty() and is_in_everyday_words() }

// A word that has been taken back can be put back while the guide is as it then was.
pub fn can_put_back_word() -> Bool { @guide_at_word == store.saved and is_in_everyday_words() }

fn is_in_everyday_words() -> Bool {
  document.active_element?.closest("#everyday-words") is not none
}
