// An edition on loan, and where each chapter begins in it.
import json { Json }

import ./passage { Passage }

pub table Medium | hint: Str {
  print          | "Write a page number, such as 112."
  audio          | "Write hours, minutes and seconds, such as 2:15:00."
}

pub Medium is Json

// A page's number, or the seconds from the start of a recording.
pub type Place = Int where it >= 0

// How much there is to read, in pages or seconds.
pub type Amount = Int where it >= 0

// `places` has the start of each chapter, and then the end of the book. None is a gap.
pub data Edition { name: Passage, medium: Medium, places: List<Place?> }
pub Edition is Json

// The chapter after the last stands for the end of the book.
pub fn Edition.start_of(self, chapter: Int) -> Place? { @places[chapter - 1] }

// Returns how much there is in a run of chapters, or none for a gap.
pub fn Edition.amount_of(self, first: Int, last: Int) -> Amount? {
  (start, stop) = (try @start_of(first), try @start_of(last + 1))
  if stop < start { none } else { stop - start }
}

pub fn Edition.gap_count(self) -> Int { @places.count(place => place is none) }

// Of two places that run backward, either may be the slip of the finger, so both are out of order.
// Two short chapters may begin on one page.
pub fn Edition.is_out_of_order_at(self, chapter: Int) -> Bool {
  place = @start_of(chapter) else return false
  before = @places[..chapter - 1].filter_map(other => other).last() else place
  after = @places[chapter..].filter_map(other => other).first() else place
  not (before <= place <= after)
}

pub spec fn Edition.stops_before_start(self, first: Int, last: Int) -> Bool {
  @places[first - 1] is some(start) and @places[last] is some(stop) and stop < start
}

// If a run of chapters stops before it starts, one of them is out of order. Those after `first` and
// before `next` are gaps.
pub proof fn turns_back_on_the_way(edition: Edition, first: Int, next: Int, last: Int) {
  require 1 <= first < next <= last + 1 <= edition.places.size
  require edition.stops_before_start(first, last)
  require every gap in first..next - 1 { edition.places[gap] is none }
  claim any chapter in first..=last { edition.is_out_of_order_at(chapter) }

  if edition.places[next - 1] is none {
    turns_back_on_the_way(edition, first, next + 1, last)
  } else if not edition.stops_before_start(first, next - 1) {
    // Otherwise it's `first` that's out of order.
    turns_back_on_the_way(edition, next, next + 1, last)
  }
}

// Returns the first chapter whose start is missing or out of order.
pub fn Edition.first_place_to_check(self) -> Int? {
  claim (result is none) == every index, place in @places {
    place is some(here) and (index == 0 or (@places[index - 1] is some(before) and before <= here))
  }

  for chapter in 1..=@places.size {
    if @start_of(chapter) is none or @is_out_of_order_at(chapter) { return chapter }
  }

  none
}

pub fn Edition.all_places(self) -> List<Place> {
  require every place in @places { place is not none }
  claim result.size == @places.size and every index, place in result { @places[index] == place }

  @places.map(place => place else panic("there's no gap"))
}

pub fn Medium.write(self, place: Place) -> Text {
  match self {
    :print => "{place}"
    :audio => "{place / 3600}:{(place / 60 % 60).zero_pad(2)}:{(place % 60).zero_pad(2)}"
  }
}

pub fn Medium.write_amount(self, amount: Amount) -> Text {
  if self == :print {
    return if amount == 1 { "1 page" } else { "{amount} pages" }
  }

  minutes = amount / 60 + Int(amount % 60 >= 30)
  if minutes < 60 { "{minutes} min" } else { "{minutes / 60} h {minutes % 60} min" }
}

pub data NotAPlace { typed: Text }

// Reads what the librarian typed, where an empty box leaves a gap.
pub fn Medium.read_place(self, typed: Str) -> Place? {
  text = typed.trim()
  if text.is_empty() { return none }
  place = match self {
    :print => read_page(text)
    :audio => read_time(text)
  }

  if place is none { fail NotAPlace { typed: text } }
  place
}

fn read_page(text: Str) -> Place? {
  page = try read_digits(text)
  if page == 0 { none } else { page }
}

// A time needs all three parts, since 12:30 could be hours or minutes, and we never guess.
fn read_time(text: Str) -> Place? {
  parts = text.split(':').list().map(read_digits)
  [some(hours), some(minutes), some(seconds)] = parts else return none
  if minutes >= 60 or seconds >= 60 { return none }
  Int(hours) * 3600 + Int(minutes) * 60 + Int(seconds)
}

fn read_digits(text: Str) -> u32? { u32.of(try text.parse_digits(10)) }
