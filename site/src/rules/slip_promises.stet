// What a slip tells its reader, and what it doesn't.
import ./cast { names_beyond, names_up_to }
import ./edition { Edition }
import ./guide { Guide }
import ./handout { handout_for }
import ./name { Name, is_form_of, names_from }
import ./name_promises { identifies }
import ./passage { Passage }
import ./phrases { is_written_at }
import ./promises { is_amount }
import ./slip { Row, slip_for, slip_veil }
import ./words { Word, folded, folded_words_in }

// Each meeting has its row, with just the places that were entered for it.
pub spec fn lists_every_meeting(rows: [Row], guide: Guide, edition: Edition) -> Bool {
  meetings = guide.schedule.meetings
  rows.size == meetings.size and every index, meeting in meetings {
    row = rows[index]
    read_before = if index == 0 { 0 } else { meetings[index - 1].bookmark }
    row.number == index + 1
      and row.date == meeting.date
      and row.first_chapter == read_before + 1
      and row.last_chapter == meeting.bookmark
      and row.start == edition.places[read_before]
      and row.stop == edition.places[meeting.bookmark]
      and is_amount(row.amount, row.start, row.stop)
  }
}

// A reader is sent to the same place by their slip, the meeting's handout and the one before it.
pub proof fn papers_agree(guide: Guide, edition: Int, meeting: Int) {
  require 0 <= edition < guide.editions.size and 0 <= meeting < guide.meeting_count()
  claim if slip_for(guide, edition) returns slip {
    if handout_for(guide, meeting) returns handout {
      handout.stretches[edition].start == slip.rows[meeting].start
        and handout.stretches[edition].stop == slip.rows[meeting].stop
        and if handout.next is some(next) {
          next.stops[edition].stop == slip.rows[meeting + 1].stop
            and next.stops[edition].amount == slip.rows[meeting + 1].amount
        }
    }
  }
}

// Notes, chapter titles and notices make no difference to a slip, except that the names in the
// notes decide what's blanked.
pub proof fn nothing_pinned_shows(one: Guide, other: Guide, edition: Int) {
  require 0 <= edition < one.editions.size and one.editions == other.editions
  require one.cover == other.cover and one.everyday_words == other.everyday_words
  require names_beyond(one.notes, 0) == names_beyond(other.notes, 0)
  require one.meeting_count() == other.meeting_count()
  require every index, meeting in one.schedule.meetings {
    twin = other.schedule.meetings[index]
    twin.bookmark == meeting.bookmark and twin.date == meeting.date
  }

  claim if slip_for(one, edition) returns slip {
    if slip_for(other, edition) returns other_slip { slip == other_slip }
  }
}

pub spec fn has_the_same_slips(now: Guide, before: Guide) -> Bool {
  now.editions.size == before.editions.size and every edition in 0..before.editions.size {
    if slip_for(before, edition) returns was {
      if slip_for(now, edition) returns slip { slip == was }
    }
  }
}

// Whatever she has allowed, no word prints of a name that's written out whole, on whichever chapter
// it's pinned.
pub proof fn no_whole_name_is_on_a_slip(
  guide: Guide,
  name: Name,
  passage: Passage,
  words: [Word],
  start: Int,
) {
  require is_pinned(name, guide) and name.words.size > 1
  require is_written_at(words, start, folded(name.words))
  claim if slip_veil(guide) returns veil {
    every at in start..start + name.words.size { veil.keeps_back(passage, words, at) }
  }

  every_name_is_to_come(guide, name)
}

// Nor does one word of a name or its plural, unless she allowed it at that place, or it's in lower
// case and she has listed it as an everyday word.
pub proof fn no_word_of_a_name_is_on_a_slip(
  guide: Guide,
  name: Name,
  part: Word,
  passage: Passage,
  words: [Word],
  at: Int,
) {
  require is_pinned(name, guide) and identifies(part, name)
  require 0 <= at < words.size and not passage.allows(words[at])
  require words[at].folded == part.folded
    or (part.folded.size >= 3 and is_form_of(words[at].folded, part.folded))
  require if words[at].is_lower_case {
    everyday = folded_words_in(guide.everyday_words)
    not everyday.has(part.folded) and not everyday.has(words[at].folded)
  }

  claim if slip_veil(guide) returns veil { veil.keeps_back(passage, words, at) }

  every_name_is_to_come(guide, name)
  prove if slip_veil(guide) returns veil { veil.watches_for(part.folded) }
  prove if slip_veil(guide) returns veil {
    if words[at].is_lower_case {
      not veil.takes_as_everyday(part.folded) and not veil.takes_as_everyday(words[at].folded)
    }
  }
}

// A slip that blanked everything would keep those two promises, but not this one.
pub proof fn only_names_are_kept_off_a_slip(guide: Guide, words: [Word], at: Int) {
  require 0 <= at < words.size
  claim if slip_veil(guide) returns veil {
    if veil.hides(words, at) {
      any name in names_from(names_beyond(guide.notes, 0)) {
        any part in name.words { is_form_of(words[at].folded, part.folded) }
      }
    }
  }
}

proof fn every_name_is_to_come(guide: Guide, name: Name) {
  require is_pinned(name, guide)
  claim names_up_to(guide.notes, 0).is_empty()
  claim if names_from(names_beyond(guide.notes, 0)) returns to_come { to_come.has(name) }
}

spec fn is_pinned(name: Name, guide: Guide) -> Bool {
  any note in guide.notes { note.given_name() is some(given) and name == Name(given) }
}
