// "Even a name". These say which words of any text a meeting's veil hides. `Veil.over` claims to
// blank just those, unless they're allowed, and `handout_for` that every note, name, title and
// notice has been through it.
import ./cast { names_beyond, names_up_to }
import ./guide { Guide }
import ./handout { veil_for }
import ./name { Name, common_parts, is_form_of, names_from, titles }
import ./passage { Passage }
import ./phrases { is_in_phrase, is_written_at }
import ./secrets {
  are_told_together, is_a_whole_name, is_in_a_proper_name, is_new, is_told, is_told_as_a_name,
}
import ./words { Word, folded, folded_words_in }

// Wherever a later name is written out, all of it is hidden, even a title or a known surname.
pub proof fn a_whole_name_is_hidden(
  guide: Guide,
  meeting: Int,
  name: Name,
  words: [Word],
  start: Int,
) {
  require is_to_come(name, guide, meeting) and name.words.size > 1
  require is_written_at(words, start, folded(name.words))
  claim if veil_for(guide, meeting) returns veil {
    every at in start..start + name.words.size { veil.hides(words, at) }
  }
}

// So is all of a compound such as "O’Hara", unless readers know every word of it.
pub proof fn a_compound_is_hidden(
  guide: Guide,
  meeting: Int,
  name: Name,
  compound: List<Text>,
  words: [Word],
  start: Int,
) {
  require is_to_come(name, guide, meeting) and name.compounds.has(compound)
  require any part in compound { not is_told(part, known_names(guide, meeting)) }
  require is_written_at(words, start, compound)
  claim if veil_for(guide, meeting) returns veil {
    every at in start..start + compound.size { veil.hides(words, at) }
  }
}

// So is a name that's shortened to two of its words, unless one known name has both. Readers who
// know a Nell and a Thorne don't yet know "Mrs Nell Thorne" as "Nell Thorne" or "Mrs Thorne".
pub proof fn a_shortened_name_is_hidden(
  guide: Guide,
  meeting: Int,
  name: Name,
  first: Word,
  second: Word,
  words: [Word],
  start: Int,
) {
  require is_to_come(name, guide, meeting) and first.start < second.start
  require name.words.size <= 12 and name.words.has(first)
  require (identifies(first, name) or titles.has(first.folded)) and identifies(second, name)
  require not are_told_together(first.folded, second.folded, known_names(guide, meeting))
  require is_written_at(words, start, [first.folded, second.folded])
  claim if veil_for(guide, meeting) returns veil {
    veil.hides(words, start) and veil.hides(words, start + 1)
  }

  prove name.may_be_shortened_to(first, second)
  prove if veil_for(guide, meeting) returns veil { veil.watches_for_pair(first, second) }
}

// One word of a later name is hidden by itself, in any case and as a plural. It gets through only
// if a known name has it too, or if it's an everyday word that's written in lower case.
pub proof fn a_word_of_a_name_is_hidden(
  guide: Guide,
  meeting: Int,
  name: Name,
  part: Word,
  words: [Word],
  at: Int,
) {
  require is_to_come(name, guide, meeting) and identifies(part, name)
  require not is_told_as_a_name(part.folded, known_names(guide, meeting))
  require 0 <= at < words.size
  require words[at].folded == part.folded
    or (part.folded.size >= 3
      and is_form_of(words[at].folded, part.folded)
      and not is_in_a_proper_name(words[at].folded, known_names(guide, meeting)))
  require if words[at].is_lower_case {
    not is_everyday(part.folded, guide, meeting)
      and not is_everyday(words[at].folded, guide, meeting)
  }

  claim if veil_for(guide, meeting) returns veil { veil.hides(words, at) }

  prove if veil_for(guide, meeting) returns veil { veil.watches_for(part.folded) }
  prove if veil_for(guide, meeting) returns veil {
    if words[at].is_lower_case {
      not veil.takes_as_everyday(part.folded) and not veil.takes_as_everyday(words[at].folded)
    }
  }
}

// A veil that hid everything would keep the promises above, but not this one.
pub proof fn only_later_names_are_hidden(guide: Guide, meeting: Int, words: [Word], at: Int) {
  require 0 <= meeting < guide.meeting_count() and 0 <= at < words.size
  claim if veil_for(guide, meeting) returns veil {
    if veil.hides(words, at) {
      any name in later_names(guide, meeting) {
        any part in name.words { is_form_of(words[at].folded, part.folded) }
      }
    }
  }
}

// Whatever she has allowed, no word prints of a later name that's written out whole.
pub proof fn a_whole_name_is_never_allowed(
  guide: Guide,
  meeting: Int,
  name: Name,
  passage: Passage,
  words: [Word],
  start: Int,
) {
  require is_to_come(name, guide, meeting) and name.words.size > 1
  require is_written_at(words, start, folded(name.words))
  claim if veil_for(guide, meeting) returns veil {
    every at in start..start + name.words.size { veil.keeps_back(passage, words, at) }
  }
}

// Nothing else keeps back a word that she has allowed.
pub proof fn an_allowed_word_prints(
  guide: Guide,
  meeting: Int,
  passage: Passage,
  words: [Word],
  at: Int,
) {
  require 0 <= meeting < guide.meeting_count()
    and 0 <= at < words.size
    and passage.allows(words[at])
  claim if veil_for(guide, meeting) returns veil {
    if veil.keeps_back(passage, words, at) {
      any phrase: List<Text> {
        is_in_phrase(words, at, phrase, words.size)
          and is_a_whole_name(phrase, later_names(guide, meeting))
      }
    }
  }
}

// The name is pinned beyond the bookmark, and not also at or before it.
spec fn is_to_come(name: Name, guide: Guide, meeting: Int) -> Bool {
  0 <= meeting < guide.meeting_count()
    and later_names(guide, meeting).has(name)
    and is_new(name, known_names(guide, meeting))
}

// It's the name's only word, or a capitalised one that's neither an initial nor a title.
pub spec fn identifies(part: Word, name: Name) -> Bool {
  is_title = common_parts.has(part.folded) and name.main_words.last() != part
  name.words.has(part)
    and (name.words.size == 1 or (not part.is_lower_case and part.folded.size > 1 and not is_title))
}

spec fn is_everyday(part: Str, guide: Guide, meeting: Int) -> Bool {
  folded_words_in(guide.everyday_words).has(part) or is_told(part, known_names(guide, meeting))
}

fn known_names(guide: Guide, meeting: Int) -> List<Name> {
  names_from(names_up_to(guide.notes, guide.schedule.bookmark(meeting)))
}

fn later_names(guide: Guide, meeting: Int) -> List<Name> {
  names_from(names_beyond(guide.notes, guide.schedule.bookmark(meeting)))
}
