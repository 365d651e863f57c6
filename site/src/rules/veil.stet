// Leaving out later notes isn't enough, since the librarian has read the whole book and may use a
// later name in an early note. A veil blanks such a name, as an old novel would. Swapping it for
// the name that readers do know would tell them that the two are one person.
import unicode

import ./blanks { blank_out, is_clear, is_covered, run_forward, spans_of, with_blanks }
import ./cast { names_beyond, names_up_to }
import ./name { Name, is_form_of, names_from }
import ./note { Note }
import ./passage { Passage, Piece }
import ./phrases { is_in_a_phrase, marks_of_phrases }
import ./secrets { is_new, is_told, is_told_as_a_name }
import ./words { Word, folded, folded_words_in, words_of }

// Text that has been through a veil. Only this file can make one.
pub type Veiled { pub readonly text: Text }

// All of its words are folded.
pub type Veil {
  phrases: List<List<Text>>,  // The later names of several words, with their pairs and compounds.
  wholes: List<List<Text>>,   // Just those names, which the librarian can't allow.
  parts: Set<Text>,           // The single words that would give one away.
  shared_parts: Set<Text>,    // Such words that are in a known name too.
  told_plurals: Set<Text>,    // "Williams" is no secret if readers have met Mrs Williams.
  everyday_words: List<Text>,
}

// Hides the names that are pinned beyond the bookmark. One of the `everyday_words`, such as "rose",
// is let through where it's written in lower case.
pub fn Veil.new(notes: [Note], bookmark: Int, everyday_words: [Text]) -> Veil {
  known = names_from(names_up_to(notes, bookmark))
  from_names(known, names_from(names_beyond(notes, bookmark)), folded_words_in(everyday_words))
}

fn from_names(known: [Name], to_come: [Name], everyday_words: [Text]) -> Veil {
  claim every name in to_come {
    if is_new(name, known) { result.keeps_secret(name, known) }
  }

  claim every name in to_come {
    if is_new(name, known) { secrets.has_pairs_of(result.phrases, name, known) }
  }

  claim every part in result.everyday_words { everyday_words.has(part) or is_told(part, known) }
  claim every part in result.told_plurals { secrets.is_in_a_proper_name(part, known) }
  claim every part in result.parts {
    any name in to_come { name.has_word(part) }
  }

  claim every phrase in result.phrases {
    any name in to_come { name.has_phrase(phrase) }
  }

  claim every phrase in result.wholes { secrets.is_a_whole_name(phrase, to_come) }

  later = secrets.new_names(to_come, known)
  wholes = secrets.whole_phrases(later) + secrets.main_phrases(later, known)
  compounds = secrets.secret_compounds(later, known, wholes)
  parts = secrets.telling_parts(later)

  // A surname is no secret once a relative has been introduced by it. But "The woman in grey" only
  // makes an everyday word of "grey", and a Mrs Grey is still to come.
  told = secrets.told_words(known, wholes)
  told_parts = Set.of(folded(told.filter(word => not word.is_lower_case)))

  // These steps keep the proof quick.
  prove every word in told { is_told(word.folded, known) }
  prove every part in told_parts { is_told_as_a_name(part, known) }
  untold_parts = Set.of(parts.filter(part => not told_parts.has(part)))
  prove every part in parts { untold_parts.has(part) or is_told_as_a_name(part, known) }
  told_in_any_case = Set.of(folded(told))
  Veil {
    phrases: secrets.with_pairs(wholes + compounds, later, known),
    wholes,
    parts: untold_parts,
    shared_parts: Set.of(parts.filter(part => told_in_any_case.has(part))),
    told_plurals: secrets.told_plurals(known),
    everyday_words: everyday_words + folded(told.filter(word => word.is_lower_case)),
  }
}

spec fn Veil.keeps_secret(self, name: Name, known: [Name]) -> Bool {
  (name.words.size <= 1 or @hides_whole(name.words))
    and (not secrets.is_new_without_asides(name, known) or @hides_whole(name.main_words))
    and every word in name.words {
      not name.is_given_away_by(word)
        or @parts.has(word.folded)
        or is_told_as_a_name(word.folded, known)
    }
    and every compound in name.compounds {
      @phrases.has(compound) or every part in compound { is_told(part, known) }
    }
}

spec fn Veil.hides_whole(self, name: [Word]) -> Bool {
  @phrases.has(folded(name)) and @wholes.has(folded(name))
}

pub fn Veil.over(self, passage: Passage) -> Veiled {
  // What prints is the text with a blank in place of each word that's kept back, and all the
  // others.
  claim if @hidden_spans(passage) returns spans {
    @is_blanked_by(spans, passage) and result.text == with_blanks(passage.text, spans).trim()
  }

  Veiled { text: blank_out(passage.text, @hidden_spans(passage)).trim() }
}

// A name is trimmed only afterwards, or what's allowed in it would be out of place.
pub fn Veil.over_name(self, naming: Note) -> Veiled {
  claim if naming.subject is :character(_, name) { result.text == unicode.trim(@over(name).text) }

  Veiled { text: unicode.trim(@over(naming.typed_name()).text) }
}

spec fn Veil.is_blanked_by(self, spans: [(Size, Size)], passage: Passage) -> Bool {
  words = words_of(passage.text)
  run_forward(spans) and every at, word in words {
    if @keeps_back(passage, words, at) { is_covered(word, spans) } else { is_clear(word, spans) }
  }
}

// Returns what `over` would blank, as it was written, for the editor to warn of.
pub fn Veil.hidden_in(self, passage: Passage) -> List<Text> {
  @hidden_spans(passage).map(((start, end)) => "{passage.text[start..end]}")
}

// The words that a blank stands for.
pub data Blank { piece: Piece, is_whole_name: Bool }

// A blank that has a whole name and other words too is cut in pieces.
pub fn Veil.blanks_in(self, passage: Passage) -> List<Blank> {
  words = words_of(passage.text)
  marks = @marks_in(passage, words)
  if not marks.has(true) { return [] }
  whole = marks_of_phrases(words, @wholes)
  [true, false].flat_map(is_whole_name => {
    spans_of(words, List.filled_by(words.size, at => marks[at] and whole[at] == is_whole_name))
      .map(((start, end)) => {
        Blank { piece: Piece { start, words: passage.text[start..end] }, is_whole_name }
      })
  })
}

// Returns, as written, the words of a known name that print although a later name has them too.
pub fn Veil.shared_in(self, name: Str) -> List<Text> {
  if @shared_parts.is_empty() { return [] }
  words = words_of(name)
  var shared = List<Text>()
  for index, is_hidden in @marks(words) {
    word = words[index]
    if not is_hidden and @shared_parts.has(word.folded) { shared.push(name[word.start..word.end]) }
  }

  shared
}

fn Veil.hidden_spans(self, passage: Passage) -> List<(Size, Size)> {
  claim @is_blanked_by(result, passage)

  words = words_of(passage.text)
  spans_of(words, @marks_in(passage, words))
}

// A word prints unless the veil hides it. Then it prints only if she has allowed it at that very
// place, and it's not in a later name that's written out whole.
pub spec fn Veil.keeps_back(self, passage: Passage, words: [Word], at: Int) -> Bool {
  @hides(words, at) and (not passage.allows(words[at]) or is_in_a_phrase(words, at, @wholes))
}

fn Veil.marks_in(self, passage: Passage, words: [Word]) -> List<Bool> {
  claim result.size == words.size
    and every at in 0..words.size { result[at] == @keeps_back(passage, words, at) }

  hidden = @marks(words)
  if passage.allowed.is_empty() { return hidden }
  whole = marks_of_phrases(words, @wholes)
  List.filled_by(words.size, at => hidden[at] and (whole[at] or not passage.allows(words[at])))
}

pub spec fn Veil.hides(self, words: [Word], at: Int) -> Bool {
  0 <= at < words.size and (is_in_a_phrase(words, at, @phrases) or @hides_alone(words[at]))
}

pub spec fn Veil.watches_for(self, part: Str) -> Bool { @parts.has(part) }

pub spec fn Veil.watches_for_pair(self, first: Word, second: Word) -> Bool {
  @phrases.has([first.folded, second.folded])
}

pub spec fn Veil.takes_as_everyday(self, part: Str) -> Bool { @everyday_words.has(part) }

// Says of each word whether it's hidden.
fn Veil.marks(self, words: [Word]) -> List<Bool> {
  claim result.size == words.size and every at in 0..words.size { result[at] == @hides(words, at) }

  in_phrase = marks_of_phrases(words, @phrases)
  List.filled_by(words.size, at => in_phrase[at] or @hides_alone(words[at]))
}

// The plurals catch a family, as in "the Thornes".
fn Veil.hides_alone(self, word: Word) -> Bool {
  claim result == any part in @parts { is_form_of(word.folded, part) and @is_a_use_of(word, part) }

  @is_part_with(word, "") or @is_part_with(word, "s") or @is_part_with(word, "es")
}

fn Veil.is_part_with(self, word: Word, ending: Str) -> Bool {
  claim result == any part in @parts {
    word.folded.bytes == part.bytes + ending.bytes and @is_a_use_of(word, part)
  }

  stem = word.folded.strip_suffix(ending) else return false
  @parts.has(stem) and @is_a_use_of(word, stem)
}

// A very short name has no plural, or "Ye" would hide "yes".
fn Veil.is_a_use_of(self, word: Word, part: Str) -> Bool {
  if word.folded != part and (part.size < 3 or @told_plurals.has(word.folded)) { return false }
  not (word.is_lower_case and (@everyday_words.has(part) or @everyday_words.has(word.folded)))
}
