// How a character's name is built, and so which pieces of it would give it away.
import unicode

import ./phrases { is_written_at }
import ./words { Word, folded, words_of }

pub const titles: List<Text> = [
  "aunt", "captain", "colonel", "doctor", "dr", "father", "lady", "little", "lord", "madame",
  "miss", "mother", "mr", "mrs", "ms", "old", "reverend", "sir", "uncle", "young",
]

const small_words: List<Text> = [
  "an", "and", "at", "de", "her", "his", "in", "my", "of", "on", "the", "van", "von", "who", "with",
]

// These are parts of names that identify nobody.
pub const common_parts: List<Text> = titles + small_words

// These belong to the surname that follows them.
const particles: List<Text> = [
  "al", "bin", "da", "de", "del", "della", "den", "der", "di", "du", "el", "ibn", "la", "le", "van",
  "von",
]

// Names are written with these, and with a hyphen between two words. Any other mark begins an
// aside.
const name_marks = ".&'’‘`´\"“”„«»"

// `main_words` leaves out the asides, as in "The lodger (Edmund)" or "The lodger, really Edmund",
// which may be the librarian's reminders to herself.
pub type Name {
  pub readonly words: List<Word>,
  pub readonly main_words: List<Word>,
  pub readonly compounds: List<List<Text>> = [],
  lacks_capitals: Bool,
}
  claim every word in @main_words { @words.has(word) }
  claim every compound in @compounds {
    every part in compound {
      any word in @words { word.folded == part }
    }
  }

pub fn Name.new(text: Str) -> Name {
  claim result.words == words_of(text)

  words = words_of(text)
  main_words = outside_asides(words, text)
  var name = Name { words, main_words, lacks_capitals: lack_capitals(main_words) }
  name.compounds = name.find_compounds()
  name
}

pub fn names_from(texts: [Text]) -> List<Name> {
  claim result.size == texts.size and every at, text in texts { result[at] == Name(text) }

  texts.map(text => Name(text))
}

// An aside in brackets ends with them, and any other runs to the end of the name.
fn outside_asides(words: [Word], text: Str) -> List<Word> {
  claim every word in result { words.has(word) }

  var outside = List<Word>(), depth = 0, gap_start = 0
  for word in words {
    for mark in text[gap_start..word.start].chars {
      match mark {
        '(' | '[' | '{' => depth += 1
        ')' | ']' | '}' => depth = max(0, depth - 1)
        else => if word.link == :other and begins_an_aside(mark) { return outside }
      }
    }

    if depth == 0 { outside.push(word) }
    gap_start = word.end
  }

  outside
}

fn begins_an_aside(mark: Char) -> Bool {
  unicode.is_punctuation_or_symbol(mark) and not name_marks.contains("{mark}")
}

// Whether readers who know this name know the other one too.
pub fn Name.tells(self, other: Name) -> Bool {
  claim if result {
    is_written_at(@words, 0, folded(other.words)) or is_written_at(@words, 1, folded(other.words))
  }

  (are_alike(@words, other.words) and are_alike(@main_words, other.main_words))
    or @is_long_for(other)
}

// "Miss Augusta Harrowby" is long for "Miss Augusta" and for "Augusta Harrowby".
fn Name.is_long_for(self, other: Name) -> Bool {
  other.words.size < @words.size
    and (are_alike(@words[..other.words.size], other.words) or are_alike(@words[1..], other.words))
    and titles.has(@words[0].folded)
    and @main_words.size == @words.size
    and @is_proper()
}

pub fn are_alike(words: [Word], others: [Word]) -> Bool {
  claim result == (folded(words) == folded(others))

  words.size == others.size and every at in 0..words.size { words[at].folded == others[at].folded }
}

pub spec fn Name.has_word(self, part: Str) -> Bool {
  any word in @words { word.folded == part }
}

pub spec fn Name.has_phrase(self, phrase: [Text]) -> Bool {
  every part in phrase {
    any word in @words { is_form_of(part, word.folded) }
  }
}

pub spec fn is_form_of(written: Str, part: Str) -> Bool {
  written == part
    or written.bytes == part.bytes + "s".bytes
    or written.bytes == part.bytes + "es".bytes
}

// "The widow Pell" and "Tom the ferryman" are descriptions, and "Maxim de Winter" isn't.
pub fn Name.is_description(self) -> Bool {
  @main_words.any(word => {
    word.folded == "the"
      or (word.is_lower_case
        and word.link != :tie
        and word.folded.size > 1
        and not particles.has(word.folded))
  })
}

// It's one person's own name, and mentions nobody else.
pub fn Name.is_proper(self) -> Bool {
  not @is_description() and not @main_words.any(is_only_in_descriptions)
}

// In "The woman in grey" no word is a name by itself, and in "Dr Ann Lee" two are. "Young" is one
// in "Mr Young", but not in "Young Tom".
pub fn Name.is_given_away_by(self, word: Word) -> Bool {
  if @words.size == 1 { return true }
  if word.folded.size <= 1 { return false }
  if word.is_lower_case and not @may_lack_its_capital(word) {
    return @words.all(other => other.is_lower_case) and not common_parts.has(word.folded)
  }

  not common_parts.has(word.folded) or @words.last() == word or @main_words.last() == word
}

fn Name.may_lack_its_capital(self, word: Word) -> Bool {
  @lacks_capitals and @main_words.has(word) and not particles.has(word.folded)
}

// "Edmund thorne" can't be told from "Old woman", so both are taken for names. A word such as
// "the", or a possessive, shows that the lower case is meant.
fn lack_capitals(words: [Word]) -> Bool {
  words.last() is some(last) and last.is_lower_case and not words.any(is_only_in_descriptions)
}

fn is_only_in_descriptions(word: Word) -> Bool {
  word.folded is "a" | "s" or (small_words.has(word.folded) and not particles.has(word.folded))
}

// Only these are paired, or a passage that's pasted in as a name would hang the page.
pub fn Name.first_dozen(self) -> [Word] { @words[..min(@words.size, 12)] }

// "Mrs Nell Thorne" may be shortened to "Mrs Thorne", and "Thorne, Nell" be written "Nell Thorne".
pub fn Name.may_be_shortened_to(self, first: Word, second: Word) -> Bool {
  (first.start < second.start or (@main_words.has(second) and not @main_words.has(first)))
    and (titles.has(first.folded) or @is_given_away_by(first))
    and @is_given_away_by(second)
}

// Returns the runs of words that are said as one name, such as "O’Hara", "Jin-soo" or "de la Mare".
// A longer run is covered by its overlapping twos and threes.
fn Name.find_compounds(self) -> List<List<Text>> {
  claim every compound in result {
    every part in compound { @has_word(part) }
  }

  var compounds = List<List<Text>>()
  for size in [2, 3] {
    for start in 0..@words.size - size + 1 {
      run = @words[start..start + size]
      if is_said_as_one(run) and run.any(word => @is_given_away_by(word)) {
        compounds.push(folded(run))
      }
    }
  }

  compounds
}

fn is_said_as_one(run: [Word]) -> Bool {
  every at in 1..run.size {
    (run[at].link == :tie and run[at].folded != "s") or particles.has(run[at - 1].folded)
  }
}

// Whether two neighbouring words read as parts of the same name, as in "Mary-Jane" or "Dr. Lee".
pub fn runs_on(word: Word, next: Word) -> Bool {
  match next.link {
    :space | :tie => true
    :full_stop => word.folded.size <= 2 or common_parts.has(word.folded)
    :other => false
  }
}
