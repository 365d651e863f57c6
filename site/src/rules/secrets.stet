// Which pieces of the later names are secrets, given the names that readers know.
import ./name { Name, are_alike, is_form_of }
import ./phrases { marks_of_phrases }
import ./words { Word, folded }

pub spec fn is_new(name: Name, known: [Name]) -> Bool {
  every other in known { not other.tells(name) }
}

// A known name has this word, outside any aside.
pub spec fn is_told(part: Str, known: [Name]) -> Bool {
  any name in known {
    any word in name.main_words { word.folded == part }
  }
}

pub spec fn is_told_as_a_name(part: Str, known: [Name]) -> Bool {
  any name in known {
    any word in name.main_words { word.folded == part and not word.is_lower_case }
  }
}

pub spec fn is_in_a_proper_name(part: Str, known: [Name]) -> Bool {
  any name in known {
    name.is_proper() and any word in name.main_words { word.folded == part }
  }
}

pub spec fn are_told_together(first: Str, second: Str, known: [Name]) -> Bool {
  any name in known {
    (any word in name.main_words { word.folded == first })
      and any word in name.main_words { word.folded == second }
  }
}

pub fn new_names(names: [Name], known: [Name]) -> List<Name> {
  claim every name in names {
    if is_new(name, known) { result.has(name) }
  }

  claim every name in result { names.has(name) }

  names.filter(name => not known.any(other => other.tells(name)))
}

// It's one of these names, with or without its asides, and has at least two words.
pub spec fn is_a_whole_name(phrase: [Text], names: [Name]) -> Bool {
  phrase.size > 1 and any name in names {
    phrase == folded(name.words) or phrase == folded(name.main_words)
  }
}

pub fn whole_phrases(later: [Name]) -> List<List<Text>> {
  claim every name in later { name.words.size <= 1 or result.has(folded(name.words)) }
  claim every phrase in result {
    any name in later { name.has_phrase(phrase) }
  }

  claim every phrase in result { is_a_whole_name(phrase, later) }

  later.filter(name => name.words.size > 1).map(name => folded(name.words))
}

// "The woman in grey (a ghost)" makes a secret of "the woman in grey" too.
pub fn main_phrases(later: [Name], known: [Name]) -> List<List<Text>> {
  claim every name in later {
    if is_new_without_asides(name, known) { result.has(folded(name.main_words)) }
  }

  claim every phrase in result {
    any name in later { name.has_phrase(phrase) }
  }

  claim every phrase in result { is_a_whole_name(phrase, later) }

  later.filter(name => is_new_without_asides(name, known)).map(name => folded(name.main_words))
}

pub fn is_new_without_asides(name: Name, known: [Name]) -> Bool {
  1 < name.main_words.size < name.words.size
    and not known.any(other => are_alike(other.main_words, name.main_words))
}

pub fn telling_parts(later: [Name]) -> List<Text> {
  claim every name in later {
    every word in name.words {
      if name.is_given_away_by(word) { result.has(word.folded) }
    }
  }

  claim every part in result {
    any name in later { name.has_word(part) }
  }

  var parts = List<Text>()
  for name in later {
    for word in name.words {
      if name.is_given_away_by(word) { parts.push(word.folded) }
    }
  }

  parts
}

// Each word of a name's `first_dozen` can be paired with each of those, and no other word with any.
const most_pairs = 12 * 12

// Adds the two-word forms of the later names, unless one known name has both words.
pub fn with_pairs(phrases: [List<Text>], later: [Name], known: [Name]) -> List<List<Text>> {
  claim every phrase in phrases { result.has(phrase) }
  claim every name in later { has_pairs_of(result, name, known) }
  claim every phrase in result {
    phrases.has(phrase) or any name in later { name.has_phrase(phrase) }
  }

  // However long a name is, it adds only so much to the work of blanking a text.
  claim result.size <= phrases.size + most_pairs * later.size

  var secrets: List<List<Text>> = copy phrases
  for done, name in later {
    invariant secrets.size <= phrases.size + most_pairs * done
    invariant every at in 0..done { has_pairs_of(secrets, later[at], known) }

    secrets += pairs_of(name, known)

    // This step keeps the proof quick.
    prove has_pairs_of(secrets, name, known)
  }

  secrets
}

fn pairs_of(name: Name, known: [Name]) -> List<List<Text>> {
  claim has_pairs_of(result, name, known) and result.size <= most_pairs
  claim every phrase in result { name.has_phrase(phrase) }

  var pairs = List<List<Text>>()
  words = name.first_dozen()
  for row, first in words {
    invariant every done in 0..row {
      every second in words { has_pair(pairs, words[done], second, name, known) }
    }

    for column, second in words {
      invariant pairs.size <= 12 * row + column
      invariant every done in 0..row {
        every other in words { has_pair(pairs, words[done], other, name, known) }
      }

      if name.may_be_shortened_to(first, second) and not is_known_pair(first, second, known) {
        pairs.push([first.folded, second.folded])
      }
    }
  }

  pairs
}

pub spec fn has_pairs_of(phrases: [List<Text>], name: Name, known: [Name]) -> Bool {
  opaque

  every first in name.first_dozen() {
    every second in name.first_dozen() { has_pair(phrases, first, second, name, known) }
  }
}

// The two words are among the phrases, if they need to be.
spec fn has_pair(
  phrases: [List<Text>],
  first: Word,
  second: Word,
  name: Name,
  known: [Name],
) -> Bool {
  not name.may_be_shortened_to(first, second)
    or are_told_together(first.folded, second.folded, known)
    or phrases.has([first.folded, second.folded])
}

fn is_known_pair(first: Word, second: Word, known: [Name]) -> Bool {
  claim result == are_told_together(first.folded, second.folded, known)

  known.any(name => {
    name.main_words.any(word => word.folded == second.folded)
      and name.main_words.any(word => word.folded == first.folded)
  })
}

// Returns the compounds that no known name has, with their plurals.
pub fn secret_compounds(later: [Name], known: [Name], wholes: [List<Text>]) -> List<List<Text>> {
  claim every name in later {
    every compound in name.compounds {
      result.has(compound) or every part in compound { is_told(part, known) }
    }
  }

  claim every phrase in result {
    any name in later { name.has_phrase(phrase) }
  }

  told = told_compounds(known, wholes)
  var secrets = List<List<Text>>()
  for name in later {
    for compound in name.compounds {
      if not told.has(compound) { secrets += forms_of(compound) }
    }
  }

  secrets
}

fn told_compounds(known: [Name], wholes: [List<Text>]) -> List<List<Text>> {
  claim every compound in result {
    every part in compound { is_told(part, known) }
  }

  var compounds = List<List<Text>>()
  for name in known {
    if name.compounds.is_empty() { continue }
    told = told_of(name, wholes)
    compounds += name.compounds.filter(
      compound => compound.all(part => told.any(word => word.folded == part))
    )
  }

  compounds
}

pub fn told_words(known: [Name], wholes: [List<Text>]) -> List<Word> {
  claim every word in result {
    any name in known { name.main_words.has(word) }
  }

  known.flat_map(name => told_of(name, wholes))
}

// Returns the known names' words that might be mistaken for plurals.
pub fn told_plurals(known: [Name]) -> Set<Text> {
  claim every part in result { is_in_a_proper_name(part, known) }

  var plurals = Set<Text>()
  for name in known {
    for word in name.main_words {
      if word.folded.ends_with("s") and not word.is_lower_case and name.is_proper() {
        plurals.add(word.folded)
      }
    }
  }

  plurals
}

// Returns as much of a known name as readers can be taken to know.
fn told_of(name: Name, later_names: [List<Text>]) -> List<Word> {
  claim every word in result { name.main_words.has(word) }

  var words = List<Word>()
  for index, is_hidden in marks_of_phrases(name.words, later_names) {
    word = name.words[index]
    if not is_hidden and name.main_words.has(word) { words.push(word) }
  }

  words
}

fn forms_of(phrase: List<Text>) -> List<List<Text>> {
  claim result.has(phrase)
  claim every form in result {
    every written in form {
      any part in phrase { is_form_of(written, part) }
    }
  }

  last = phrase.last() else return [phrase]
  before = phrase[..phrase.size - 1]
  [phrase, before + ["{last}s"], before + ["{last}es"]]
}
