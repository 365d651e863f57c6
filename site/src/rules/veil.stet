// Leaving out later notes isn't enough, since the librarian has read the whole book and may use a
// later name in an early note. A veil blanks such a name, as an old novel would. Swapping it for
// the name that readers do know would tell them that the two are one person.
import ./blanks { blank_out, is_clear, is_covered, spans_of, with_blanks }
import ./cast { names_beyond, names_up_to }
import ./name { Name, runs_on }
import ./note { Note }
import ./phrases { is_in_a_phrase, marks_of_phrases }
import ./words { Word, folded, words_of }

// Text that has been through a veil. Only this file can make one.
pub type Veiled { pub readonly text: Text }

// All of its words are folded.
pub type Veil {
  phrases: List<List<Text>>,  // The later names that have several words, and their compounds.
  parts: Set<Text>,           // The single words that would give one away.
  shared_parts: Set<Text>,    // Such words that are in a known name too.
  everyday_words: List<Text>,
}

// Hides the names that are pinned beyond the bookmark. One of the `everyday_words`, such as "rose",
// is let through where it's written in lower case.
pub fn Veil.new(notes: [Note], bookmark: Int, everyday_words: [Text]) -> Veil {
  from_names(names_up_to(notes, bookmark), names_beyond(notes, bookmark), everyday_words)
}

fn from_names(known_names: [Text], later_names: [Text], everyday_words: [Text]) -> Veil {
  known = known_names.map(text => Name(text))
  later = later_names
    .map(text => Name(text))
    .filter(name => not known.any(other => other.is_same_as(name)))
  wholes = later.map(name => folded(name.words)).filter(phrase => phrase.size > 1)

  // A surname is no secret once a relative has been introduced by it. But "The woman in grey" only
  // makes an everyday word of "grey", and a Mrs Grey is still to come.
  told = known.map(name => told_of(name, wholes))
  told_words = told.flat_map(name => name.words)
  told_parts = Set.of(folded(told_words.filter(word => not word.is_lower_case)))
  told_compounds = Set.of(told.flat_map(name => name.compounds()))
  compounds = later.flat_map(name => name.compounds()).filter(it => not told_compounds.has(it))
  parts = folded(later.flat_map(name => name.telling_words()))
  Veil {
    phrases: wholes + compounds + compounds.flat_map(plurals_of),
    parts: Set.of(parts.filter(part => not told_parts.has(part))),
    shared_parts: Set.of(folded(told_words).filter(part => parts.has(part))),
    everyday_words: folded(
      everyday_words.flat_map(text => words_of(text))
        + told_words.filter(word => word.is_lower_case)
    ),
  }
}

// Returns as much of an early name as readers can be taken to know.
fn told_of(name: Name, later_names: [List<Text>]) -> Name {
  var words = List<Word>()
  for index, is_hidden in marks_of_phrases(name.words, later_names) {
    word = name.words[index]
    if not is_hidden and name.main_words.has(word) { words.push(word) }
  }

  Name { words, main_words: words }
}

fn plurals_of(phrase: List<Text>) -> List<List<Text>> {
  last = phrase.last() else return []
  ["s", "es"].map(ending => phrase[..phrase.size - 1] + ["{last}{ending}"])
}

pub fn Veil.over(self, text: Str) -> Veiled {
  // What prints is the text with a blank in place of each hidden word, and all of the other words.
  claim if @hidden_spans(text) returns spans {
    @is_blanked_by(spans, words_of(text)) and result.text == with_blanks(text, spans).trim()
  }

  Veiled { text: blank_out(text, @hidden_spans(text)).trim() }
}

spec fn Veil.is_blanked_by(self, spans: [(Size, Size)], words: [Word]) -> Bool {
  every at, word in words {
    if @hides(words, at) { is_covered(word, spans) } else { is_clear(word, spans) }
  }
}

// Returns what `over` would blank, as it was written, for the editor to warn of.
pub fn Veil.hidden_in(self, text: Str) -> List<Text> {
  @hidden_spans(text).map(((start, end)) => "{text[start..end]}")
}

// Returns the words of a known name that print although a later name has them too.
pub fn Veil.shared_in(self, name: Str) -> List<Word> {
  words = words_of(name)
  var shared = List<Word>()
  for index, is_hidden in @marks(words) {
    if not is_hidden and @shared_parts.has(words[index].folded) { shared.push(words[index]) }
  }

  shared
}

fn Veil.hidden_spans(self, text: Str) -> List<(Size, Size)> {
  claim @is_blanked_by(result, words_of(text))

  words = words_of(text)
  spans_of(words, @marks(words))
}

pub spec fn Veil.hides(self, words: [Word], at: Int) -> Bool {
  0 <= at < words.size and (is_in_a_phrase(words, at, @phrases) or @hides_alone(words[at]))
}

// Says of each word whether it's hidden.
fn Veil.marks(self, words: [Word]) -> List<Bool> {
  claim result.size == words.size and every at in 0..words.size { result[at] == @hides(words, at) }

  in_phrase = marks_of_phrases(words, @phrases)
  List.filled_by(words.size, at => in_phrase[at] or @hides_alone(words[at]))
}

// The plurals catch a family, as in "the Thornes". A very short name has none, or "Ye" would hide
// "yes".
fn Veil.hides_alone(self, word: Word) -> Bool {
  ["", "s", "es"].any(ending => {
    part = word.folded.strip_suffix(ending) else return false
    if not ending.is_empty() and part.size < 3 { return false }
    if not @parts.has(part) { return false }
    not (word.is_lower_case and (@everyday_words.has(part) or @everyday_words.has(word.folded)))
  })
}
