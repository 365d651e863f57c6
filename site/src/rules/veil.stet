// Leaving out later notes isn't enough, since the librarian has read the whole book and may use a
// later name in an early note. A veil blanks such a name, as an old novel would. Swapping it for
// the name that readers do know would tell them that the two are one person.
import ./cast { names_beyond, names_up_to }
import ./note { Note }
import ./words { Word, words_of }

pub const blank = "———"

// These are parts of names that identify nobody.
const common_parts: List<Text> = [
  "an", "and", "at", "aunt", "captain", "colonel", "de", "doctor", "dr", "father", "her", "his",
  "in", "lady", "little", "lord", "madame", "miss", "mother", "mr", "mrs", "ms", "my", "of", "old",
  "on", "reverend", "sir", "the", "uncle", "van", "von", "who", "with", "young",
]

// Text that has been through a veil. Only this file can make one.
pub type Veiled { pub readonly text: Text }

// `phrases` are the later names that have several words, and `parts` are the single words that
// would give one away. All are folded.
pub type Veil { phrases: List<List<Text>>, parts: Set<Text>, everyday_words: List<Text> }

// Hides the names that are pinned beyond the bookmark. One of the `everyday_words`, such as "rose",
// is let through where it's written in lower case.
pub fn Veil.new(notes: [Note], bookmark: Int, everyday_words: [Text]) -> Veil {
  from_names(names_up_to(notes, bookmark), names_beyond(notes, bookmark), everyday_words)
}

fn from_names(known_names: [Text], later_names: [Text], everyday_words: [Text]) -> Veil {
  known = known_names.map(name => words_of(name))
  later = later_names.map(name => words_of(name))
  known_phrases = Set.of(known.map(folded))
  phrases = later.map(folded).filter(phrase => phrase.size > 1 and not known_phrases.has(phrase))
  everyday = everyday_words.flat_map(text => folded(words_of(text)))
  var veil = Veil { phrases, parts: Set(), everyday_words: everyday }

  // A surname is no secret once a relative has been introduced by it. But "The woman in grey" only
  // makes an everyday word of "grey", and a Mrs Grey is still to come.
  known_words = known.flat_map(name => veil.shown_among(name))
  known_parts = Set.of(folded(known_words.filter(word => not word.is_lower_case)))
  veil.everyday_words += folded(known_words.filter(word => word.is_lower_case))
  veil.parts = Set.of(later.flat_map(telling_parts).filter(part => not known_parts.has(part)))
  veil
}

fn folded(words: [Word]) -> List<Text> { words.map(word => word.folded) }

// In "The woman in grey" no word is a name by itself, and in "Dr Ann Lee" two are.
fn telling_parts(name: [Word]) -> List<Text> {
  if name.size == 1 { return folded(name) }
  has_capitals = name.any(word => not word.is_lower_case)
  proper = folded(name.filter(word => not (has_capitals and word.is_lower_case)))
  proper.filter(part => part.size > 1 and not common_parts.has(part))
}

pub fn Veil.over(self, text: Str) -> Veiled {
  var veiled = "", done = 0
  for (start, end) in @hidden_spans(text) {
    veiled.add("{text[done..start]}{blank}")
    done = end
  }

  veiled.add(text[done..])
  Veiled { text: veiled.trim() }
}

// Returns what `over` would blank, as it was written, for the editor to warn of.
pub fn Veil.hidden_in(self, text: Str) -> List<Text> {
  @hidden_spans(text).map(((start, end)) => "{text[start..end]}")
}

// Neighbouring words share one span, so that a blank doesn't show how long the name is.
fn Veil.hidden_spans(self, text: Str) -> List<(Size, Size)> {
  words = words_of(text)
  var spans = List<(Size, Size)>()
  for index, is_hidden in @marks(words) {
    if not is_hidden { continue }
    word = words[index]
    if spans.size > 0 and text[spans[spans.size - 1].1..word.start].is_blank() {
      spans[spans.size - 1].1 = word.end
    } else {
      spans.push((word.start, word.end))
    }
  }

  spans
}

fn Veil.shown_among(self, words: [Word]) -> List<Word> {
  var shown = List<Word>()
  for index, is_hidden in @marks(words) {
    if not is_hidden { shown.push(words[index]) }
  }

  shown
}

// Says of each word whether it's hidden.
fn Veil.marks(self, words: [Word]) -> List<Bool> {
  var marks = words.map(word => @hides_alone(word))
  for phrase in @phrases {
    for start in 0..words.size {
      if begins_with(words[start..], phrase) { marks[start..start + phrase.size].fill(true) }
    }
  }

  marks
}

fn begins_with(words: [Word], phrase: [Text]) -> Bool {
  if words.size < phrase.size { return false }
  for index, part in phrase {
    if words[index].folded != part { return false }
  }

  true
}

// The plurals catch a family, as in "the Thornes". A very short name has none, or "Ye" would hide
// "yes".
fn Veil.hides_alone(self, word: Word) -> Bool {
  ["", "s", "es"].any(ending => {
    part = word.folded.strip_suffix(ending) else return false
    if not ending.is_empty() and part.size < 3 { return false }
    if not @parts.has(part) { return false }
    not (word.is_lower_case and (@everyday_words.has(part) or @everyday_words.has(word.folded)))
  })
}
