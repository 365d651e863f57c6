// Splits text into words, so that a name can be recognised however it's capitalised or punctuated.
import text_search
import unicode

const ties: List<Text> = [
  "'",
  "’",
  "‘",
  "`",
  "´",
  "\u{2bc}",
  "\u{2bb}",
  "-",
  "\u{2010}",
  "\u{2011}",
]

// What stands between a word and the one before it. A tie is one apostrophe or hyphen.
pub type Link = space | tie | full_stop | other

// `start` and `end` are byte offsets, and `folded` is the word without case or accents.
pub data Word { start: Size, end: Size, folded: Text, is_lower_case: Bool, link: Link }

pub fn words_of(text: Str) -> List<Word> {
  claim are_in_order(result)

  var words = List<Word>(), letters = "", start = 0, offset = 0

  // The added space ends the last word.
  padded = "{text} "
  for character in padded.chars {
    invariant letters.is_empty() or start < offset

    if is_in_a_word(character) {
      if letters.is_empty() { start = offset }
      letters.push_char(character)
    } else if not letters.is_empty() and not is_invisible(character) {
      gap = text[(words.last()?.end else 0)..start]
      words.push(word_from(letters, start, offset, link_across(gap)))
      letters.clear()
    }

    offset += character.utf8_size()
  }

  words
}

pub spec fn are_in_order(words: [Word]) -> Bool {
  every later, word in words {
    word.start < word.end and every earlier in 0..later { words[earlier].end <= word.start }
  }
}

// Unicode counts two of the apostrophes as letters.
fn is_in_a_word(character: Char) -> Bool {
  unicode.is_word_char(character)
    and not is_invisible(character)
    and character is not '\u{2bc}' | '\u{2bb}'
}

fn link_across(gap: Str) -> Link {
  if gap.is_blank() { return :space }
  if ties.has(gap) { return :tie }
  if unicode.trim(gap) == "." { :full_stop } else { :other }
}

// Text that's pasted from an e-book may have a soft hyphen in the middle of a name.
fn is_invisible(character: Char) -> Bool { unicode.is_default_ignorable(character) }

fn word_from(letters: Str, start: Size, end: Size, link: Link) -> Word {
  is_lower_case = is_in_lower_case(letters)
  Word { start, end, folded: text_search.fold(letters), is_lower_case, link }
}

pub fn is_in_lower_case(text: Str) -> Bool { unicode.lower_simple(text) == text }

pub fn folded(words: [Word]) -> List<Text> { words.map(word => word.folded) }

pub fn folded_words_in(texts: [Text]) -> List<Text> {
  folded(texts.flat_map(text => words_of(text)))
}

expect words_of("Zoë’s half-BROTHER, Ed\u{ad}mund").map(word => word.folded)
  == ["zoe", "s", "half", "brother", "edmund"]

expect words_of(" … ").is_empty()
