// Splits text into words, so that a name can be recognised however it's capitalised or punctuated.
import text_search
import unicode

// `start` and `end` are byte offsets, and `folded` is the word without case or accents.
pub data Word { start: Size, end: Size, folded: Text, is_lower_case: Bool }

pub fn words_of(text: Str) -> List<Word> {
  var words = List<Word>(), letters = "", start = 0

  // The added space ends the last word.
  padded = "{text} "
  for (offset, character) in unicode.char_indices(padded) {
    if unicode.is_word_char(character) {
      if letters.is_empty() { start = offset }
      letters.push_char(character)
    } else if not letters.is_empty() and not is_invisible(character) {
      words.push(word_from(letters, start, offset))
      letters.clear()
    }
  }

  words
}

// Text that's pasted from an e-book may have a soft hyphen in the middle of a name.
fn is_invisible(character: Char) -> Bool { unicode.is_default_ignorable(character) }

fn word_from(letters: Str, start: Size, end: Size) -> Word {
  is_lower_case = unicode.lower_simple(letters) == letters
  Word { start, end, folded: text_search.fold(letters), is_lower_case }
}

expect words_of("Zoë’s half-BROTHER, Ed\u{ad}mund").map(word => word.folded)
  == ["zoe", "s", "half", "brother", "edmund"]

expect words_of(" … ").is_empty()
