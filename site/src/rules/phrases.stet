// Finds runs of folded words in a text, whatever punctuation is between them.
import ./words { Word, folded }

// Says of each word whether it's part of one of the phrases.
pub fn marks_of_phrases(words: [Word], phrases: [List<Text>]) -> List<Bool> {
  claim result.size == words.size
    and every at in 0..words.size { result[at] == is_in_a_phrase(words, at, phrases) }

  var marks = List.filled(words.size, false)
  written = Set.of(folded(words))
  for done, phrase in phrases {
    if not phrase.all(part => written.has(part)) { continue }
    for start in 0..words.size {
      invariant marks.size == words.size and every at in 0..words.size {
        marks[at]
          == (is_in_a_phrase(words, at, phrases[..done]) or is_in_phrase(words, at, phrase, start))
      }

      if begins_with(words[start..], phrase) { marks[start..start + phrase.size].fill(true) }
    }
  }

  marks
}

pub spec fn is_in_a_phrase(words: [Word], at: Int, phrases: [List<Text>]) -> Bool {
  any phrase in phrases { is_in_phrase(words, at, phrase, words.size) }
}

// The word is in a copy of the phrase that starts before `limit`.
pub spec fn is_in_phrase(words: [Word], at: Int, phrase: [Text], limit: Int) -> Bool {
  any start in 0..limit {
    start <= at < start + phrase.size and is_written_at(words, start, phrase)
  }
}

pub spec fn is_written_at(words: [Word], start: Int, phrase: [Text]) -> Bool {
  0 <= start <= words.size - phrase.size
    and every index, part in phrase { words[start + index].folded == part }
}

fn begins_with(words: [Word], phrase: [Text]) -> Bool {
  claim result == is_written_at(words, 0, phrase)

  if words.size < phrase.size { return false }
  for index, part in phrase {
    if words[index].folded != part { return false }
  }

  true
}
