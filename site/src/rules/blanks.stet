// Puts blanks in place of the words that a veil has marked.
import ./name { runs_on }
import ./words { Word, are_in_order }

pub const blank = "———"

// Neighbouring words share one span, so that a blank doesn't show how long the name is.
pub fn spans_of(words: [Word], marks: [Bool]) -> List<(Size, Size)> {
  proved require are_in_order(words) and marks.size == words.size
  claim run_forward(result)
  claim every at, word in words {
    if marks[at] { is_covered(word, result) } else { is_clear(word, result) }
  }

  var spans = List<(Size, Size)>()
  for index, word in words {
    // The claim holds of the words so far, and no span reaches past them.
    invariant every at in 0..index {
      if marks[at] { is_covered(words[at], spans) }
    }

    // The words that aren't marked are left alone.
    invariant every at in 0..index { marks[at] or is_clear(words[at], spans) }
    invariant every span in spans { index > 0 and span.0 < span.1 <= words[index - 1].end }
    invariant if index > 0 and marks[index - 1] {
      spans.size > 0 and spans[spans.size - 1].1 == words[index - 1].end
    }

    if not marks[index] { continue }
    if index > 0 and marks[index - 1] and runs_on(words[index - 1], word) {
      spans[spans.size - 1].1 = word.end
    } else {
      spans.push((word.start, word.end))
    }
  }

  spans
}

// If spans overlapped or ran backward, the text between two of them could hold a hidden word.
pub spec fn run_forward(spans: [(Size, Size)]) -> Bool {
  every index, span in spans { end_of(spans, index) <= span.0 < span.1 }
}

pub spec fn is_covered(word: Word, spans: [(Size, Size)]) -> Bool {
  any span in spans { span.0 <= word.start and word.end <= span.1 }
}

pub spec fn is_clear(word: Word, spans: [(Size, Size)]) -> Bool {
  every span in spans { span.1 <= word.start or word.end <= span.0 }
}

pub fn blank_out(text: Str, spans: [(Size, Size)]) -> Text {
  claim result == with_blanks(text, spans)

  var veiled = "", done = 0
  for count, (start, end) in spans {
    invariant veiled == through_blank(text, spans, count) and done == end_of(spans, count)

    veiled.add("{text[done..start]}{blank}")
    done = end
  }

  veiled.add(text[done..])
  veiled
}

pub spec fn with_blanks(text: [u8], spans: [(Size, Size)]) -> [u8] {
  through_blank(text, spans, spans.size) + piece_of(text, end_of(spans, spans.size), text.size)
}

// The text as it prints, up to the end of this many blanks.
spec fn through_blank(text: [u8], spans: [(Size, Size)], count: Int) -> [u8] {
  if not (0 < count <= spans.size) { return [] }
  through_blank(text, spans, count - 1)
    + piece_of(text, end_of(spans, count - 1), spans[count - 1].0)
    + blank.bytes
}

spec fn end_of(spans: [(Size, Size)], count: Int) -> Int {
  if 0 < count <= spans.size { spans[count - 1].1 } else { 0 }
}

spec fn piece_of(text: [u8], start: Int, end: Int) -> [u8] {
  if 0 <= start <= end <= text.size { text[start..end] } else { [] }
}
