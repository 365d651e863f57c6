// A text that's bound for a handout, with the words in it that the librarian has allowed to print.
// The two are one value, so what she allowed goes wherever the text does, and to no other text.
import format { Coded }
import json { Json }

import ./words { Word }

// Some words as they're written, and the byte offset at which they start in their text.
pub data Piece { start: Size, words: Text }

pub fn Piece.end(self) -> Int { Int(@start) + @words.size }

pub fn Piece.is_in(self, text: Str) -> Bool {
  @start < @end() <= text.size and text.bytes[@start..@end()] == @words.bytes
}

pub fn Piece.overlaps(self, other: Piece) -> Bool { @start < other.end() and other.start < @end() }

pub type Passage { pub readonly text: Text, pub readonly allowed: List<Piece> = [] }
  // The words that she allowed are still the words at that place.
  claim every piece in @allowed { piece.is_in(@text) }

pub fn Passage.new(text: Str) -> Passage {
  claim result.text == text and result.allowed.is_empty()

  Passage { text }
}

pub fn Passage.allows(self, word: Word) -> Bool {
  claim result == any piece in @allowed {
    piece.start <= word.start and word.end <= piece.start + piece.words.size
  }

  @allowed.any(piece => piece.start <= word.start and word.end <= piece.end())
}

pub fn Passage.reworded(self, text: Str) -> Passage {
  claim result.text == text
  claim if text == @text { result == self } else { result.allowed.is_empty() }

  if text == @text { self } else { Passage(text) }
}

pub fn Passage.allowing(self, piece: Piece) -> Passage {
  require piece.is_in(@text)
  claim result.text == @text and every other: Piece {
    result.allowed.has(other) == (other == piece or @allowed.has(other))
  }

  Passage { ..self, allowed: @allowed + [piece] }
}

pub fn Passage.taking_back(self, piece: Piece) -> Passage {
  claim result.text == @text and every other: Piece {
    result.allowed.has(other) == (other != piece and @allowed.has(other))
  }

  Passage { ..self, allowed: @allowed.filter(other => other != piece) }
}

// With nothing allowed, a passage is saved as a bare text, which is all that older guides have.
pub type SavedPassage = bare(Text) | marked(MarkedText)
pub SavedPassage is Json { tag = :untagged }
pub data MarkedText { text: Text, allowed: List<Piece> }

pub Passage is Json {
  fn put_to(self, edit out: json.Out, levels: format.Levels) {
    if @allowed.is_empty() { return out.put_text(@text) }
    SavedPassage.marked(MarkedText { text: @text, allowed: @allowed }).put_to(edit out, levels)
  }

  // The text may have been changed by hand, in a downloaded file.
  fn get_from<I: format.Reader of json.In>(edit input: I, levels: format.Levels) -> Passage? {
    match try SavedPassage.get_from(edit input, levels) {
      :bare(text) => Passage(text)
      :marked(MarkedText { text, allowed }) => {
        Passage { text, allowed: allowed.filter(piece => piece.is_in(text)) }
      }
    }
  }
}
