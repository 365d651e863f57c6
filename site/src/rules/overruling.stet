// What the editor lists under a text: its blanks, and what the librarian has allowed in it.
import ./guide { Guide }
import ./note { Note }
import ./passage { Passage, Piece }
import ./veil { Veil }
import ./words { Word }

// An allowed piece is overridden while it's in a later name that's written out whole.
pub type Standing = blanked | whole_name | allowed | overridden

// `meeting` is the first at which the piece stands so, or none if it does only on a slip.
pub data Spot { piece: Piece, standing: Standing, meeting: Int? }

// The meetings whose handouts print a text, from `first` up to but not including `end`.
pub data Printings { first: Int, end: Int }

pub fn Printings.only(meeting: Int) -> Printings { Printings { first: meeting, end: meeting + 1 } }

pub fn Printings.of_note(guide: Guide, note: Note) -> Printings {
  first = guide.meeting_of(note)
  Printings {
    first,
    end: if note.kind() == :character { guide.meeting_count() } else { first + 1 },
  }
}

pub fn Printings.of_title(guide: Guide, chapter: Int) -> Printings {
  first = guide.schedule.meeting_for(chapter)
  Printings { first, end: first + Int(guide.schedule.bookmark(first) == chapter) }
}

// `veils` has one for each meeting. Where "Will Dorothea" is one blank, a later handout may blank
// only "Will", and she can then allow that without giving Dorothea away. A text that's on a slip
// as well is given the slip's veil too.
pub fn spots_in(
  passage: Passage,
  printings: Printings,
  veils: [Veil],
  slip_veil: Veil? = none,
) -> List<Spot> {
  var printed = List<(Int?, List<(Piece, Bool)>)>()
  for meeting in printings.first..printings.end {
    blanks = veils[meeting].blanks_in(passage)

    // Readers only learn more, so there are none at the later meetings either.
    if blanks.is_empty() { break }
    printed.push((meeting, blanks))
  }

  if slip_veil is some(veil) { printed.push((none, veil.blanks_in(passage))) }
  var spots = List<Spot>(), listed = Set<(Piece, Bool)>()
  for (meeting, blanks) in printed {
    for (piece, is_whole) in blanks {
      if listed.has((piece, is_whole)) { continue }
      listed.add((piece, is_whole))
      spots.push(Spot { piece, standing: if is_whole { :whole_name } else { :blanked }, meeting })
    }
  }

  for piece in passage.allowed {
    name = spots.first_where(spot => spot.standing == :whole_name and spot.piece.overlaps(piece))
    spots.push(match name {
      some(whole) => Spot { piece, standing: :overridden, meeting: whole.meeting }
      none => Spot { piece, standing: :allowed, meeting: printings.first }
    })
  }

  spots.sorted_by(spot => spot.piece.start)
}

const words_each_side = 4

// Returns the few words before a piece and after it. `words` are those of the text.
pub fn surroundings(piece: Piece, text: Str, words: [Word]) -> (Text, Text) {
  first = words.partition_point(word => word.start < piece.start) - words_each_side
  end = words.partition_point(word => word.start < piece.end()) + words_each_side
  before = if first > 0 {
    "…{text[words[first].start..piece.start]}"
  } else {
    "{text[..piece.start]}"
  }

  if end >= words.size { return (before, text[piece.end()..]) }
  (before, "{text[piece.end()..words[end - 1].end]}…")
}
