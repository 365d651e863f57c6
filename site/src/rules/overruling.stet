// What the editor lists under a text: its blanks, and what the librarian has allowed in it.
import ./passage { Passage, Piece }
import ./printings { Printings }
import ./veil { Blank, Veil }
import ./words { Word }

// An allowed piece is overridden while it's in a later name that's written out whole.
pub type Standing = blanked | whole_name | allowed | overridden

pub type Printed = on_handout(meeting: Int) | on_slip

// `printed` is the first handout on which the piece stands so, or the slip if there's none.
pub data Spot { piece: Piece, standing: Standing, printed: Printed }

// `veils` has one for each meeting. Where "Will Dorothea" is one blank, a later handout may blank
// only "Will", and she can then allow that without giving Dorothea away. A text that's on a slip
// as well is given the slip's veil too.
pub fn spots_in(
  passage: Passage,
  printings: Printings,
  veils: [Veil],
  slip_veil: Veil? = none,
) -> List<Spot> {
  var first_printed = Map<Blank, Printed>()
  for meeting in printings.first..printings.end {
    blanks = veils[meeting].blanks_in(passage)

    // Readers only learn more, so there are none at the later meetings either.
    if blanks.is_empty() { break }
    for blank in blanks { _ = first_printed.get_or_insert(blank, :on_handout(meeting)) }
  }

  if slip_veil is some(veil) {
    for blank in veil.blanks_in(passage) { _ = first_printed.get_or_insert(blank, :on_slip) }
  }

  var spots = first_printed.map((blank, printed) => Spot {
    piece: blank.piece,
    standing: if blank.is_whole_name { :whole_name } else { :blanked },
    printed,
  })

  for piece in passage.allowed {
    name = spots.first_where(spot => spot.standing == :whole_name and spot.piece.overlaps(piece))
    spots.push(match name {
      some(whole) => Spot { piece, standing: :overridden, printed: whole.printed }
      none => Spot { piece, standing: :allowed, printed: :on_handout(printings.first) }
    })
  }

  spots.sorted_by(spot => spot.piece.start)
}

const words_each_side = 4

// Returns the few words before a piece and after it. `words` are those of the text.
pub fn surroundings(piece: Piece, text: Str, words: [Word]) -> (Text, Text) {
  first = words.partition_point(word => word.start < piece.start) - words_each_side
  end = words.partition_point(word => word.start < piece.end()) + words_each_side
  before = if first > 0 {
    "…{text[words[first].start..piece.start]}"
  } else {
    "{text[..piece.start]}"
  }

  if end >= words.size { return (before, text[piece.end()..]) }
  (before, "{text[piece.end()..words[end - 1].end]}…")
}
