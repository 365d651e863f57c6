import ./guide { Cover, Guide }
import ./handout { handout_for, veil_for }
import ./note { Note }
import ./words { words_of }

// Each chapter has a meeting and one of the names. The text is in the first of those notes.
fn guide_with(text: Str, names: [Str]) -> Guide {
  var guide = Guide(Cover {}, names.size, names.size)
  for index, name in names {
    guide.pin(index + 1, :character(index, Passage(name)), if index == 0 { text } else { "" })
  }

  guide
}

fn spots(guide: Guide, passage: Passage) -> List<Spot> {
  veils = List.filled_by(guide.meeting_count(), meeting => veil_for(guide, meeting))
  spots_in(passage, Printings.of_note(guide, guide.notes[0]), veils)
}

fn listed(guide: Guide) -> List<Text> {
  spots(guide, guide.notes[0].text).map(spot => "{spot.standing.name} {spot.piece.words}")
}

fn allow(edit guide: Guide, index: Int) {
  note = copy guide.notes[0]
  guide.revise(Note { ..note, text: note.text.allowing(spots(guide, note.text)[index].piece) })
}

fn printed(guide: Guide, meeting: Int = 0) -> Text {
  portrait = handout_for(guide, meeting).portraits[0]
  (portrait.earlier + portrait.latest)[0].text
}

test "allowing a blank prints just those words, on every handout that has them" {
  var guide = guide_with("Will Dorothea marry Will?", ["Dorothea Brooke", "", "Will Ladislaw"])
  allow(edit guide, 0)
  expect printed(guide, meeting: each(0, 1)) == "Will Dorothea marry ———?"
  expect listed(guide) == ["allowed Will", "blanked Will"]
}

test "a whole name stays blanked, even if a saved guide says that it's allowed" {
  (name, text) = each(
    ("May Welland", "MAY  welland"),
    ("May Welland (the bride)", "May Welland"),
    ("The woman in grey", "the woman in grey"),
    ("Jin-soo", "Jin-soo"),
  )
  var guide = guide_with(text, ["Mr Welland", name])
  allow(edit guide, 0)
  expect printed(guide) == "———" and listed(guide) == ["whole_name {text}", "overridden {text}"]
}

test "a name of one word, or a shortened one, can be allowed" {
  (name, text) = each(("May", "May"), ("Miss Mary Bennet", "Miss Bennet"), ("Ann O’Day", "o’day"))
  var guide = guide_with(text, ["Jane Bennet", name])
  expect listed(guide) == ["blanked {text}"]
  allow(edit guide, 0)
  expect printed(guide) == text
}

test "a word that shares its blank with a whole name can be allowed by itself" {
  var guide = guide_with("Will May Archer stay?", ["Nell", "May Archer", "Will Ladislaw"])
  expect printed(guide) == "——— stay?"
  expect listed(guide) == ["blanked Will", "whole_name May Archer"]
  allow(edit guide, 0)
  expect printed(guide) == "Will ——— stay?"
}

test "a later handout's shorter blank is offered too, and gives nothing else away" {
  var guide = guide_with("Will Dorothea stay?", ["Nell", "Dorothea Brooke", "Will Ladislaw"])
  expect listed(guide) == ["blanked Will Dorothea", "blanked Will"]
  expect spots(guide, guide.notes[0].text).map(spot => spot.printed)
    == [:on_handout(0), :on_handout(1)]
  allow(edit guide, 1)
  expect printed(guide) == "Will ——— stay?" and printed(guide, meeting: 1) == "Will Dorothea stay?"
}

test "what's allowed in a name prints as a former name too, and is no change of name" {
  var guide = guide_with("Lizzy", ["\u{a0} The girl (Lizzy) ", "", "", "Lizzy Darcy"])
  name = guide.notes[0].typed_name()
  allowed = name.allowing(spots(guide, name)[0].piece)
  guide.revise(Note { ..guide.notes[0], subject: :character(0, allowed) })
  expect handout_for(guide, 0).portraits[0].name?.text == "The girl (Lizzy)"
  expect printed(guide) == "———"

  (next, former) = each(("Miss Bennet", "The girl (Lizzy)"), ("The girl (Lizzy)", ""))
  guide.pin(2, :character(0, Passage(next)))
  expect (handout_for(guide, 1).portraits[0].former_name?.text else "") == former
}

test "a piece is shown with up to four words on each side" {
  (text, start, shown) = each(
    ("Will", 0, ("", "")),
    ("(a b c d Will e f g h)", 9, ("(a b c d ", " e f g h)")),
    ("a b c d e, Will’s f g h i", 11, ("…b c d e, ", "’s f g h…")),
  )
  (before, after) = surroundings(Piece { start, words: "Will" }, text, words_of(text))
  expect before == shown.0 and after == shown.1
}

const vocabulary = ["Will", "May", "Miss", "Archer", "Archers", "the", "may", "(May)"]

fn phrase(picks: [u8]) -> Text { picks.map(pick => "{vocabulary[pick % 8]}").join(" ") }

test "once she has allowed all that's offered, every handout blanks whole names and nothing else" (
  names: [(u8, u8, u8, u8); 4],
  picks: [u8; 8],
) {
  cast = names.map(((size, a, b, c)) => phrase([a, b, c][..size % 3 + 1]))
  var guide = guide_with(phrase(picks), cast.map(name => name[..]))
  for _ in picks {
    offer = spots(guide, guide.notes[0].text).find_where(spot => spot.standing == :blanked)
    allow(edit guide, offer else break)
  }

  for meeting in 0..4 {
    (veil, text) = (veil_for(guide, meeting), guide.notes[0].text)
    whole_names = veil.blanks_in(Passage(text.text)).filter(blank => blank.is_whole_name)
    expect veil.blanks_in(text) == whole_names
    expect veil.hidden_in(text) == whole_names.map(blank => blank.piece.words)
    expect (printed(guide, meeting: meeting) == text.text) == whole_names.is_empty()
  }
}

test "a question's blanks are those of the handout that it's put off to, and what's allowed stays" {
  var guide = Guide(Cover {}, 3, 3)
  guide.pin(1, :question, "Will Ann marry, or will Silas?")
  for (chapter, name) in [(2, "Ann"), (3, "Silas"), (3, "Will Ladislaw")] {
    guide.pin(chapter, :character(guide.newcomer(), Passage(name)))
  }

  guide.everyday_words = ["will"]
  expect listed(guide) == ["blanked Will Ann", "blanked Silas"]
  allow(edit guide, 1)
  guide.ask_at(0, 1)
  expect listed(guide) == ["blanked Will", "allowed Silas"]
  expect handout_for(guide, 1).questions[0].text.text == "——— Ann marry, or will Silas?"
}
