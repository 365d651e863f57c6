import ../sample { sample_guide }
import ./passage { Passage, Piece }

test "the hardback's slip has a row for each meeting" {
  rows = slip_for(sample_guide(), 0).rows
  expect rows.map(row => (row.number, row.first_chapter, row.last_chapter))
    == [(1, 1, 5), (2, 6, 10), (3, 11, 14), (4, 15, 19), (5, 20, 24)]
  expect rows.map(row => row.start) == [3, 99, 196, 273, 377]
  expect rows.map(row => row.stop) == [99, 196, 273, 377, 478]
  expect rows.map(row => row.amount) == [96, 97, 77, 104, 101]
}

fn printed(name: Passage, everyday_words: List<Text> = []) -> Text {
  var guide = sample_guide()
  guide.everyday_words = copy everyday_words
  guide.rename_edition(1, name)
  slip_for(guide, 1).edition.text
}

test "every name is blanked on a slip, from the first chapter's to the last's" {
  expect printed(Passage("Nell, Tom Oake and the lodger")) == "———, ——— and ———"
  expect printed(Passage("With Mrs Garrity, or Judith")) == "With ———, or ———"
  expect printed(Passage("Film cover")) == "Film cover"
}

test "she can allow a word on a slip, but not a whole name" {
  nell = Piece { start: 0, words: "Nell" }
  expect printed(Passage("Nell, or Nell").allowing(nell)) == "Nell, or ———"
  expect printed(Passage("Nell Garrity cover").allowing(nell)) == "——— cover"
}

test "an everyday word prints on a slip only in lower case" {
  expect printed(Passage("A crake, or Crake"), everyday_words: ["crake"]) == "A crake, or ———"
}
