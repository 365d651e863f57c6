import ./rules/handout { handout_for }

test "the sample's lodger is found out at the fourth meeting" {
  names = [0, 1, 2, 3].map(meeting => handout_for(sample_guide(), meeting).portraits[1].name?.text)
  expect names == ["The lodger", "The lodger", "The lodger", "Edmund Thorne"]
}

test "a character who's added to the sample isn't taken for one of its own" {
  guide = sample_guide()
  expect guide.notes.all(note => note.person() != guide.newcomer())
}
