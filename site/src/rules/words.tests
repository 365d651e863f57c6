table Spelling | text: Str      | folded: Str | is_lower_case: Bool {
  lower        | "tide"         | "tide"      | true
  initial      | "O"            | "o"         | false
  accented     | "ZOË"          | "zoe"       | false
  combining    | "Zoe\u{308}"   | "zoe"       | false
  soft_hyphen  | "Ed\u{ad}mund" | "edmund"    | false
  ligature     | "gri\u{fb03}n" | "griffin"   | true
  cyrillic     | "Анна"         | "анна"      | false
}

table Gap           | text: Str  | link: Link {
  space             | " "        | :space
  unbreakable       | "\u{a0}\n" | :space
  apostrophe        | "’"        | :tie
  letter_apostrophe | "\u{2bc}"  | :tie
  hyphen            | "-"        | :tie
  full_stop         | ". "       | :full_stop
  dash              | " - "      | :other
  underscore        | "_"        | :other
  emoji             | "🕯"        | :other
}

test "a text is split into just the words that it was made of" (pieces: List<(Gap, Spelling)>) {
  var text = "", expected = List<Word>()
  for (gap, spelling) in pieces {
    text.add(gap.text)
    start = text.size
    text.add(spelling.text)
    expected.push(Word {
      start,
      end: text.size,
      folded: spelling.folded,
      is_lower_case: spelling.is_lower_case,
      link: gap.link,
    })
  }

  expect words_of(text) == expected
}

test "no invisible character changes a word, wherever it's put" {
  for code in 0..0x110000 {
    unseen = Char.of(code) else continue
    if not unicode.is_default_ignorable(unseen) { continue }
    found = folded(words_of("{unseen}Ed{unseen}mund{unseen} {unseen}"))
    expect (code, found) == (code, ["edmund"])
  }
}
