expect Medium.print.read_place(" 112 ") == 112
expect Medium.print.read_place("  ") is none
expect Medium.audio.read_place("2:05:09") == 7509
expect Medium.audio.read_place("0:00:00") == 0
expect Medium.audio.write(7509) == "2:05:09"

test "a page has to be a plain number" {
  typed = each("0", "-4", "+4", "12.5", "xii", "1 2", "1:00:00", "99999999999999999999")
  expect Medium.print.read_place(typed) fails NotAPlace { .. }
}

test "a time that could mean two things is refused" {
  typed = each("12:30", "90", "1:60:00", "1:00:60", "1::00", "1:00:00:00", "-1:00:00")
  expect Medium.audio.read_place(typed) fails NotAPlace { .. }
}

test "a place reads back as it's written" (medium: Medium, number: u16) {
  place = Int(number) + 1
  expect medium.read_place(medium.write(place)) == place
}

test "two places that run backward are both out of order, even across a gap" {
  edition = Edition { name: Passage("Hardback"), medium: :print, places: [5, 5, 40, none, 31, 52] }
  expect [1, 2, 3, 4, 5, 6].filter(chapter => edition.is_out_of_order_at(chapter)) == [3, 5]
}
