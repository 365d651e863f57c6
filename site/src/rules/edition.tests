expect Medium.print.read_place(" 112 ") == 112
expect Medium.print.read_place("  ") is none
expect Medium.audio.read_place("2:05:09") == 7509
expect Medium.audio.read_place("0:00:00") == 0
expect Medium.audio.write(7509) == "2:05:09"

test "a page has to be a plain number" {
  typed = each("0", "-4", "+4", "12.5", "xii", "1 2", "1:00:00", "99999999999999999999")
  expect Medium.print.read_place(typed) fails NotAPlace { .. }
}

test "a time that could mean two things is refused" {
  typed = each("12:30", "90", "1:60:00", "1:00:60", "1::00", "1:00:00:00", "-1:00:00")
  expect Medium.audio.read_place(typed) fails NotAPlace { .. }
}

test "a place reads back as it's written" (medium: Medium, number: u16) {
  place = Int(number) + 1
  expect medium.read_place(medium.write(place)) == place
}

test "two places that run backward are both out of order, even across a gap" {
  edition = Edition { name: Passage("Hardback"), medium: :print, places: [5, 5, 40, none, 31, 52] }
  expect [1, 2, 3, 4, 5, 6].filter(chapter => edition.is_out_of_order_at(chapter)) == [3, 5]
}

test "the first place to check is a gap or a place out of order, whichever comes first" {
  editions: List<List<Place?>> = [[5, 5, 9, 9], [5, 7, 9, none], [5, 9, 7, none], [none, 9, 7, 8]]
  firsts = editions.map(places => {
    Edition { name: Passage(""), medium: :print, places }.first_place_to_check()
  })

  expect firsts == [none, 4, 2, 1]
}

fn amount(medium: Medium, start: Place?, stop: Place?) -> Text? {
  edition = Edition { name: Passage(""), medium, places: [start, none, stop] }
  edition.amount_of(1, 2).map(known => medium.write_amount(known))
}

test "an amount is the stop minus the start, or a gap" {
  expect [40, 41, 42, 1540].map(stop => amount(:print, 40, stop))
    == ["0 pages", "1 page", "2 pages", "1500 pages"]
  expect amount(:print, 40, 39) is none
  expect amount(:print, none, 40) is none and amount(:print, 40, none) is none
}

test "a listening time is to the nearest minute, with halves going up" {
  expect [29, 30, 2700, 3569, 3570, 11_593].map(stop => amount(:audio, 0, stop))
    == ["0 min", "1 min", "45 min", "59 min", "1 h 0 min", "3 h 13 min"]

  // It's the difference that's rounded, and not the two places.
  expect amount(:audio, 29, 31) == "0 min"
}
