const will = Piece { start: 0, words: "Will" }

fn allowed() -> Passage { Passage("Will she stay?").allowing(will) }

test "any change to a text takes back what was allowed, even one that's changed back" {
  expect allowed().reworded("Will she stay?").allowed == [will]
  expect allowed().reworded("Will she stay? ").reworded("Will she stay?").allowed.is_empty()
}

expect allowed().taking_back(will) == Passage("Will she stay?")
expect json.encode(Passage("Will she stay?")) == `"Will she stay?"`
expect json.try_decode<Passage>(json.encode(allowed())) == allowed()

test "any text of an older guide is read as it was, with nothing allowed" (text: Text) {
  expect json.try_decode<Passage>(json.encode(text)) == Passage { text, allowed: [] }
}

test "a file that's been changed by hand doesn't allow other words" {
  text = each("Nell will stay", "", "———", "Oh, Will she stay?")
  saved = json.encode(allowed()).replace("Will she stay?", text)
  expect json.try_decode<Passage>(saved) == Passage(text)
}

// The editor would cut a character in two, to show what's around this piece.
expect json.try_decode<Passage>(`{"text":"ë","allowed":[{"start":1,"words":""}]}`) == Passage("ë")
