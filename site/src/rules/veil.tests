fn named(chapter: Int, name: Str) -> Note { Note { id: 0, chapter, subject: :character(0, name) } }

fn cast() -> List<Note> {
  [
    named(9, "Edmund Thorne"),
    named(1, "The lodger"),
    named(2, "Miss Augusta Pell"),
    named(5, "The woman in grey"),
    named(7, "Miss Rose Pell"),
    named(8, "Zoë"),
  ]
}

fn at(bookmark: Int, text: Str) -> Text { Veil(cast(), bookmark, []).over(text).text }

test "a name is blanked until the bookmark reaches its chapter" {
  expect at(8, "Is the lodger Edmund Thorne?") == "Is the lodger ———?"
  expect at(9, "Is the lodger Edmund Thorne?") == "Is the lodger Edmund Thorne?"
}

test "part of a name is blanked, however it's written" {
  expect at(4, "Edmund’s coat, Mr THORNE, edmund") == "———’s coat, Mr ———, ———"
  expect at(4, "the Thornes and Zoe") == "the ——— and ———"
  expect at(4, "Ed\u{ad}mund\nThorne") == "———"
}

test "a description is blanked only as a whole" {
  expect at(4, "Who is the Woman in Grey?") == "Who is ———?"
  expect at(4, "In the grey dawn a woman waits.") == "In the grey dawn a woman waits."
}

test "what readers already know is left alone" {
  expect at(4, "Miss Pell and Miss Rose Pell") == "Miss Pell and ———"
  expect at(4, "Edmundsbury hawthorne") == "Edmundsbury hawthorne"
  twice = [named(1, "Ann Lee"), named(6, "Ann Lee"), named(7, "Ann")]
  expect Veil(twice, 1, []).over("Ann Lee").text == "Ann Lee"
}

test "a later name doesn't become known by being part of an early one" {
  veil = Veil([named(1, "The lodger (Edmund Thorne)"), named(9, "Edmund Thorne")], 4, [])
  expect veil.over("The lodger (Edmund Thorne), or Edmund").text == "The lodger (———), or ———"
}

test "a name that was entered in lower case is still a secret" {
  expect Veil([named(9, "edmund thorne")], 4, []).over("Edmund").text == blank
}

test "an everyday word is let through only in lower case" {
  expect at(4, "The tide rose.") == "The tide ———."
  veil = Veil(cast(), 4, ["rose"])
  expect veil.over("Rose rose, as miss rose pell does.").text == "——— rose, as ——— does."
}

expect Veil(cast(), 4, []).hidden_in("Zoë met Edmund  Thorne.") == ["Zoë", "Edmund  Thorne"]

test "no arrangement of words lets a later name through, or loses another word" (
  picks: List<(u8, u8)>,
) {
  vocabulary = ["Edmund", "THORNE", "thorne", "Zoë", "tide", "Pell", "Miss", "the"]
  joins = [" ", "’s ", "-", ", ", "\n", "—", "_", "\u{a0}"]
  text = picks.map(((word, join)) => "{vocabulary[word % 8]}{joins[join % 8]}").join("")
  shown = at(4, text).lower_ascii()
  expect not ["edmund", "thorne", "zo"].any(secret => shown.contains(secret))
  expect shown.split_text("tide").list().size == text.split_text("tide").list().size
}

test "a word in someone's description doesn't make it known as a name" {
  veil = Veil([named(1, "The woman in grey"), named(9, "Judith Grey")], 4, [])
  expect veil.over("The woman in grey is Mrs Grey.").text == "The woman in grey is Mrs ———."
}
