import unicode

import ./blanks { blank }

fn named(chapter: Int, name: Str) -> Note {
  Note { id: 0, chapter, subject: :character(0, Passage(name)) }
}

fn cast() -> List<Note> {
  [
    named(9, "Edmund Thorne"),
    named(1, "The lodger"),
    named(2, "Miss Augusta Pell"),
    named(5, "The woman in grey"),
    named(7, "Miss Rose Pell"),
    named(8, "Zoë"),
  ]
}

fn at(bookmark: Int, text: Str) -> Text { Veil(cast(), bookmark, []).over(Passage(text)).text }

test "a name is blanked until the bookmark reaches its chapter" {
  expect at(8, "Is the lodger Edmund Thorne?") == "Is the lodger ———?"
  expect at(9, "Is the lodger Edmund Thorne?") == "Is the lodger Edmund Thorne?"
}

test "part of a name is blanked, however it's written" {
  expect at(4, "Edmund’s coat, Mr THORNE, edmund") == "———’s coat, Mr ———, ———"
  expect at(4, "the Thornes and Zoe") == "the ——— and ———"
  expect at(4, "Ed\u{ad}mund\nThorne") == "———"
  expect at(4, "Nell❤\u{fe0f}Edmund") == "Nell❤\u{fe0f}———"
}

test "a description is blanked only as a whole" {
  expect at(4, "Who is the Woman in Grey?") == "Who is ———?"
  expect at(4, "In the grey dawn a woman waits.") == "In the grey dawn a woman waits."
  for later in ["A tall nurse", "Edmund’s man", "Nurse from Hull", "Ann Lee, tall"] {
    expect between("", later, "a tall man from here") == "a tall man from here"
  }
}

test "what readers already know is left alone" {
  expect at(4, "Miss Pell and Miss Rose Pell") == "Miss Pell and ———"
  expect at(4, "Edmundsbury hawthorne") == "Edmundsbury hawthorne"
  twice = [named(1, "Ann Lee"), named(6, "Ann Lee"), named(7, "Ann")]
  expect Veil(twice, 1, []).over(Passage("Ann Lee")).text == "Ann Lee"
}

test "a later name doesn't become known by being part of an early one" {
  veil = Veil([named(1, "The lodger (Edmund Thorne)"), named(9, "Edmund Thorne")], 4, [])
  expect veil.over(Passage("The lodger (Edmund Thorne), or Edmund")).text
    == "The lodger (———), or ———"
}

test "a name that was entered in lower case is still a secret" {
  expect Veil([named(9, "edmund thorne")], 4, []).over(Passage("Edmund")).text == blank
  expect between("", "Edmund thorne", "Mr Thorne") == "Mr ———"
  expect between("", "Rabbi לוי", "לוי") == blank
}

test "an everyday word is let through only in lower case" {
  expect at(4, "The tide rose.") == "The tide ———."
  veil = Veil(cast(), 4, ["rose"])
  expect veil.over(Passage("Rose rose, as miss rose pell does.")).text == "——— rose, as ——— does."
}

expect Veil(cast(), 4, []).hidden_in(Passage("Zoë met Edmund  Thorne."))
  == ["Zoë", "Edmund  Thorne"]

test "no arrangement of words lets a later name through, or loses another word" (
  picks: List<(u8, u8)>,
) {
  vocabulary = ["Edmund", "THORNE", "thorne", "Zoë", "tide", "Pell", "Miss", "the"]
  joins = [" ", "’s ", "-", ", ", "\n", "—", "_", "\u{a0}"]
  text = picks.map(((word, join)) => "{vocabulary[word % 8]}{joins[join % 8]}").join("")
  shown = at(4, text).lower_ascii()
  expect not ["edmund", "thorne", "zo"].any(secret => shown.contains(secret))
  expect shown.split_text("tide").list().size == text.split_text("tide").list().size
}

test "a word in someone's description doesn't make it known as a name" {
  veil = Veil([named(1, "The woman in grey"), named(9, "Judith Grey")], 4, [])
  expect veil.over(Passage("The woman in grey is Mrs Grey.")).text
    == "The woman in grey is Mrs ———."
}

// How a text prints when readers know one name, and another is still to come.
fn between(early: Str, later: Str, text: Str) -> Text {
  Veil([named(1, early), named(9, later)], 4, []).over(Passage(text)).text
}

test "no piece of a name with an apostrophe, a hyphen or a particle is left showing" {
  (later, text, printed) = each(
    ("Scarlett O’Hara", "O'Hara, O\u{2bc}hara and the O’Haras", "———, ——— and the ———"),
    ("Scarlett O\u{2bc}Hara", "Scarlett O'Hara's hat, Miss O’Hara", "———'s hat, Miss ———"),
    ("Scarlett O’Hara", "Scarlett\u{2bc}s at six o’clock", "———\u{2bc}s at six o’clock"),
    ("Kim Jin-soo", "Jin-soo or Jin Soo", "——— or ———"),
    ("Mary-Jane d'Urberville", "Mary\u{2011}Jane and d’Urberville", "——— and ———"),
    ("Maxim de Winter", "Mrs de Winter’s eau de cologne", "Mrs ———’s eau de cologne"),
    ("Walter de la Mare", "Mr de la Mare", "Mr ———"),
    ("Edmund’s nurse", "It’s Edmund’s coat", "It’s ———’s coat"),
  )
  expect between("", later, text) == printed
}

test "a title goes with the whole name, and a surname isn't taken for a title" {
  (later, text, printed) = each(
    ("Dr. J. R. Hartley", "Dr. J. R. Hartley. Hartley saw Dr. Lee.", "———. ——— saw Dr. Lee."),
    ("Edmund Young", "Mr Young", "Mr ———"),
    ("Mrs Little", "Little knows Mrs Lee", "——— knows Mrs Lee"),
    ("Young Tom", "Young people like Tom", "Young people like ———"),
  )
  expect between("", later, text) == printed
}

test "a compound name is known only once readers have met it whole" {
  expect between("Gerald O'Hara", "Scarlett O’Hara", "the O’Haras, O’Hara") == "the O’Haras, O’Hara"
  expect between("Tom Neill", "Mary O’Neill", "Neill and O'Neill") == "Neill and ———"
  expect between("Jane Mary Lee", "Mary-Jane Fox", "Jane or Mary-Jane") == "Jane or ———"
}

test "an aside in an early name doesn't make a later name known" {
  (early, printed) = each(
    ("The lodger (Edmund)", "The lodger (———)"),
    ("The lodger [Mr Thorne]", "The lodger [Mr ———]"),
    ("The lodger (edmund", "The lodger (———"),
    ("(Edmund) the lodger", "(———) the lodger"),
    ("The lodger, really Edmund", "The lodger, really ———"),
    ("The lodger - Edmund", "The lodger - ———"),
    ("The lodger/Thorne", "The lodger/———"),
    ("The lodger → Edmund", "The lodger → ———"),
    ("Lodger- Edmund", "Lodger- ———"),
    ("Lodger <Edmund>", "Lodger <———>"),
    ("Lodger | Edmund", "Lodger | ———"),
    ("1) Lodger (Edmund)", "1) Lodger (———)"),
    ("Edmund (Thorne)", "——— (———)"),
  )
  expect between(early, "Edmund Thorne", early) == printed
  expect between(early, "Edmund Thorne", "Edmund, edmund or Thorne") == "———, ——— or ———"
}

test "every mark begins an aside, apart from the few that names are written with" {
  for code in 0..0x20000 {
    mark = Char.of(code) else continue
    if not unicode.is_punctuation_or_symbol(mark) or unicode.is_word_char(mark) { continue }
    printed = if ".&'’‘`´\"“”„«»)]}".contains("{mark}") { "Edmund" } else { blank }
    for early in ["Lodger{mark} Edmund", "Lodger\u{a0}{mark}Edmund"] {
      expect (early, between(early, "Edmund Thorne", "Edmund")) == (early, printed)
    }
  }
}

test "a name that readers do know isn't blanked because a later one shares it" {
  (early, later) = each(
    ("Nell Garrity", "Nell Thorne"),
    ("Tom the ferryman", "Tom Oake"),
    ("Mrs Pell, the cook", "Judith Pell"),
    ("Eleanor (Nell) Garrity", "Mrs Garrity"),
    ("Pell, Judith", "Pell, Judith"),
    ("Mrs Williams", "William Thorne"),
    ("Miss Augusta Harrowby", "Augusta Harrowby"),
    ("Miss Scarlett O’Hara", "Miss Scarlett"),
  )
  expect between(early, later, early) == early
}

test "someone whom readers have met keeps their name, whatever later name is like it" {
  vocabulary = ["", "Miss", "Mrs", "Frances", "France", "Hughes", "Hugh", "Thorne"]
  early = each("Miss Frances Hughes", "Frances Hughes", "Mrs Hughes")
  for first in vocabulary {
    for second in vocabulary {
      for third in vocabulary {
        later = "{first} {second} {third}"
        expect (later, between(early, later, early)) == (later, early)
      }
    }
  }
}

test "an early name that only mentions a later one doesn't make it known" {
  (early, later, printed) = each(
    ("Mother of Edmund Thorne", "Edmund Thorne", "Mother of ———"),
    ("Mr Thorne’s Nurse", "Mr Thorne", "———’s Nurse"),
    ("Mr Smith AKA Edmund Thorne", "Edmund Thorne", "Mr Smith AKA ———"),
    ("Doctor (Edmund Thorne)", "Edmund Thorne", "Doctor (———)"),
    ("Lodger Edmund Thorne", "Edmund Thorne", "Lodger ———"),
    ("The last of the Thornes", "Edmund Thorne", "The last of the ———"),
  )
  expect between(early, later, early) == printed
}

test "no word is left of any later name that's written out" (name: Text, before: Text) {
  printed = between("", name, "{before} | {name}")
  expect words_of(printed.cut_last('|').1 else printed).is_empty()
}

test "a later name is a secret without its aside too, unless that much is known" {
  expect between("", "The woman in grey (a ghost)", "Who is the woman in grey?") == "Who is ———?"
  expect between("", "Edmund Young, the heir", "Mr Young") == "Mr ———"
  expect between("The lodger", "The lodger (Edmund)", "The lodger is Edmund") == "The lodger is ———"
}

test "a later name is still a secret when it's shortened to words that readers know" {
  notes = [named(1, "Nell Garrity"), named(1, "Edmund Thorne"), named(9, "Mrs Nell Thorne")]
  expect Veil(notes, 4, []).over(Passage("Nell Thorne, or Mrs Thorne? Nell asks Thorne.")).text
    == "———, or ———? Nell asks Thorne."
  expect between("Miss Harrowby", "Sir Edmund Harrowby", "Is he Edmund Harrowby?") == "Is he ———?"
  expect between("Nell Garrity", "Thorne, Nell", "Nell Thorne") == "———"
  expect between("Mrs Ann Pell", "Mrs Judith Pell", "Mrs Pell") == "Mrs Pell"
}

test "a passage that's pasted in as a name doesn't hang the editor" {
  passage = each("the tide rose ", "Edmund Thorne ", "-11-11-11").repeat(1000)
  expect between("", "Judith {passage}", "Is it Judith?") == "Is it ———?"
}
