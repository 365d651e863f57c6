import ./passage { Passage }

// Six chapters, with bookmarks after 2, 4 and 6. The notes are written out of order on purpose.
fn tides() -> Guide {
  var guide = Guide(Cover { title: "Tides" }, 6, 3)
  (lodger, ann) = (100, 101)
  guide.pin(3, :character(lodger, Passage("Edmund Thorne")), "He is the heir.")
  guide.pin(4, :character(ann, Passage("Ann")), "Rows the ferry.")
  guide.pin(1, :character(lodger, Passage("The lodger")), "Pays in advance.")
  guide.pin(2, :character(lodger, Passage("")), "Edmund walks at night.")
  guide.pin(2, :quotation(lodger), "I am nobody.")
  guide.pin(1, :quotation(ann), "Mind the mud, Edmund.")
  guide.pin(3, :question, "Did you guess?")
  guide.pin(2, :question, "Why does Thorne hide?")
  guide.pin(1, :question, "Where are we?")
  guide.pin(1, :question, "  ")
  guide.set_chapter_title(2, Passage("Edmund Walks"))
  guide.describe_meeting(0, none, Passage("Don't mention Ann."))
  guide
}

fn plain(texts: [Veiled]) -> List<Text> { texts.map(veiled => veiled.text) }

test "the lodger stays a lodger until the meeting where he's found out" {
  [before] = handout_for(tides(), 0).portraits else panic("only the lodger is known")
  expect before.name?.text == "The lodger" and before.former_name is none
  expect plain(before.latest) == ["Pays in advance.", "——— walks at night."]

  [heir, ann] = handout_for(tides(), 1).portraits else panic("two people are known")
  expect heir.name?.text == "Edmund Thorne" and heir.former_name?.text == "The lodger"
  expect plain(heir.earlier) == ["Pays in advance.", "Edmund walks at night."]
  expect plain(heir.latest) == ["He is the heir."]
  expect ann.is_newcomer and not heir.is_newcomer
  expect handout_for(tides(), 2).portraits[0].former_name is none
}

test "of two names on one chapter the one added last wins, and an empty one is no name" {
  var guide = tides()
  for name in ["The painter", " Mr Smith ", "\u{a0}"] {
    guide.pin(2, :character(100, Passage(name)))
  }

  guide.pin(1, :character(100, Passage("The stranger")))
  expect handout_for(guide, 0).portraits[0].name?.text == "Mr Smith"
  expect handout_for(guide, 1).portraits[0].former_name?.text == "Mr Smith"
}

test "a speaker goes by the name that's known, or by none" {
  quotations = handout_for(tides(), 0).quotations
  expect quotations.map(it => it.text.text) == ["Mind the mud, ———.", "I am nobody."]
  expect quotations.map(it => it.speaker?.text else "") == ["", "The lodger"]
}

test "a later name is blanked in questions, the chapter's title and the notice" {
  handout = handout_for(tides(), 0)
  expect handout.questions.map(it => it.text.text) == ["Where are we?", "Why does ——— hide?"]
  expect plain([handout.last_title, handout.notice]) == ["——— Walks", "Don't mention ———."]
}

test "a question that's put off comes first, is marked, and has the names that are known by then" {
  var guide = tides()
  guide.ask_at(7, 1)
  expect handout_for(guide, 0).questions.map(it => it.text.text) == ["Where are we?"]
  asked = handout_for(guide, 1).questions
  expect asked.map(it => it.text.text) == ["Why does Thorne hide?", "Did you guess?"]
  expect asked.map(it => (it.chapter, it.is_carried_over)) == [(2, true), (3, false)]
}

test "a gap stays a gap between known pages, and the last meeting stops at the end" {
  var guide = tides()
  guide.add_edition("Hardback", :print)
  for (chapter, page) in [(1, 3), (2, 10), (4, 30), (5, 41), (7, 66)] {
    guide.set_start(0, chapter, page)
  }

  stretches = [0, 1, 2].map(meeting => handout_for(guide, meeting).stretches[0])
  expect stretches.map(it => it.start) == [3, none, 41]
  expect stretches.map(it => it.stop) == [none, 41, 66]
}

// Each note is a number from 0 to 7 for its chapter, one for its kind and one for its person.
test "with the veil too, no handout has a later note, title or name" (
  picks: List<(u8, u8, u8)>,
  bookmark: u8,
) {
  var guide = Guide(Cover {}, 8, 2)
  guide.move_bookmark(0, bookmark % 8)
  last = guide.schedule.bookmark(0)
  names = picks.filter(pick => pick.1 % 3 == 0).map(pick => "Name{pick.0 % 8 + 1}").join(", ")
  guide.describe_meeting(0, none, Passage(names))
  for chapter in 1..=8 {
    guide.set_chapter_title(chapter, Passage("Fact{chapter} {names}"))
  }

  for (place, kind, person) in picks {
    chapter = Int(place % 8) + 1
    guide.pin(
      chapter,
      match kind % 3 {
        0 => :character(person % 3, Passage("Name{chapter}"))
        1 => :quotation(Int(person % 3))
        else => :question
      },
      "Fact{chapter} {names}",
    )
  }

  printed = all_text(handout_for(guide, 0))
  for later in last + 1..=8 {
    expect not printed.contains("Fact{later}") and not printed.contains("Name{later}")
  }

  for (place, _, _) in picks {
    expect printed.contains("Fact{place % 8 + 1}") == (place % 8 < last)
  }
}

fn all_text(handout: Handout) -> Text {
  var parts: List<Veiled?> = [handout.notice, handout.last_title]
  for portrait in handout.portraits {
    parts += [portrait.name, portrait.former_name]
    for text in portrait.earlier + portrait.latest { parts.push(text) }
  }

  for quotation in handout.quotations { parts += [quotation.speaker, quotation.text] }
  for question in handout.questions { parts.push(question.text) }
  parts.filter_map(part => part?.text).join(" ")
}
