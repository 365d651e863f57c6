import test_tabs { open_tab }

import ../helpers { names, next_stops, on_sheet, questions, stops, whole_sheet }
import ../sample { sample_guide }

with test_tabs

test "the first handout says where to stop, and has only the first five chapters' notes" {
  tab = open_tab("/")
  expect on_sheet(tab, ".occasion") == ["Meeting 1 of 5 · Thursday, January 14, 2027"]
  expect on_sheet(tab, ".where-to-stop h3") == ["Read chapters 1 to 5"]
  expect on_sheet(tab, ".instruction")
    == ["Finish “A Light on the Marsh”, and stop where chapter 6 begins."]
  expect on_sheet(tab, ".stretches dt") == ["Hardback", "Paperback", "Large print", "Audiobook"]
  expect stops(tab) == ["page 99", "page 117", "page 176", "3:13:35"]
  expect on_sheet(tab, ".start") == ["from page 3", "from page 1", "from page 7", "from 0:00:42"]
  expect names(tab) == [
    "Nell Garrity",
    "The lodger",
    "Tom Oake",
    "Mrs Garrity",
    "Miss Augusta Harrowby",
    "Mr Crake",
    "The woman in grey",
  ]
  expect on_sheet(tab, "figcaption") == ["Nell Garrity, chapter 1", "The lodger, chapter 2"]
  expect on_sheet(tab, ".questions small") == ["ch. 1", "ch. 3", "ch. 5"]
  expect on_sheet(tab, "footer p")
    == ["Next time: chapters 6 to 10, on Thursday, January 21, 2027."]
}

test "next time has each edition's stop and amount, and no chapter's title" {
  tab = open_tab("/")
  expect on_sheet(tab, ".next-stops dt")
    == ["Hardback", "Paperback", "Large print", "Audiobook"].map(name => "{name}, stop at")
  expect next_stops(tab) == [
    "page 196 (97 pages)",
    "page 234 (117 pages)",
    "page not known ( not known )",
    "6:28:29 (3 h 15 min)",
  ]
  expect not whole_sheet(tab).contains("A Gentleman from Halifax")
  tab.click("Meeting 2")
  expect next_stops(tab)[2] == "page 482 ( not known )"
  tab.click("Meeting 4")
  expect next_stops(tab)[0] == "page 478 (101 pages)"
  tab.click("Meeting 5")
  expect on_sheet(tab, "footer") == ["This is our last meeting on this book."]
}

test "a missing page is a gap, and a name that slipped is a blank" {
  tab = open_tab("/")
  tab.click("Next meeting")
  expect stops(tab) == ["page 196", "page 234", "page not known", "6:28:29"]
  expect questions(tab)[2]
    == "The letter in the piano is unsigned. Why might ——— have hidden it there?"
}

test "the heir is announced once, and the last handout goes to the end of the book" {
  tab = open_tab("/")
  for _ in 0..3 { tab.click("Next meeting") }
  expect on_sheet(tab, ".portrait dt")[1] == "Edmund Thorne until now “The lodger”"
  tab.click("Next meeting")
  expect on_sheet(tab, ".portrait dt")[1] == "Edmund Thorne"
  expect on_sheet(tab, ".instruction") == ["Read on to the end of the book."]
  expect stops(tab) == ["page 478", "page 573", "page 842", "15:55:06"]
  expect tab.is_disabled("Next meeting")
}

test "each sheet has every note that's due, once, and no later note or name" {
  guide = sample_guide()
  tab = open_tab("/")
  for index, (first, last) in [(1, 5), (6, 10), (11, 14), (15, 19), (20, 24)] {
    tab.click("Meeting {index + 1}")
    sheet = whole_sheet(tab)
    unblanked = sheet.replace("———", "Judith Pell")
    for note in guide.notes {
      is_due = note.chapter <= last and (note.chapter >= first or note.kind() == :character)
      expect unblanked.split_text(note.text.text).list().size - 1 == Int(is_due)
      if note.chapter > last and note.given_name() is some(name) { expect not sheet.contains(name) }
    }
  }
}

test "a character's notes are under their own name, with the new ones after the old" {
  tab = open_tab("/")
  tab.click("Meeting 2")
  earlier = "Comes for the winter, and pays in foreign silver."
  expect names(tab)[1] == "The lodger" and on_sheet(tab, ".portrait .earlier")[1] == earlier
  expect on_sheet(tab, ".portrait dd")[1] == "{earlier} He corrects the tide tables from memory."
}

test "an edition or a person with no name is still printed, under a stand-in" {
  tab = open_tab("/")
  tab.click("Editions")
  tab.type("Name of edition 1", "")
  expect on_sheet(tab, ".stretches dt")[0] == "Unnamed edition" and stops(tab)[0] == "page 99"
  expect on_sheet(tab, ".next-stops dt")[0] == "Unnamed edition, stop at"
  tab.click("Slips")
  expect on_sheet(tab, ".edition-name") == ["Unnamed edition"]
  tab.click("Notes")
  tab.click("Add a character note to chapter 2")
  tab.click("Someone new")
  tab.type("What a reader now knows", "Seen at the window.")
  expect tab.is_visible("Handout 1 of 5")
  expect names(tab)[3..5] == ["Mrs Garrity", "Someone not yet named"]
  expect on_sheet(tab, ".portrait dd")[4] == "Seen at the window."
}
