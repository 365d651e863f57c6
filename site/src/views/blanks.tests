import test_tabs { BrowserTab, css, open_tab }

import ../helpers { names, on_sheet, open_elsewhere, open_with, questions }
import ../rules/guide { Cover, Guide }

with test_tabs

// Four chapters, with bookmarks after 2 and 4, and one edition that has all of its pages.
fn guide_with(known: Str, to_come: Str, asked: [Str]) -> Guide {
  var guide = Guide(Cover {}, 4, 2)
  guide.add_edition("Hardback", :print)
  for chapter in 1..=5 { guide.set_start(0, chapter, chapter * 10) }
  guide.pin(1, :character(0, Passage(known)))
  guide.pin(3, :character(1, Passage(to_come)))
  for question in asked { guide.pin(1, :question, question) }
  guide
}

fn button_by(words: Str) -> Text { css(".name-warning button[aria-description*='{words}']") }

fn allow_the_first_will() -> BrowserTab {
  asked = ["Will Dorothea marry Will?", "Will she stay?"]
  tab = open_with(guide_with("Dorothea Brooke", "Will Ladislaw", asked))
  expect questions(tab) == ["——— Dorothea marry ———?", "——— she stay?"]
  tab.click(button_by("1 of 2"))
  tab
}

test "she can tell two blanks apart, and allow just one" {
  tab = allow_the_first_will()
  expect questions(tab) == ["Will Dorothea marry ———?", "——— she stay?"]
  expect tab.texts(css(".name-warning small"))
    == ["1 of 2: Will Dorothea marry Will?", "2 of 2: Will Dorothea marry Will?", "Will she stay?"]
  expect tab.texts(css(".name-warning span"))[0] == "“Will” prints here, since you allowed it."
  expect tab.is_focused("Take it back") and tab.is_visible("2 things to check")
}

test "changing a text takes back what was allowed, and Undo restores it" {
  tab = allow_the_first_will()
  tab.click(css(".summary", showing: "marry"))
  tab.type("What to ask", "Will and Dorothea: why?")
  expect questions(tab)[0] == "——— and Dorothea: why?"
  tab.click("Undo")
  expect questions(tab)[0] == "Will Dorothea marry ———?"
  tab.click("Take it back")
  expect questions(tab)[0] == "——— Dorothea marry ———?"
}

test "allowing and taking back are each one step to undo, even in the middle of typing" {
  tab = open_with(guide_with("Dorothea Brooke", "Will Ladislaw", []))
  tab.click("Add a question to chapter 1")
  tab.type("What to ask", "Will it?")
  tab.click("Print it here")
  tab.click("Take it back")
  tab.type("What to ask", "Why?")
  for expected in ["——— it?", "Will it?", "——— it?"] {
    tab.click("Undo")
    expect questions(tab) == [expected]
  }
}

test "what's allowed outlasts ribbons, chapters, a reload, and Download and Open" {
  asked = "Is Miss Bennet too trusting?"
  tab = open_with(guide_with("Jane Bennet", "Miss Mary Bennet", [asked]))
  expect questions(tab) == ["Is ——— too trusting?"]
  tab.click("Print it here")
  expect questions(tab) == [asked] and tab.is_visible("Ready to print")
  for key in ["right", "left"] { tab.press_in("Bookmark for meeting 1", key) }
  expect questions(tab) == [asked]
  tab.click(css(".summary", showing: asked))
  tab.type("Pinned to", "Chapter 2")
  expect questions(tab) == [asked]
  tab.click("Book")
  tab.click("Insert a chapter before chapter 1")
  expect questions(tab) == [asked]
  tab.reload()
  expect questions(tab) == [asked]
  other = open_elsewhere(tab)
  expect questions(other) == [asked] and other.is_visible("Take it back")
}

test "an allowed word is blanked again once it's part of a whole later name" {
  tab = open_with(guide_with("Mr Welland", "May Archer", ["May Welland be trusted?"]))
  expect questions(tab) == ["——— Welland be trusted?"]
  tab.click("Print it here")
  expect questions(tab) == ["May Welland be trusted?"]
  tab.click("Add a character note to chapter 3")
  tab.click("Someone new")
  tab.type("Name from this chapter on", "May Welland")
  tab.click("Meeting 1")
  expect questions(tab) == ["——— be trusted?"]
  expect tab.is_visible("1 thing to check") and not tab.is_visible("Print it here")
  expect tab.is_visible("Take it back")
    and tab.texts(css(".question .name-warning span")) == [
      "“May Welland” isn’t known by meeting 1, so it prints as a blank.",
      "You allowed “May” here, but it’s blanked for meeting 1 with the rest of a later name.",
    ]
}

test "a name that's allowed prints in full wherever it's printed, and makes nothing known" {
  known = "Elizabeth (Lizzy) Bennet"
  var guide = guide_with(known, "Elizabeth (Lizzy) Darcy", ["Why does Lizzy refuse him?"])
  guide.pin(1, :quotation(0), "I dearly love a laugh.")
  tab = open_with(guide)
  expect names(tab) == ["——— (———) Bennet"]
  tab.click(button_by("“Elizabeth”. In the name"))
  expect names(tab) == ["Elizabeth (———) Bennet"]
  tab.click(button_by("“Lizzy”. In the name"))

  // The note's words are another text, so changing them takes nothing back from the name.
  tab.click(css(".summary", showing: known))
  tab.type("What a reader now knows", "She walks.")
  expect names(tab) == [known] and on_sheet(tab, "figcaption") == ["{known}, chapter 1"]
  expect questions(tab) == ["Why does ——— refuse him?"] and tab.is_visible("1 thing to check")
  tab.type("Name from this chapter on", "Elizabeth (Lizzy) Bennett")
  expect names(tab) == ["——— (———) Bennett"]
}

fn open_with_mays() -> BrowserTab {
  var guide = guide_with("Mr Welland", "May Archer", ["Why?"])
  guide.describe_meeting(0, none, Passage("We meet on 4 May."))
  guide.set_chapter_title(2, Passage("May Day"))
  guide.rename_edition(0, Passage("May reprint"))
  open_with(guide)
}

// Whether "May" prints in the notice, the title and the first edition's name.
fn mays(tab: BrowserTab) -> List<Bool> {
  [".notice", ".instruction", ".stretches dt"].map(part => on_sheet(tab, part)[0].contains("May"))
}

fn allow_all_mays() -> BrowserTab {
  tab = open_with_mays()
  for section in ["Meetings", "Book", "Editions"] {
    tab.click(section)
    tab.click("Print it here")
  }

  tab
}

test "a notice, a title and an edition's name are allowed one at a time" {
  tab = open_with_mays()
  expect mays(tab) == [false, false, false]
  for index, section in ["Meetings", each("Notes", "Book"), "Editions"] {
    tab.click(section)
    tab.click("Print it here")
    expect mays(tab) == [true, index >= 1, index >= 2]
  }

  expect tab.is_visible("Ready to print")
}

test "an edition doesn't inherit what was allowed in one that's removed" {
  tab = allow_all_mays()
  tab.click("Add a printed edition")
  tab.type("Name of edition 2", "Tie-in with May on the cover")
  tab.click("Remove May reprint")
  expect on_sheet(tab, ".stretches dt") == ["Tie-in with ——— on the cover"]
}

test "a change takes back what was allowed in just that notice, title or edition's name" {
  (section, field, text, expected) = each(
    ("Meetings", "Notice for meeting 1", "We meet on 4 May!", [false, true, true]),
    ("Book", "Title of chapter 2", "May Days", [true, false, true]),
    ("Editions", "Name of edition 1", "May reprints", [true, true, false]),
    ("Meetings", "Date of meeting 1", "2027-05-04", [true, true, true]),
  )
  tab = allow_all_mays()
  tab.click(section)
  tab.type(field, text)
  tab.click("Notes")
  expect mays(tab) == expected
}

test "a pasted list of titles takes nothing back from one that it leaves as it was" {
  title = each("May Day", "May Days")
  tab = allow_all_mays()
  tab.click("Book")
  tab.paste("Title of chapter 1", "April\n{title}")
  expect mays(tab) == [true, title == "May Day", true]
}

test "a title that isn't printed has no blank, but still shows what's allowed in it" {
  tab = allow_all_mays()
  tab.click("Notes")
  tab.press_in("Bookmark for meeting 1", "left")
  tab.click("Take it back")
  expect tab.count(css(".name-warning")) == 0
}
