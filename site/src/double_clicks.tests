import json
import test_tabs { BrowserTab, css, open_tab, wait }

import ./helpers { bookmarks, on_sheet, open_with, questions }
import ./rules/guide { Cover, Guide }
import ./rules/passage { Passage, Piece }

with test_tabs

// Halifax is allowed, and needn't be now that the question is put off. Edmund is still a blank.
fn ask_about_halifax(tab: BrowserTab) {
  tab.click("Add a question to chapter 3")
  tab.type("What to ask", "Is Halifax where Edmund went?")
  tab.click(css(".name-warning button[aria-description^='“Halifax”']"))
  tab.type("Ask at", "Meeting 2 · Jan 21")
  tab.click("Done")
}

test "a double click on “Take it back” doesn't allow the next blank" {
  tab = open_tab("/")
  ask_about_halifax(tab)
  tab.double_click("Take it back")
  expect questions(tab)[0] == "Is Halifax where ——— went?" and not tab.is_visible("Take it back")
  tab.click("3 things to check")
  expect tab.texts(css(".concern"))
    .has("“Edmund” isn’t known yet, so it’s blanked in a note on chapter 3.")
  tab.click("Undo")
  expect tab.texts(css(".allowed span")) == ["“Halifax” prints here, since you allowed it."]
}

test "a double click on a bin removes one edition, meeting or chapter, and two clicks remove two" {
  tab = open_tab("/")
  tab.click("Editions")
  tab.double_click("Remove Hardback")
  expect on_sheet(tab, ".stretches dt") == ["Paperback", "Large print", "Audiobook"]
  tab.click("Meetings")
  tab.double_click("Remove meeting 1")
  expect bookmarks(tab) == ["10", "14", "19", "24"]
  tab.click("Book")
  tab.click("Insert a chapter before chapter 20")
  tab.double_click("Remove chapter 20")
  expect bookmarks(tab).last() == "24" and tab.value("Title of chapter 20") == "Spring Tide"
  tab.click("Editions")
  tab.click("Remove Paperback")
  wait(2s)
  tab.click("Remove Large print")
  expect on_sheet(tab, ".stretches dt") == ["Audiobook"]
}

// Each thing that can be allowed or removed has another like it, which could take its place.
fn guide_with_twins() -> Guide {
  var guide = Guide(Cover {}, 9, 3)
  text = Passage("Ann, rose, ivy, May and June").allowing(Piece { start: 0, words: "Ann" })
  for name in ["Rose", "Ivy", "May", "June"] {
    guide.pin(9, :character(guide.newcomer(), Passage(name)))
  }

  for index in 0..3 {
    guide.add_edition("Edition {index}", :print)
    guide.pin(4, :question, "Why?")
    guide.everyday_words.push("fern")
  }

  guide.describe_meeting(0, none, text)
  guide
}

test "on any button that allows or removes, a double click does just what one click does" {
  set_time_limit(5m)
  (section, button) = each(
    ("Meetings", css(".name-warning:nth-child(1) button")),
    ("Meetings", css(".name-warning:nth-child(2) button", text: "Print it here")),
    ("Meetings", css(".name-warning:nth-child(2) button", text: "It’s an everyday word")),
    ("Meetings", "Remove meeting 1"),
    ("Editions", css(".editions > :first-child button")),
    ("Book", "Remove chapter 1"),
    ("Notes", "Delete"),
    ("Characters", css(".chip:first-child .chip-remove")),
  )
  guide = guide_with_twins()
  results = ["once", "twice"].map(how => {
    tab = open_with(guide, browser: how)
    tab.click(css("#note-4"))
    tab.click(section)
    if how == "once" { tab.click(button) } else { tab.double_click(button) }
    tab.stored(:unsent, "guide")
  })

  expect results[0] != json.encode(guide) and results[1] == results[0]
}

test "a key presses a bin, and quick clicks on Undo, Redo and the arrows all count" {
  tab = open_tab("/")
  tab.double_click("Next meeting")
  expect tab.is_visible("Handout 3 of 5")
  tab.double_click("Previous meeting")
  expect tab.is_visible("Handout 1 of 5")
  tab.click("Meetings")
  for _ in 0..2 { tab.press_in("Remove meeting 1", "enter") }
  tab.double_click("Undo")
  expect bookmarks(tab).size == 5
  tab.double_click("Redo")
  expect bookmarks(tab).size == 3
}
