import test_tabs { css, open_tab, role }

import ../helpers { names, on_sheet, questions, whole_sheet }

with test_tabs

test "a question shows as it's typed, is kept without Done, and moves with its pin" {
  tab = open_tab("/")
  tab.click("Add a question to chapter 2")
  expect tab.is_focused("What to ask")
  tab.type("What to ask", "Why the attic?")
  expect questions(tab)[1] == "Why the attic?"
  tab.reload()
  tab.click(css(".summary", showing: "Why the attic?"))
  tab.type("Pinned to", "6. Samphire")
  expect tab.is_visible("Handout 2 of 5") and questions(tab)[0] == "Why the attic?"
  expect tab.is_focused("Pinned to")
  tab.click("Meeting 1")
  expect not questions(tab).has("Why the attic?")
}

test "a new character goes by each of their names in turn, in quotations too" {
  tab = open_tab("/")
  tab.click("Add a character note to chapter 5")
  tab.click("Someone new")
  expect tab.is_focused("Name from this chapter on")
  tab.type("Name from this chapter on", "The pedlar")
  tab.click("Add a character note to chapter 6")
  tab.click(role(:menuitem, "The pedlar"))
  tab.type("Name from this chapter on", "Inspector Vane")
  expect on_sheet(tab, ".portrait dt")[7] == "Inspector Vane until now “The pedlar”"

  tab.click("Add a quotation to chapter 5")
  tab.type("The words", "Vane by name.")
  tab.type("Said by", "The pedlar → Inspector Vane")
  expect names(tab).last() == "The pedlar" and not whole_sheet(tab).contains("Vane")
  expect on_sheet(tab, "figcaption").last() == "The pedlar, chapter 5"
  tab.press_in("Bookmark for meeting 1", "right")
  expect on_sheet(tab, "blockquote")[2] == "Vane by name."
  expect on_sheet(tab, "figcaption")[2] == "Inspector Vane, chapter 5"
}

test "an empty note is never printed, and goes when it's left" {
  tab = open_tab("/")
  for _ in 0..2 { tab.click("Add a question to chapter 4") }
  expect tab.count(css("#chapter-4 .note")) == 2 and questions(tab).size == 3
  tab.press("escape")
  expect tab.count(css("#chapter-4 .note")) == 1
}

test "a character who was added and never written about isn't printed" {
  tab = open_tab("/")
  before = whole_sheet(tab)
  tab.click("Add a character note to chapter 2")
  tab.click("Someone new")
  tab.reload()
  expect whole_sheet(tab) == before
}

test "an edit and a deletion are each one step to undo" {
  tab = open_tab("/")
  before = questions(tab)
  tab.click(css("#chapter-3 .question .summary"))
  tab.type("What to ask", "Who is the second place for?")
  tab.click("Done")
  expect tab.is_focused(css("#chapter-3 .question .summary"))
  tab.click(css("#chapter-3 .question .summary"))
  tab.click("Delete")
  expect questions(tab) == [before[0], before[2]]
  tab.click("Undo")
  expect questions(tab)[1] == "Who is the second place for?"
  tab.click("Undo")
  expect questions(tab) == before and tab.is_disabled("Undo")
}

test "the chapter to finish is named by its number if it has no title" {
  tab = open_tab("/")
  tab.type("Title of chapter 5", "")
  expect on_sheet(tab, ".instruction") == ["Finish chapter 5, and stop where chapter 6 begins."]
}

test "the handout scrolls to the question that's being written" {
  tab = open_tab("/")
  tab.resize(1280, 700)
  expect tab.bounding_box(css("#preview-question")).y > 700.0
  tab.click("Add a question to chapter 1")
  tab.type("What to ask", "Why?")
  expect tab.bounding_box(css("#preview-question")).y < 600.0
}
