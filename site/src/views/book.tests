import test_tabs { css, open_tab }

import ../helpers { bookmarks, on_sheet, questions, stops, whole_sheet }

with test_tabs

test "the cover heads the handout" {
  tab = open_tab("/")
  tab.click("Book")
  tab.type("Title", "")
  tab.type("Author", "A Lady")
  tab.type("Library or group", "Mondays")
  expect on_sheet(tab, "header > *")[..3] == ["Mondays", "Untitled book", "by A Lady"]
}

test "a chapter that's inserted has no pages, and the others keep theirs and their notes" {
  tab = open_tab("/")
  tab.click("Meeting 2")
  (sheet, asked, pages) = (whole_sheet(tab), questions(tab), stops(tab))
  tab.click("Book")
  tab.click("Insert a chapter before chapter 6")
  expect bookmarks(tab) == ["5", "11", "15", "20", "25"]
  expect questions(tab) == asked and stops(tab) == pages
  expect on_sheet(tab, ".start")[0] == "from page not known"
  expect on_sheet(tab, "figcaption")[0] == "Mrs Garrity, chapter 7"
  tab.click("Remove chapter 6")
  expect whole_sheet(tab) == sheet
}

test "a chapter can't be removed while it has notes, or has a meeting to itself" {
  tab = open_tab("/")
  tab.click("Book")
  tab.click("Remove chapter 15")
  expect tab.has_text(css(".toasts"), "Chapter 15 has notes")
  tab.click("Add a chapter at the end")
  tab.press_in("Bookmark for meeting 4", "end")
  tab.click("Remove chapter 25")
  expect tab.has_text(css(".toasts"), "Chapter 25 is all") and bookmarks(tab)[3..] == ["24", "25"]
}

test "a pasted list of titles can run past the end of the book" {
  tab = open_tab("/")
  tab.click("Book")
  tab.paste("Title of chapter 24", "Home\r\n\r\nEpilogue\r\n")
  expect tab.value("Title of chapter 24") == "Home"
    and tab.value("Title of chapter 25") == "Epilogue"
  tab.click("Meeting 5")
  expect bookmarks(tab)[4] == "25" and stops(tab)[0] == "page 478"
}
