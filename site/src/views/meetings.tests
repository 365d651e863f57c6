import test_tabs { open_tab }

import ../helpers { bookmarks, on_sheet, questions, stops }

with test_tabs

test "a meeting is split in two, and the new one is given a date and a notice" {
  tab = open_tab("/")
  before = questions(tab)
  tab.click("Meetings")
  tab.click("Split meeting 1")
  expect bookmarks(tab) == ["3", "5", "10", "14", "19", "24"] and questions(tab) == before[..2]
  expect on_sheet(tab, "footer p") == ["Next time: chapters 4 to 5."]
  tab.type("Date of meeting 2", "2027-01-18")
  tab.type("Notice for meeting 2", "Silas is bringing cake.")
  expect on_sheet(tab, ".occasion") == ["Meeting 2 of 6 · Monday, January 18, 2027"]
  expect on_sheet(tab, ".notice") == ["——— is bringing cake."] and questions(tab) == before[2..]
  tab.type("Date of meeting 2", "")
  tab.click("Split meeting 2")
  expect on_sheet(tab, ".occasion") == ["Meeting 2 of 7"] and tab.is_disabled("Split meeting 2")
  expect on_sheet(tab, ".where-to-stop h3") == ["Read chapter 4"]
}

test "when every other meeting is removed, the one that's left has all of the questions" {
  tab = open_tab("/")
  tab.click("Meetings")
  for number in [5, 1, 2, 2] { tab.click("Remove meeting {number}") }
  expect bookmarks(tab) == ["24"] and questions(tab).size == 17
  expect tab.is_disabled("Remove meeting 1")
}

test "when the last meeting is removed, the one before keeps its own date and ends the book" {
  tab = open_tab("/")
  tab.click("Meetings")
  tab.click("Remove meeting 5")
  expect tab.is_visible(
    "Meeting removed. Its chapters and questions have passed to the one before."
  )
  tab.click("Meeting 4")
  expect on_sheet(tab, ".occasion") == ["Meeting 4 of 4 · Thursday, February 4, 2027"]
  expect on_sheet(tab, ".where-to-stop h3") == ["Read chapters 15 to 24"]
  expect questions(tab).size == 7 and stops(tab)[0] == "page 478"
  expect on_sheet(tab, ".notice").is_empty()
  expect on_sheet(tab, "footer") == ["This is our last meeting on this book."]
}
