import test_tabs { BrowserTab, css, open_tab }

import ./reading { bookmarks, stops }

with test_tabs

test "Ctrl+Z takes back a pasted column, and leaves an earlier correction" {
  tab = open_tab("/")
  tab.click("Editions")
  tab.type("Hardback, chapter 6", "101")
  tab.paste("Paperback, chapter 1", "3\n21\n40\n58\n81\n99")
  tab.press("ctrl+z")
  expect stops(tab)[..2] == ["page 101", "page 117"] and tab.value("Paperback, chapter 1") == "1"
  tab.click("Name of edition 1")
  expect stops(tab)[..2] == ["page 101", "page 117"]
  tab.press("ctrl+shift+z")
  expect stops(tab)[..2] == ["page 101", "page 99"]
  for _ in 0..2 { tab.press("ctrl+z") }
  expect stops(tab)[..2] == ["page 99", "page 117"]
}

fn titles(tab: BrowserTab, chapters: [Int]) -> List<Text> {
  chapters.map(chapter => tab.value("Title of chapter {chapter}"))
}

test "Ctrl+Z takes back a new chapter or pasted titles, and leaves an earlier title" {
  tab = open_tab("/")
  tab.click("Book")
  tab.type("Title of chapter 1", "Arrival")
  tab.click("Insert a chapter before chapter 20")
  tab.press("ctrl+z")
  expect bookmarks(tab).last() == "24" and titles(tab, [1, 20]) == ["Arrival", "Spring Tide"]
  tab.paste("Title of chapter 3", "One\nTwo")
  tab.press("ctrl+z")
  expect titles(tab, [1, 3, 4]) == ["Arrival", "The House on the Point", "Mr Crake Reads the Will"]
}
