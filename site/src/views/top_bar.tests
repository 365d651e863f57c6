import test_tabs { css, open_tab }

import ../helpers { bookmarks, offer_download, on_sheet, open_file, whole_sheet }

with test_tabs

test "a new guide starts empty and says what it lacks, and Undo brings back the old one" {
  tab = open_tab("/")
  before = whole_sheet(tab)
  tab.click("Meeting 5")
  tab.click("New guide")
  tab.type("The book’s title", "Middlemarch")
  tab.type("How many chapters", "3")
  expect tab.is_visible("Each meeting needs at least one chapter.")
  expect tab.is_disabled("Start the guide")
  tab.type("How many chapters", "10")
  tab.click("Start the guide")
  expect bookmarks(tab) == ["2", "5", "7", "10"]
  expect on_sheet(tab, "h2") == ["Middlemarch"] and on_sheet(tab, "h3") == ["Read chapters 1 to 2"]
  tab.click("2 things to check")
  expect tab.texts(css(".concern"))[1] == "This meeting has no questions."
  tab.click(css(".concern", showing: "no editions"))
  expect tab.is_visible("Add a printed edition")
  tab.click("Undo")
  expect whole_sheet(tab) == before
}

test "a guide that's downloaded opens in another browser, once that's confirmed" {
  tab = open_tab("/")
  tab.press_in("Bookmark for meeting 1", "right")
  other = open_tab("/", browser: "home")
  offer_download(tab, other)
  other.click("Cancel")
  expect bookmarks(other)[0] == "5"
  offer_download(tab, other)
  other.click("Open it")
  expect bookmarks(other)[0] == "6" and whole_sheet(other) == whole_sheet(tab)
}

test "a file that isn't a guide changes nothing" {
  tab = open_tab("/")
  open_file(tab, "recipes.json", `{"soup": 1}`)
  expect tab.is_visible("recipes.json isn’t a guide that this page can read.")
  expect tab.is_disabled("Undo")
}
