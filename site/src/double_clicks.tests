import test_tabs { BrowserTab, css, open_tab, wait }

import ./reading { bookmarks, on_sheet, questions }

with test_tabs

// Halifax is allowed, and needn't be now that the question is put off. Edmund is still a blank.
fn ask_about_halifax(tab: BrowserTab) {
  tab.click("Add a question to chapter 3")
  tab.type("What to ask", "Is Halifax where Edmund went?")
  tab.click(css(".early-name button[aria-description^='“Halifax”']"))
  tab.type("Ask at", "Meeting 2 · Jan 21")
  tab.click("Done")
}

test "a double click on “Take it back” doesn't allow the next blank" {
  tab = open_tab("/")
  ask_about_halifax(tab)
  tab.double_click("Take it back")
  expect questions(tab)[0] == "Is Halifax where ——— went?" and not tab.is_visible("Take it back")
  tab.click("3 things to check")
  expect tab.texts(css(".concern"))
    .has("“Edmund” isn’t known yet, so it’s blanked in a note on chapter 3.")
  tab.click("Undo")
  expect tab.texts(css(".allowed span")) == ["“Halifax” prints here, since you allowed it."]
}

test "a double click on a bin removes one edition, meeting or chapter, and two clicks remove two" {
  tab = open_tab("/")
  tab.click("Editions")
  tab.double_click("Remove Hardback")
  expect on_sheet(tab, ".stretches dt") == ["Paperback", "Large print", "Audiobook"]
  tab.click("Meetings")
  tab.double_click("Remove meeting 1")
  expect bookmarks(tab) == ["10", "14", "19", "24"]
  tab.click("Book")
  tab.click("Insert a chapter before chapter 20")
  tab.double_click("Remove chapter 20")
  expect bookmarks(tab).last() == "24" and tab.value("Title of chapter 20") == "Spring Tide"
  tab.click("Editions")
  tab.click("Remove Paperback")
  wait(2s)
  tab.click("Remove Large print")
  expect on_sheet(tab, ".stretches dt") == ["Audiobook"]
}
