import test_tabs { BrowserTab, css, open_tab }

import ../opening { open_file }
import ../reading { amounts, bookmarks, held }

with test_tabs

const gap = "amount not known"

test "each meeting shows its amount in the edition that she plans by, the first by default" {
  tab = open_tab("/")
  expect amounts(tab) == ["96 pages", "97 pages", "77 pages", "104 pages", "101 pages"]
  tab.type("Plan by", "Large print")
  expect amounts(tab) == ["169 pages", gap, gap, "183 pages", "177 pages"]
  tab.type("Plan by", "Audiobook")
  expect amounts(tab) == ["3 h 13 min", "3 h 15 min", "2 h 35 min", "3 h 29 min", "3 h 23 min"]
  tab.click("Meetings")
  expect tab.texts(css(".meeting header .muted"))[2] == "chapters 11 to 14 · 2 h 35 min"
  expect tab.is_disabled("Undo")
}

test "she goes on planning by the same edition as others come and go" {
  tab = open_tab("/")
  tab.type("Plan by", "Large print")
  tab.click("Editions")
  tab.type("Name of edition 3", "Big print")
  tab.click("Remove Hardback")
  expect amounts(tab)[0] == "169 pages"
  tab.click("Undo")
  expect amounts(tab)[0] == "169 pages"
  tab.click("Remove Big print")
  expect amounts(tab)[0] == "96 pages"
  for name in ["Hardback", "Paperback", "Audiobook"] { tab.click("Remove {name}") }
  expect amounts(tab).is_empty() and not tab.is_visible("Plan by")
}

test "another guide is planned by its first edition" {
  tab = open_tab("/")
  tab.type("Plan by", "Audiobook")
  tab.click("New guide")
  tab.click("Use the sample")
  expect amounts(tab)[0] == "96 pages"
}

fn hold(tab: BrowserTab, number: Int) {
  tab.click("Meeting {number}")
  tab.click("Hold ribbon {number}")
}

test "any ribbon but the last is held and released, each as one step to undo" {
  tab = open_tab("/")
  for number in [1, 4] { hold(tab, number) }
  expect held(tab) == ["1", "4"]
  tab.click("Release ribbon 4")
  for expected in [1, 2, 1] {
    expect held(tab).size == expected
    tab.click("Undo")
  }

  tab.click("Meeting 5")
  expect held(tab).is_empty() and tab.is_disabled("Hold ribbon 5")
}

test "a hold stays with its stop through a split, a new chapter, and Download and Open" {
  tab = open_tab("/")
  hold(tab, 3)
  tab.click("Meetings")
  tab.type("Notice for meeting 3", "Upstairs")
  tab.click("Split meeting 3")
  expect held(tab) == ["4"] and bookmarks(tab)[3] == "14"
  tab.click("Book")
  tab.click("Insert a chapter before chapter 1")
  expect held(tab) == ["4"] and bookmarks(tab)[3] == "15"
  tab.click("Download")
  other = open_tab("/", browser: "home")
  open_file(other, "guide.json", tab.downloads()[0].text())
  other.click("Open it")
  expect held(other) == ["4"] and bookmarks(other)[3] == "15"
  other.click("Meetings")
  other.click("Remove meeting 4")
  expect held(other).is_empty()
}

test "a hold goes when its meeting becomes the last, and doesn't come back at a split" {
  tab = open_tab("/")
  for number in [2, 4] { hold(tab, number) }
  tab.click("Meetings")
  tab.click("Remove meeting 5")
  expect held(tab) == ["2"]
  tab.click("Split meeting 4")
  expect held(tab) == ["2"]
}
