import test_tabs { BrowserTab, css, open_tab }

import ../helpers {
  amounts, bookmarks, held, names, open_elsewhere, open_with, questions, sample_bookmarks,
}
import ../rules/guide { Cover, Guide }

with test_tabs

const gap = "amount not known"
const even_out = "Even out the reading"

test "each meeting shows its amount in the edition that she plans by, the first by default" {
  tab = open_tab("/")
  expect amounts(tab) == ["96 pages", "97 pages", "77 pages", "104 pages", "101 pages"]
  tab.type("Plan by", "Large print")
  expect amounts(tab) == ["169 pages", gap, gap, "183 pages", "177 pages"]
  tab.type("Plan by", "Audiobook")
  expect amounts(tab) == ["3 h 13 min", "3 h 15 min", "2 h 35 min", "3 h 29 min", "3 h 23 min"]
  tab.click("Meetings")
  expect tab.texts(css(".meeting .amount")) == amounts(tab)
  expect tab.is_disabled("Undo")
}

test "she goes on planning by the same edition as others come and go" {
  tab = open_tab("/")
  tab.type("Plan by", "Large print")
  tab.click("Editions")
  tab.type("Name of edition 3", "Big print")
  tab.click("Remove Hardback")
  expect amounts(tab)[0] == "169 pages"
  tab.click("Undo")
  expect amounts(tab)[0] == "169 pages"
  tab.click("Remove Big print")
  expect amounts(tab)[0] == "96 pages"
  for name in ["Hardback", "Paperback", "Audiobook"] { tab.click("Remove {name}") }
  expect amounts(tab).is_empty() and not tab.is_visible("Plan by")
}

test "another guide is planned by its first edition" {
  tab = open_tab("/")
  tab.type("Plan by", "Audiobook")
  tab.click("New guide")
  tab.click("Use the sample")
  expect amounts(tab)[0] == "96 pages"
}

fn hold(tab: BrowserTab, number: Int) {
  tab.click("Meeting {number}")
  tab.click("Hold ribbon {number}")
}

test "any ribbon but the last is held and released, each as one step to undo" {
  tab = open_tab("/")
  for number in [1, 4] { hold(tab, number) }
  expect held(tab) == ["1", "4"]
  tab.click("Release ribbon 4")
  for expected in [1, 2, 1] {
    expect held(tab).size == expected
    tab.click("Undo")
  }

  tab.click("Meeting 5")
  expect held(tab).is_empty() and tab.is_disabled("Hold ribbon 5")
}

test "a hold stays with its stop through a split, a new chapter, and Download and Open" {
  tab = open_tab("/")
  hold(tab, 3)
  tab.click("Meetings")
  tab.type("Notice for meeting 3", "Upstairs")
  tab.click("Split meeting 3")
  expect held(tab) == ["4"] and bookmarks(tab)[3] == "14"
  tab.click("Book")
  tab.click("Insert a chapter before chapter 1")
  expect held(tab) == ["4"] and bookmarks(tab)[3] == "15"
  other = open_elsewhere(tab)
  expect held(other) == ["4"] and bookmarks(other)[3] == "15"
  other.click("Meetings")
  other.click("Remove meeting 4")
  expect held(other).is_empty()
}

test "a hold goes when its meeting becomes the last, and doesn't come back at a split" {
  tab = open_tab("/")
  for number in [2, 4] { hold(tab, number) }
  tab.click("Meetings")
  tab.click("Remove meeting 5")
  expect held(tab) == ["2"]
  tab.click("Split meeting 4")
  expect held(tab) == ["2"]
}

fn questions_on(tab: BrowserTab, number: Int) -> List<Text> {
  tab.click("Meeting {number}")
  questions(tab)
}

test "evening out moves the ribbons and their questions, as one step to undo" {
  tab = open_tab("/")
  (third, fourth) = (questions_on(tab, 3), questions_on(tab, 4))
  tab.click(even_out)
  expect bookmarks(tab) == ["5", "10", "15", "20", "24"]
  expect amounts(tab) == ["96 pages", "97 pages", "102 pages", "96 pages", "84 pages"]
  expect questions_on(tab, 4) == fourth[1..]
  expect questions_on(tab, 3) == third + [fourth[0]] and names(tab)[1] == "Edmund Thorne"
  expect tab.texts(css(".band small"))[2] == "Jan 28 · 4 questions"
  tab.click(even_out)
  expect tab.is_visible("The reading is already as even as it can be, so nothing moved.")
  tab.click("Undo")
  expect bookmarks(tab) == sample_bookmarks and tab.is_disabled("Undo")
}

test "a hold outlasts a reload, and evening out does its best around it" {
  tab = open_tab("/")
  hold(tab, 3)
  tab.reload()
  tab.click(even_out)
  expect bookmarks(tab) == ["4", "9", "14", "19", "24"] and held(tab) == ["3"]
  expect amounts(tab) == ["78 pages", "93 pages", "99 pages", "104 pages", "101 pages"]
  tab.click("Meeting 3")
  expect names(tab)[1] == "The lodger"
}

test "evening out keeps to a hold that was made in another tab" {
  (tab, other) = (open_tab("/"), open_tab("/"))
  hold(other, 3)
  tab.click(even_out)
  expect bookmarks(other) == ["4", "9", "14", "19", "24"] and held(tab) == ["3"]
}

test "the news of an earlier move isn't taken for what evening out did" {
  tab = open_tab("/")
  tab.press_in("Bookmark for meeting 3", "right")
  expect tab.has_text(css(".news"), "now stops")
  tab.click(even_out)
  expect not tab.has_text(css(".news"), "now stops")
}

test "a gap or a place out of order stops evening out, and the first one is named" {
  tab = open_tab("/")
  tab.type("Plan by", "Large print")
  tab.click(even_out)
  expect tab.is_visible("Large print: chapter 11’s start is missing, so nothing moved.")
  expect bookmarks(tab) == sample_bookmarks and tab.is_disabled("Undo")
  tab.click("Show me")
  expect tab.is_focused("Large print, chapter 11")
  tab.type("Large print, chapter 3", "720")
  tab.click(even_out)
  expect tab.is_visible("Large print: chapter 3’s start is out of order, so nothing moved.")
  expect bookmarks(tab) == sample_bookmarks
}

test "with no edition, evening out says why nothing moves" {
  tab = open_with(Guide(Cover {}, 4, 2))
  tab.click(even_out)
  expect tab.is_visible("There’s no edition to plan by, so nothing moved. Add one under Editions.")
  expect tab.is_disabled("Undo")
}

test "evening out goes by the chosen edition, in seconds and not in rounded minutes" {
  var guide = Guide(Cover {}, 3, 2)
  for edition, (name, places) in [("First", [0, 60, 120, 180]), ("Second", [0, 59, 120, 180])] {
    guide.add_edition(name, :audio)
    for index, place in places { guide.set_start(edition, index + 1, place) }
  }

  tab = open_with(guide)
  tab.click(even_out)
  expect bookmarks(tab) == ["1", "3"]
  tab.type("Plan by", "Second")
  tab.click(even_out)
  expect bookmarks(tab) == ["2", "3"]
}
