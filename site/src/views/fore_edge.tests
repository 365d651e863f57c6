import test_tabs { BrowserTab, css, open_tab }

import ../helpers {
  amounts, bookmarks, drag_ribbon, held, names, point_after, pull_ribbon, questions,
  sample_bookmarks, stops, whole_sheet,
}

with test_tabs

const third = "Bookmark for meeting 3"

test "the handout follows a ribbon while it's dragged, and the drag is one step to undo" {
  tab = open_tab("/")
  pull_ribbon(tab, 3, 14.4)
  expect names(tab)[1] == "The lodger" and not whole_sheet(tab).contains("Edmund")
  point_after(tab, 14.6)
  expect names(tab)[1] == "Edmund Thorne" and whole_sheet(tab).contains("Edmund")
  expect stops(tab) == ["page 298", "page 357", "page 526", "9:53:21"]
  point_after(tab, 24.0)
  tab.pointer_up()
  expect bookmarks(tab) == ["5", "10", "18", "19", "24"]
  expect tab.texts(css(".news"))
    == ["Meeting 3 now stops after chapter 18. 3 questions moved from meeting 4."]
  tab.click("Undo")
  expect bookmarks(tab) == sample_bookmarks and tab.is_disabled("Undo")
  expect not tab.has_text(css(".news"), "now stops")
}

test "the amounts follow a ribbon while it's dragged" {
  tab = open_tab("/")
  pull_ribbon(tab, 3, 15.0)
  expect amounts(tab) == ["96 pages", "97 pages", "102 pages", "79 pages", "101 pages"]
}

test "a held ribbon can still be dragged, and stays held" {
  tab = open_tab("/")
  tab.click(third)
  tab.click("Hold ribbon 3")
  drag_ribbon(tab, 3, 12.0)
  expect held(tab) == ["3"] and tab.attribute(third, "aria-valuetext") == "after chapter 12, held"
}

test "Escape puts a dragged ribbon back" {
  tab = open_tab("/")
  pull_ribbon(tab, 3, 12.0)
  expect bookmarks(tab)[2] == "12"
  tab.press("escape")
  tab.pointer_up()
  expect bookmarks(tab) == sample_bookmarks and tab.is_disabled("Undo")
}

test "the keys move a ribbon, and the counts of questions follow" {
  tab = open_tab("/")
  tab.press_in(third, "left")
  expect tab.texts(css(".band small"))[2..4] == ["Jan 28 · 2 questions", "Feb 4 · 5 questions"]
  expect tab.texts(css(".news"))
    == ["Meeting 3 now stops after chapter 13. 1 question moved to meeting 4."]
  tab.press("ctrl+z")
  expect bookmarks(tab) == sample_bookmarks
  tab.press("ctrl+shift+z")
  tab.reload()
  expect bookmarks(tab) == ["5", "10", "13", "19", "24"]
}

fn all_questions(tab: BrowserTab) -> List<Text> {
  [1, 2, 3, 4, 5].flat_map(number => {
    tab.click("Meeting {number}")
    questions(tab).map(question => question.replace("———", "Judith Pell"))
  })
}

test "the handouts ask the same 17 questions, however far the ribbons are pushed" {
  set_time_limit(120s)
  tab = open_tab("/")
  before = all_questions(tab)
  expect before.size == 17 and Set.of(before).size == 17
  for number in 1..=5 { tab.press_in("Bookmark for meeting {number}", "home") }
  expect bookmarks(tab) == ["1", "2", "3", "4", "24"] and all_questions(tab) == before
  for number in reverse 1..6 { tab.press_in("Bookmark for meeting {number}", "end") }
  expect bookmarks(tab) == ["20", "21", "22", "23", "24"] and all_questions(tab) == before
}

test "two tabs keep each other's moves, and neither can undo the other's" {
  (one, other) = (open_tab("/"), open_tab("/"))
  one.press_in(third, "right")
  other.press_in("Bookmark for meeting 1", "left")
  expect bookmarks(one) == ["4", "10", "15", "19", "24"] and bookmarks(other) == bookmarks(one)
  expect one.is_disabled("Undo") and not other.is_disabled("Undo")
}

test "a drag is abandoned if another tab removes its meeting" {
  (tab, other) = (open_tab("/"), open_tab("/"))
  pull_ribbon(tab, 3, 12.0)
  other.click("Meetings")
  other.click("Remove meeting 3")
  tab.pointer_up()
  expect bookmarks(tab) == ["5", "10", "19", "24"]
}

test "the fore-edge shows each chapter's pins, and which chapters the chosen meeting reads" {
  tab = open_tab("/")
  tab.click("Go to chapter 12")
  expect tab.texts(css(".leaf.current")) == ["11", "12", "13", "14"]
  expect tab.count(css(".leaf.unread")) == 10
  pins = ["character", "quotation", "question"].map(kind => {
    tab.count(css("[aria-label='Go to chapter 2'] .{kind}"))
  })

  expect pins == [1, 1, 0]
}
