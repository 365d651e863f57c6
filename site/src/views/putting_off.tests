// The sample's handouts ask about chapters 1, 3 and 5; 7 to 10; 11, 12 and 14; 15, 16, 18 and 19;
// and 21, 23 and 24.
import test_tabs { BrowserTab, css, open_tab }

import ../helpers { bookmarks, drag_ribbon, on_sheet, open_elsewhere, question_counts, questions }

with test_tabs

const meetings: List<Text> = [
  "Meeting 1 · Jan 14", "Meeting 2 · Jan 21", "Meeting 3 · Jan 28", "Meeting 4 · Feb 4",
  "Meeting 5 · Feb 11",
]

fn open_question(tab: BrowserTab, chapter: Int) {
  tab.click(css("#chapter-{chapter} .question .summary"))
}

fn put_off(tab: BrowserTab, chapter: Int, number: Int) {
  open_question(tab, chapter)
  tab.type("Ask at", meetings[number - 1])
  tab.click("Done")
}

// Turns to a handout, and reads what follows each question, as in "3, carried over; 7".
fn asked(tab: BrowserTab, number: Int) -> Text {
  tab.click("Meeting {number}")
  on_sheet(tab, "ol.questions > li small").map(it => it.replace("ch. ", "")).join("; ")
}

fn offered(tab: BrowserTab) -> List<Text> { tab.texts(css(".note.open label:last-of-type option")) }

fn where_asked(tab: BrowserTab) -> List<Text> { tab.texts(css(".summary .asked-at")) }

test "a question moves to the chosen handout, the counts follow, and one Undo brings it back" {
  tab = open_tab("/")
  put_off(tab, 3, 2)
  expect tab.is_visible("Handout 2 of 5")
  expect tab.texts(css("#chapter-3 .asked-at")) == ["Asked at meeting 2 · Jan 21"]
  expect asked(tab, 1) == "1; 5" and asked(tab, 2) == "3, carried over; 7; 8; 9; 10"
  expect question_counts(tab) == [2, 5, 3, 4, 3] and where_asked(tab).size == 1
  tab.click("Undo")
  expect question_counts(tab) == [3, 4, 3, 4, 3]
    and where_asked(tab).is_empty()
    and tab.is_disabled("Undo")
}

test "a name is blanked, and a thing to check, as on the handout that prints the question" {
  blank = "“Judith Pell” isn’t known yet, so it’s blanked in a note on chapter 9."
  tab = open_tab("/")
  put_off(tab, 9, 3)
  expect questions(tab)[0].ends_with("Why might ——— have hidden it there?")
  expect tab.texts(css("#chapter-9 .name-warning span"))
    == ["“Judith Pell” isn’t known by meeting 3, so it prints as a blank."]
  tab.click("Meeting 2")
  expect tab.is_visible("1 thing to check")
  tab.click("Meeting 3")
  tab.click("2 things to check")
  tab.click(blank)
  expect tab.is_focused("What to ask") and tab.is_visible("Handout 3 of 5")

  tab.type("Ask at", meetings[3])
  expect questions(tab)[0].ends_with("Why might Judith Pell have hidden it there?")
  expect tab.count(css("#chapter-9 .name-warning")) == 0

  // What's left on the first three is the gap in the large print.
  for number in 1..=5 {
    tab.click("Meeting {number}")
    expect tab.is_visible(if number <= 3 { "1 thing to check" } else { "Ready to print" })
  }
}

test "questions go in the book's order, are saved and downloaded, and can be brought back" {
  set_time_limit(120s)
  third = "1, carried over; 5, carried over; 11; 12; 14"
  tab = open_tab("/")
  for chapter in [5, 1] { put_off(tab, chapter, 3) }
  expect asked(tab, 3) == third
  tab.reload()
  expect asked(tab, 3) == third
  other = open_elsewhere(tab)
  expect asked(other, 3) == third
  put_off(other, 5, 1)
  expect asked(other, 1) == "3; 5" and where_asked(other) == ["Asked at meeting 3 · Jan 28"]
}

test "only a question has the choice, of its own meeting and each later one" {
  tab = open_tab("/")
  open_question(tab, 23)
  expect offered(tab) == meetings[4..]
  tab.click("Meetings")
  tab.type("Date of meeting 4", "")
  tab.click("Notes")
  open_question(tab, 11)
  expect offered(tab) == [meetings[2], "Meeting 4", meetings[4]] and tab.value("Ask at") == "2"
  tab.click(css("#chapter-2 .quotation .summary"))
  expect tab.is_visible("Pinned to") and not tab.is_visible("Ask at")
}

test "a ribbon passes over a question that's put off, without moving it or canceling the choice" {
  set_time_limit(120s)
  tab = open_tab("/")
  open_question(tab, 3)
  tab.type("Ask at", meetings[1])
  drag_ribbon(tab, 1, 2.0)
  expect tab.texts(css(".news"))
    == ["Meeting 1 now stops after chapter 2. 1 question moved to meeting 2."]
  expect asked(tab, 2) == "3; 5; 7; 8; 9; 10"
  expect offered(tab) == meetings[1..] and tab.value("Ask at") == "1"
  drag_ribbon(tab, 1, 5.0)
  expect tab.texts(css(".news"))
    == ["Meeting 1 now stops after chapter 5. 1 question moved from meeting 2."]
  expect asked(tab, 1) == "1; 5" and asked(tab, 2) == "3, carried over; 7; 8; 9; 10"
  expect offered(tab) == meetings and tab.value("Ask at") == "1"
}

test "a ribbon that leaves a chapter beyond the chosen meeting takes its question along, and back" {
  tab = open_tab("/")
  put_off(tab, 5, 2)
  tab.press_in("Bookmark for meeting 1", "home")
  tab.press_in("Bookmark for meeting 2", "home")
  expect tab.has_text(css(".news"), "6 questions moved to meeting 3.")
  expect asked(tab, 2) == "" and asked(tab, 3) == "3; 5; 7; 8; 9; 10; 11; 12; 14"
  tab.press_in("Bookmark for meeting 2", "end")
  tab.press_in("Bookmark for meeting 1", "end")
  expect asked(tab, 1) == "1; 3; 7; 8; 9; 10; 11; 12" and asked(tab, 2) == "5, carried over"
}

test "evening out keeps a choice" {
  tab = open_tab("/")
  put_off(tab, 3, 3)
  tab.click("Even out the reading")
  expect bookmarks(tab) == ["5", "10", "15", "20", "24"]
  expect asked(tab, 3) == "3, carried over; 11; 12; 14; 15"
}

test "a choice stays with its meeting's date, and passes on when that meeting is removed" {
  tab = open_tab("/")
  put_off(tab, 3, 3)
  tab.click("Meetings")
  tab.click("Split meeting 2")
  expect asked(tab, 4) == "3, carried over; 11; 12; 14"
  expect on_sheet(tab, ".occasion") == ["Meeting 4 of 6 · Thursday, January 28, 2027"]
  tab.click("Remove meeting 4")
  expect asked(tab, 4) == "3, carried over; 11; 12; 14; 15; 16; 18; 19"
  expect on_sheet(tab, ".occasion") == ["Meeting 4 of 5 · Thursday, February 4, 2027"]
}

test "when the chosen meeting is split, the choice stays with its first half" {
  tab = open_tab("/")
  put_off(tab, 3, 3)
  tab.click("Meetings")
  tab.click("Split meeting 3")
  expect asked(tab, 3) == "3, carried over; 11; 12" and asked(tab, 4) == "14"
}

test "each choice is a step of its own for Undo, even in the midst of typing" {
  tab = open_tab("/")
  open_question(tab, 3)
  tab.type("What to ask", "Hope?")
  for number in [2, 3] { tab.type("Ask at", meetings[number - 1]) }
  tab.type("What to ask", "Habit?")
  for shown in ["2", "1", "0"] {
    tab.click("Undo")
    expect tab.value("Ask at") == shown and tab.value("What to ask") == "Hope?"
  }
}

test "a question that's pinned beyond the chosen meeting waits for its chapter, and says so" {
  tab = open_tab("/")
  put_off(tab, 3, 2)
  open_question(tab, 3)
  tab.type("Pinned to", "13. Fog")
  expect offered(tab) == meetings[2..] and tab.value("Ask at") == "2"
  tab.click("Done")
  expect where_asked(tab)
    == ["Asked at meeting 3 · Jan 28, since its chapter isn’t read by meeting 2"]
  expect asked(tab, 2) == "7; 8; 9; 10" and asked(tab, 3) == "11; 12; 13; 14"
  open_question(tab, 13)
  tab.type("Pinned to", "2. A Room to Let")
  expect tab.value("Ask at") == "1" and asked(tab, 2) == "2, carried over; 7; 8; 9; 10"
}

test "a choice that's made in one tab follows its meeting when another tab removes an earlier one" {
  (tab, other) = (open_tab("/"), open_tab("/"))
  open_question(tab, 3)
  tab.type("Ask at", meetings[4])
  other.click("Meetings")
  other.click("Remove meeting 2")
  tab.type("What to ask", "Hope?")
  expect tab.value("Ask at") == "3" and asked(other, 4) == "3, carried over; 21; 23; 24"
  expect questions(other)[0] == "Hope?"
}
