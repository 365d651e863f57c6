import random
import test_tabs { BrowserTab, css, open_tab }

import ../helpers { bookmarks, names, on_sheet, stops }

with test_tabs

test "Ctrl+Z takes back a pasted column, and leaves an earlier correction" {
  tab = open_tab("/")
  tab.click("Editions")
  tab.type("Hardback, chapter 6", "101")
  tab.paste("Paperback, chapter 1", "3\n21\n40\n58\n81\n99")
  tab.press("ctrl+z")
  expect stops(tab)[..2] == ["page 101", "page 117"] and tab.value("Paperback, chapter 1") == "1"
  tab.click("Name of edition 1")
  expect stops(tab)[..2] == ["page 101", "page 117"]
  tab.press("ctrl+shift+z")
  expect stops(tab)[..2] == ["page 101", "page 99"]
  for _ in 0..2 { tab.press("ctrl+z") }
  expect stops(tab)[..2] == ["page 99", "page 117"]
}

fn titles(tab: BrowserTab, chapters: [Int]) -> List<Text> {
  chapters.map(chapter => tab.value("Title of chapter {chapter}"))
}

test "Ctrl+Z takes back a new chapter or pasted titles, and leaves an earlier title" {
  tab = open_tab("/")
  tab.click("Book")
  tab.type("Title of chapter 1", "Arrival")
  tab.click("Insert a chapter before chapter 20")
  tab.press("ctrl+z")
  expect bookmarks(tab).last() == "24" and titles(tab, [1, 20]) == ["Arrival", "Spring Tide"]
  tab.paste("Title of chapter 3", "One\nTwo")
  tab.press("ctrl+z")
  expect titles(tab, [1, 3, 4]) == ["Arrival", "The House on the Point", "Mr Crake Reads the Will"]
}

// Each way to change the guide, with the box that it's made from.
table Change  | section: Str | box: Str {
  page        | "Editions"   | "Hardback, chapter 6"
  column      | "Editions"   | "Paperback, chapter 1"
  edition     | "Editions"   | "Name of edition 4"
  new_edition | "Editions"   | "Name of edition 1"
  date        | "Meetings"   | "Date of meeting 1"
  notice      | "Meetings"   | "Notice for meeting 1"
  ribbon      | "Meetings"   | "Notice for meeting 2"
  author      | "Book"       | "Author"
  titles      | "Book"       | "Title of chapter 3"
  new_chapter | "Book"       | "Title of chapter 1"
  name        | "Characters" | "Name from this chapter on"
  words       | "Characters" | "What a reader now knows"
  pin         | "Characters" | "Pinned to"
  everyday    | "Characters" | "Everyday words"
}

// The number makes each change differ from those before it.
fn Change.make(self, tab: BrowserTab, number: Int) {
  match self {
    :page => tab.type(@box, "{100 + number}")
    :column | :titles => tab.paste(@box, "{number + 2}\n{number + 30}")
    :new_edition => tab.click("Add a printed edition")
    :date => tab.type(@box, "{2030 + number}-01-14")
    :ribbon => tab.press_in(
      "Bookmark for meeting 1",
      if bookmarks(tab)[0] == "5" { "right" } else { "left" },
    )
    :new_chapter => tab.click("Insert a chapter before chapter 20")
    :pin => tab.press_in(@box, "up")
    :everyday => tab.type(@box, "word{number},")
    :edition | :notice | :author | :name | :words => tab.type(@box, "Text {number}")
  }
}

fn saved(tab: BrowserTab) -> Text? { tab.stored(:unsent, "guide") }

// Makes the changes, takes each back from the box that she's left in, and puts each back.
fn expect_exact_undoing(changes: [Change]) {
  tab = open_tab("/")
  tab.type("Title of chapter 2", "Saved")
  tab.click(css("#chapter-15 .character .summary"))
  var before = List<Text?>()
  for index, change in changes {
    // More typing in the same box is part of the same change.
    if index > 0 and changes[index - 1] == change { continue }
    tab.click(change.section)
    before.push(saved(tab))
    change.make(tab, index)
  }

  for expected in reverse before {
    tab.press("ctrl+z")
    expect saved(tab) == expected
  }

  for index, expected in before {
    if index > 0 { tab.press("ctrl+shift+z") }
    expect saved(tab) == expected
  }
}

test "Ctrl+Z takes back any changes latest first, one at a time, and Ctrl+Shift+Z puts them back" {
  set_time_limit(5m)
  var rng = random.new(each(1..=6))
  expect_exact_undoing(List.filled_by(8, _ => Change.all[rng.below(Change.all.size)]))
}

test "that goes for a long session with every kind of change" {
  set_time_limit(5m)
  expect_exact_undoing(
    if each(true, false) { Change.all[..].list() } else { Change.all.reversed() }
  )
}

test "a box shows what Ctrl+Z and Ctrl+Shift+Z did, and leaving it changes nothing" {
  set_time_limit(5m)
  tab = open_tab("/")
  tab.click(css("#chapter-15 .character .summary"))
  for index, change in Change.all {
    tab.click(change.section)
    shown = tab.value(change.box)
    change.make(tab, index)
    changed = tab.value(change.box)
    tab.press_in(change.box, "ctrl+z")
    expect (change, tab.value(change.box)) == (change, shown)
    tab.press("ctrl+shift+z")
    expect (change, tab.value(change.box)) == (change, changed)
    tab.press("ctrl+z")
    tab.click(change.section)
    expect (change, tab.value(change.box)) == (change, shown) and tab.is_disabled("Undo")
  }
}

test "typing that isn't in the guide yet is all that Ctrl+Z takes, and it can be put back" {
  (section, box, text) = each(
    ("Editions", "Audiobook, chapter 6", "3:1"),
    ("Editions", "Hardback, chapter 6", "99"),
    ("Characters", "Everyday words", "rose"),
  )
  tab = open_tab("/")
  tab.press_in("Bookmark for meeting 1", "right")
  tab.click(section)
  shown = tab.value(box)
  tab.type(box, text)
  for (key, in_box, bookmark) in [
    ("ctrl+z", shown, "6"),
    ("ctrl+z", shown, "5"),
    ("ctrl+shift+z", shown, "6"),
    ("ctrl+shift+z", text, "6"),
  ] {
    tab.press(key)
    expect (tab.value(box), bookmarks(tab)[0]) == (in_box, bookmark)
  }
}

test "half a date is all that Ctrl+Z takes" {
  tab = open_tab("/")
  tab.click("Meetings")
  tab.type("Notice for meeting 2", "Upstairs")
  tab.press_in("Date of meeting 1", "backspace")
  expect tab.value("Date of meeting 1") == ""
  tab.press("ctrl+z")
  expect tab.value("Date of meeting 1") == "2027-01-14" and tab.is_focused("Date of meeting 1")
  expect tab.value("Notice for meeting 2") == "Upstairs"
  tab.press("ctrl+z")
  expect tab.value("Notice for meeting 2") == ""
}

test "a paste in the midst of typing is a change of its own" {
  tab = open_tab("/")
  tab.type("Title of chapter 1", "A")
  tab.paste("Title of chapter 1", "rriva")
  tab.press("l")
  for expected in ["Arriva", "A", "The Last Ferry"] {
    tab.press("ctrl+z")
    expect titles(tab, [1]) == [expected]
  }
}

test "Ctrl+Z goes through a new note box by box, and the Undo button takes it all" {
  tab = open_tab("/")
  tab.click("Add a character note to chapter 5")
  tab.click("Someone new")
  tab.type("Name from this chapter on", "The pedlar")
  tab.type("What a reader now knows", "Sells pins.")
  tab.press("ctrl+z")
  expect tab.value("What a reader now knows") == "" and names(tab).last() == "The pedlar"
  tab.press("ctrl+z")
  expect tab.value("Name from this chapter on") == ""
  for _ in 0..2 { tab.press("ctrl+shift+z") }
  tab.click("Done")
  tab.click("Undo")
  expect tab.count(css("#chapter-5 .character .summary")) == 1 and tab.is_disabled("Undo")
  tab.click("Redo")
  expect tab.texts(css("#chapter-5 .summary span")).has("Sells pins.") and tab.is_disabled("Redo")
}

test "Ctrl+Z takes back the whole of a number that's typed in “Pinned to”" {
  tab = open_tab("/")
  tab.click(css("#chapter-15 .character .summary"))
  tab.type("Name from this chapter on", "Ned")
  for key in ["1", "6", "ctrl+z"] { tab.press_in("Pinned to", key) }
  expect tab.value("Pinned to") == "15" and tab.value("Name from this chapter on") == "Ned"
}

test "in a dialog Ctrl+Z takes back typing there, and leaves the guide behind it alone" {
  tab = open_tab("/")
  tab.type("Title of chapter 1", "Arrival")
  tab.click("New guide")
  tab.type("The book’s title", "Emma")
  for _ in 0..3 { tab.press("ctrl+z") }
  expect tab.value("The book’s title") == ""
  tab.click("Cancel")
  expect titles(tab, [1]) == ["Arrival"]
}

test "Ctrl+Z and Ctrl+Y work while no box has the focus" {
  tab = open_tab("/")
  tab.click("Editions")
  tab.click("Remove Audiobook")
  expect tab.is_visible("Audiobook removed. Undo brings it back.")
  tab.click(css(".preview .sheet h2"))
  expect tab.count(css("input:focus")) == 0
  tab.press("ctrl+z")
  expect stops(tab) == ["page 99", "page 117", "page 176", "3:13:35"]
  tab.press("ctrl+y")
  expect stops(tab) == ["page 99", "page 117", "page 176"]
}

fn second_meeting(tab: BrowserTab) -> List<Text> {
  [tab.value("Date of meeting 2"), tab.value("Notice for meeting 2")]
}

test "Ctrl+Z takes a meeting's date and notice one at a time, and the Undo button takes both" {
  tab = open_tab("/")
  tab.click("Meetings")
  tab.type("Date of meeting 2", "2027-01-22")
  tab.type("Notice for meeting 2", "Upstairs")
  tab.press("ctrl+z")
  expect second_meeting(tab) == ["2027-01-22", ""]
  tab.press("ctrl+shift+z")
  expect second_meeting(tab) == ["2027-01-22", "Upstairs"]
  tab.click("Undo")
  expect second_meeting(tab) == ["2027-01-21", ""] and tab.is_disabled("Undo")
}

test "a note that's emptied and closed is gone, and one Ctrl+Z brings back its words" {
  tab = open_tab("/")
  tab.click(css("#chapter-3 .question .summary"))
  tab.type("What to ask", "")
  tab.click("Done")
  expect tab.count(css("#chapter-3 .note.question")) == 0
  expect on_sheet(tab, ".questions small") == ["ch. 1", "ch. 5"]
  tab.press("ctrl+z")
  expect tab.texts(css("#chapter-3 .question .summary span"))
    == ["Is Miss Harrowby’s second place at table hope, habit or reproach?"]
  expect tab.is_disabled("Undo")
}

test "Undo goes back 200 steps, and no further" {
  set_time_limit(10m)
  tab = open_tab("/")
  tab.click("Editions")
  for page in 601..=801 {
    tab.type("Paperback, end", "{page}")
    tab.press("enter")
  }

  for page in reverse 601..801 {
    tab.click("Undo")
    expect tab.value("Paperback, end") == "{page}"
  }

  expect tab.is_disabled("Undo")
}

test "the Undo button keeps apart two meetings' notices, and two chapters' titles" {
  (section, first, second) = each(
    ("Meetings", "Notice for meeting 2", "Notice for meeting 3"),
    ("Book", "Title of chapter 1", "Title of chapter 2"),
  )
  tab = open_tab("/")
  tab.click(section)
  shown = tab.value(second)
  for box in [first, second] { tab.type(box, "Upstairs") }
  tab.click("Undo")
  expect tab.value(first) == "Upstairs" and tab.value(second) == shown
}

test "throwing away an empty note doesn't join a change that was made elsewhere" {
  tab = open_tab("/")
  tab.click("Add a question to chapter 2")
  tab.type("Title of chapter 1", "Arrival")
  tab.click("Done")
  tab.press("ctrl+z")
  expect tab.count(css("#chapter-2 .note.question")) == 1 and titles(tab, [1]) == ["Arrival"]
}

test "a half-written everyday word keeps Ctrl+Z only while its box has the focus" {
  tab = open_tab("/")
  tab.press_in("Bookmark for meeting 1", "right")
  tab.click("Characters")
  tab.type("Everyday words", "ro")
  tab.focus("Bookmark for meeting 2")
  for _ in 0..2 { tab.press("ctrl+z") }
  expect bookmarks(tab)[0] == "5" and tab.is_disabled("Undo")
}

test "an everyday word that's lost when the editor is drawn afresh doesn't keep Ctrl+Z" {
  tab = open_tab("/")
  tab.press_in("Bookmark for meeting 1", "right")
  tab.click("Characters")
  tab.type("Everyday words", "ro")
  tab.resize(390, 800)
  expect tab.value("Everyday words") == ""
  tab.press_in("Everyday words", "ctrl+z")
  expect bookmarks(tab)[0] == "5"
}
