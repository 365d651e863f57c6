import test_tabs { BrowserTab, css, open_tab, wait }

import ../helpers { names, open_with, question_counts }
import ../rules/guide { Cover, Guide }
import ../rules/passage { Passage }

with test_tabs

// `tab.type` would pick an option by its label, and press no keys.
fn type_pin(tab: BrowserTab, digits: Str) {
  tab.focus("Pinned to")
  for digit in digits.chars {
    tab.press("{digit}")
    wait(200ms)
  }
}

fn open_the_heirs_note() -> BrowserTab {
  tab = open_tab("/")
  tab.click(css("#chapter-15 .character .summary"))
  tab
}

test "typing 16 pins the heir to chapter 16, and no earlier handout names him" {
  tab = open_the_heirs_note()
  type_pin(tab, "16")
  tab.click("Done")
  expect tab.texts(css("#chapter-16 .summary b")).has("Edmund Thorne")
  for index, name in ["The lodger", "The lodger", "The lodger", "Edmund Thorne"] {
    tab.click("Meeting {index + 1}")
    expect names(tab)[1] == name
  }
}

test "typing 12 pins a question to chapter 12, and the counts follow" {
  tab = open_tab("/")
  tab.click(css("#chapter-3 .question .summary"))
  type_pin(tab, "12")
  tab.click("Done")
  expect tab.has_text(css("#chapter-12"), "second place at table")
  expect question_counts(tab) == [2, 4, 4, 4, 3]
}

test "any number that's typed pins a note to just that chapter, or leaves it if there's none" {
  set_time_limit(5m)
  (section, title) = each(("Notes", "Fog"), ("Notes", ""), ("Characters", "1 May"))
  var guide = Guide(Cover {}, 23, 2)
  for chapter in 1..=23 { guide.set_chapter_title(chapter, Passage(title)) }
  for chapter in [9, 15] {
    guide.pin(chapter, :character(0, Passage("")), "On {chapter}")
  }

  tab = open_with(guide)
  tab.click(section)
  tab.click(css(".summary", showing: "On 15"))
  var expected = 15

  // This goes through every number up to 30, in an order that jumps about.
  for number in List.filled_by(31, step => step * 12 % 31) + [111] {
    type_pin(tab, "{number}")
    if 1 <= number <= 23 { expected = number }
    expect (number, tab.value("Pinned to")) == (number, "{expected}")
    wait(1s)
  }
}

test "the arrow keys and the list go on working, before and after a number is typed" {
  tab = open_the_heirs_note()
  tab.press_in("Pinned to", "down")
  tab.press("down")
  expect tab.value("Pinned to") == "17"
  type_pin(tab, "2")
  tab.press("up")
  expect tab.value("Pinned to") == "1"
  type_pin(tab, "3")
  expect tab.value("Pinned to") == "3"
  tab.type("Pinned to", "20. Spring Tide")
  expect tab.count(css("#chapter-20 .note.open")) == 1
}

test "a number that isn't a chapter's is refused with a reason, and a pause begins a new number" {
  tab = open_the_heirs_note()
  type_pin(tab, "27")
  expect tab.value("Pinned to") == "15"
  expect tab.is_visible("There’s no chapter 27, so the note stays where it was.")
  for digit in ["1", "6"] {
    wait(2s)
    type_pin(tab, digit)
  }

  expect tab.count(css("#chapter-6 .note.open")) == 1 and tab.is_visible("Handout 2 of 5")
}
