import test_tabs { BrowserTab, css, open_tab }

import ../helpers { on_sheet, print_on, pull_ribbon, store_guide, whole_sheet }
import ../rules/guide { Guide }
import ../rules/passage { Passage, Piece }
import ../sample { sample_guide }

with test_tabs

fn open_slip(edition: Str) -> BrowserTab {
  tab = open_tab("/")
  tab.click("Slips")
  tab.type("Slip for", edition)
  tab
}

fn rows(tab: BrowserTab) -> List<Text> {
  cells = on_sheet(tab, "tbody :is(th, td)")
  List.filled_by(cells.size / 5, row => cells[5 * row..5 * row + 5].join(" | "))
}

test "the hardback's slip has the cover, its own name and a row for each meeting" {
  tab = open_tab("/")
  tab.click("Slips")
  expect on_sheet(tab, "header > *")
    == ["Quay Street Library · Thursday Readers", "The Lamps of Saltmere", "by Winifred Ashgrove"]
  expect on_sheet(tab, ".copy p") == [
    "Hardback",
    "Each stop is where the next chapter begins. For the last meeting, read to the end of the book.",
  ]
  expect rows(tab) == [
    "1 Jan 14, 2027 | 1 to 5 | page 3 | page 99 | 96 pages",
    "2 Jan 21, 2027 | 6 to 10 | page 99 | page 196 | 97 pages",
    "3 Jan 28, 2027 | 11 to 14 | page 196 | page 273 | 77 pages",
    "4 Feb 4, 2027 | 15 to 19 | page 273 | page 377 | 104 pages",
    "5 Feb 11, 2027 | 20 to 24 | page 377 | page 478 | 101 pages",
  ]
  expect tab.is_visible("Print slip for Hardback") and tab.is_visible("Ready to print")
  tab.type("Slip for", "Audiobook")
  expect rows(tab)[0] == "1 Jan 14, 2027 | 1 to 5 | 0:00:42 | 3:13:35 | 3 h 13 min"
}

test "a slip follows the ribbons and the meetings" {
  tab = open_slip("Hardback")
  pull_ribbon(tab, 1, 2.0)
  expect rows(tab)[0] == "1 Jan 14, 2027 | 1 to 2 | page 3 | page 40 | 37 pages"
  tab.pointer_up()
  tab.click("Meetings")
  tab.click("Split meeting 1")
  expect rows(tab)[1] == "2 | 2 | page 21 | page 40 | 19 pages"
}

test "a slip's gaps are dotted lines, and things to check that lead to their fields" {
  tab = open_slip("Large print")
  expect rows(tab)[1..3] == [
    "2 Jan 21, 2027 | 6 to 10 | page 176 | page not known | not known",
    "3 Jan 28, 2027 | 11 to 14 | page not known | page 482 | not known",
  ]
  expect tab.count(css(".preview .gap")) == 4
  tab.click("1 thing to check")
  tab.click("Large print: chapter 11’s start is missing, and prints as a gap.")
  expect tab.is_focused("Large print, chapter 11")
  tab.type("Large print, chapter 11", "175")
  tab.press("enter")
  expect rows(tab)[1] == "2 Jan 21, 2027 | 6 to 10 | page 176 | page 175 | not known"
  tab.click("1 thing to check")
  expect tab.texts(css(".concern")) == ["Large print: chapter 11’s start is out of order."]
}

test "printing all gives four slips and no handout, with nothing of the story" {
  tab = open_slip("All editions")
  expect tab.is_visible("Print all 4 slips") and tab.is_visible("1 thing to check")
  previewed = on_sheet(tab, "")
  tab.set_printing(true)
  expect tab.texts(css(".sheet")) == previewed and previewed.size == 4
  expect tab.texts(css(".edition-name")) == ["Hardback", "Paperback", "Large print", "Audiobook"]
  guide = sample_guide()
  printed = tab.screen()
  for word in ["lodger", "kettle"] { expect not printed.contains(word) }
  for title in guide.chapter_titles { expect not printed.contains(title.text) }
  for note in guide.notes { expect not printed.contains(note.text.text) }
}

test "turning to a meeting, a chapter or a note brings back the handout" {
  target = each("Handouts", "Meeting 1", "Go to chapter 2", "Add a question to chapter 1")
  tab = open_slip("Paperback")
  tab.click(target)
  expect whole_sheet(tab).contains("kettle") and tab.is_visible("Print handout 1")
}

test "a slip stays with its edition, and with no editions there are no slips" {
  tab = open_slip("Paperback")
  tab.click("Editions")
  tab.click("Remove Hardback")
  expect on_sheet(tab, ".edition-name") == ["Paperback"]
  for name in ["Paperback", "Large print", "Audiobook"] { tab.click("Remove {name}") }
  expect tab.is_disabled("Slips") and tab.is_visible("Print handout 1")
}

fn twelve_meetings() -> Guide {
  var guide = sample_guide()
  for meeting in [4, 3, 2, 1, 0, 0, 3] { guide.split_meeting(meeting) }
  first = copy guide.schedule.meetings[0]
  for meeting in 0..12 { guide.describe_meeting(meeting, first.date, first.notice) }
  guide
}

// Inside the margins, A4 is the narrower paper and US Letter is the shorter.
const letter_height = 903.0

test "twelve meetings fit on a page, and large type is larger but no wider" {
  set_time_limit(120s)
  tab = open_slip("Audiobook")
  store_guide(tab, twelve_meetings())
  expect rows(tab).size == 12
  print_on(tab, :a4)
  ordinary = tab.bounding_box(css(".sheet")).height
  expect ordinary <= letter_height
  tab.set_printing(false)
  tab.click("Large type")
  tab.set_printing(true)
  expect tab.bounding_box(css(".sheet")).height > ordinary * 1.4
  expect not tab.overflows_horizontally(css(".sheet"))
}

test "a slip and the planner fit a phone, in either size of type" {
  set_time_limit(120s)
  tab = open_slip("All editions")
  tab.resize(360, 800)
  for _ in 0..2 {
    for part in ["html", ".preview", ".planner"] {
      expect not tab.overflows_horizontally(css(part))
    }

    tab.click("Large type")
  }
}

fn name_on_slip(tab: BrowserTab) -> Text { on_sheet(tab, ".edition-name").join("") }

test "a name that every handout prints is blanked on the slip, until she allows it" {
  set_time_limit(120s)
  tab = open_tab("/")
  tab.click("Editions")
  tab.type("Name of edition 2", "Film cover with Nell")
  for number in 1..=5 {
    tab.click("Meeting {number}")
    expect on_sheet(tab, ".stretches dt")[1] == "Film cover with Nell"
  }

  tab.click("Slips")
  tab.type("Slip for", "Film cover with Nell")
  expect name_on_slip(tab) == "Film cover with ———"
  tab.click("1 thing to check")
  tab.click("“Nell” isn’t known yet, so it’s blanked in the name of edition 2.")
  expect tab.is_focused("Name of edition 2")
  expect tab.texts(css(".name-warning span"))
    == ["“Nell” isn’t known before the book is begun, so it prints as a blank on the slip."]
  tab.click("Print it here")
  expect name_on_slip(tab) == "Film cover with Nell" and tab.is_visible("Ready to print")
  tab.type("Name of edition 2", "Film cover with Nell Garrity")
  expect name_on_slip(tab) == "Film cover with ———" and not tab.is_visible("Print it here")
  expect tab.is_visible("A whole name can’t be allowed.")
}

test "a blank on both the slip and a handout is listed once, and allowed on both" {
  tab = open_slip("Hardback")
  tab.click("Editions")
  tab.type("Name of edition 1", "Judith cover")
  expect tab.texts(css(".name-warning span"))
    == ["“Judith” isn’t known by meeting 1, so it prints as a blank."]
  tab.click("Print it here")
  expect name_on_slip(tab) == "Judith cover"
  tab.click("Handouts")
  expect on_sheet(tab, ".stretches dt")[0] == "Judith cover"
}

test "an allowed word is blanked on the slip once it's part of a whole name" {
  var guide = sample_guide()
  guide.rename_edition(0, Passage("Nell Gwyn cover").allowing(Piece { start: 0, words: "Nell" }))
  guide.pin(1, :character(guide.newcomer(), Passage("Nell Gwyn")))
  tab = open_slip("Hardback")
  store_guide(tab, guide)
  tab.click("Editions")
  expect name_on_slip(tab) == "——— cover"
  expect tab.texts(css(".name-warning span"))[1]
    == "You allowed “Nell” here, but it’s blanked on the slip with the rest of a name."
}
