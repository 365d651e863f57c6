import test_tabs { BrowserTab, css, open_tab }

import ../helpers { names, on_sheet, stops, whole_sheet }

with test_tabs

// The first handout gives this place for next time.
const large_print_gap = "Large print: chapter 11’s start is missing, and prints as a gap."

test "a gap in next time is a thing to check, and leads to its field" {
  tab = open_tab("/")
  tab.click("1 thing to check")
  tab.click(large_print_gap)
  expect tab.is_focused("Large print, chapter 11")
  tab.type("Large print, chapter 11", "346")
  tab.press("enter")
  expect tab.is_visible("Ready to print")
}

test "each thing to check leads to its field, until the handout is ready" {
  tab = open_tab("/")
  tab.click("Meeting 2")
  tab.click("2 things to check")
  expect tab.texts(css(".concern")) == [
    "Large print: chapter 11’s start is missing, and prints as a gap.",
    "“Judith Pell” isn’t known yet, so it’s blanked in a note on chapter 9.",
  ]
  tab.click(css(".concern", showing: "Large print"))
  expect tab.is_focused("Large print, chapter 11")
  tab.type("Large print, chapter 11", "346")
  tab.press("enter")
  tab.click("1 thing to check")
  tab.click(css(".concern"))
  expect tab.is_focused("What to ask")
  tab.type("What to ask", "Who hid the letter?")
  expect tab.is_visible("Ready to print") and stops(tab)[2] == "page 346"
}

test "a stop that's too large, and names in the notice and the title, are pointed out" {
  tab = open_tab("/")
  tab.type("Title of chapter 5", "Judith")
  tab.click("Meetings")
  tab.type("Notice for meeting 1", "Silas")
  tab.click("Editions")
  tab.type("Hardback, chapter 6", "990")
  tab.press("enter")
  tab.click("4 things to check")
  expect tab.texts(css(".concern")) == [
    "Hardback: chapter 6’s start is out of order.",
    large_print_gap,
    "“Silas” isn’t known yet, so it’s blanked in the notice.",
    "“Judith” isn’t known yet, so it’s blanked in the title of chapter 5.",
  ]
}

test "an earlier meeting's slip is pointed out only if it's printed again" {
  tab = open_tab("/")
  tab.click(css("#chapter-4 .summary"))
  tab.type("What a reader now knows", "He hires Silas.")
  tab.click("Meeting 3")
  tab.click("2 things to check")
  expect tab.texts(css(".concern")) == [
    "Large print: chapter 11’s start is missing, and prints as a gap.",
    "“Silas” isn’t known yet, so it’s blanked in a note on chapter 4.",
  ]
}

test "a later name that's written into an early one is blanked or pointed out" {
  tab = open_tab("/")
  tab.click(css("#chapter-1 .summary", showing: "The lodger"))
  tab.type("Name from this chapter on", "The lodger (Edmund)")
  expect names(tab)[1] == "The lodger (———)" and not whole_sheet(tab).contains("Edmund")
  expect tab.texts(css("#chapter-1 .name-warning span"))
    == ["“Edmund” isn’t known by meeting 1, so it prints as a blank."]

  tab.type("Name from this chapter on", "Edmund Smith")
  expect names(tab)[1] == "Edmund Smith" and tab.is_visible("1 thing to check")
  expect tab.texts(css("#chapter-1 .name-warning span"))
    == ["“Edmund” is part of a later name too. It prints, since readers know it from this one."]

  tab.type("Name from this chapter on", "The lodger Edmund")
  tab.click("2 things to check")
  expect tab.texts(css(".concern")) == [
    large_print_gap,
    "“Edmund” is part of a later name, but prints because a name on chapter 1 has it.",
  ]
}

fn open_with_hardback(chapter: Int, pages: [Int]) -> BrowserTab {
  tab = open_tab("/")
  tab.click("Editions")
  tab.click("Remove Large print")
  tab.paste("Hardback, chapter {chapter}", pages.map(page => "{page}").join("\n"))
  tab
}

fn to_check(tab: BrowserTab) -> List<Text> {
  tab.click(css(".to-check"))
  listed = tab.texts(css(".concern"))
  tab.press("escape")
  listed
}

fn out_of_order(chapters: [Int]) -> List<Text> {
  chapters.map(chapter => "Hardback: chapter {chapter}’s start is out of order.")
}

test "a handout that runs into a second volume lists the places where the pages start again" {
  tab = open_with_hardback(13, [1, 18, 36, 61, 75, 94, 119, 140, 157, 182, 204, 225, 241])
  tab.click("Meeting 3")
  expect stops(tab)[0] == "page 36" and on_sheet(tab, ".start")[0] == "from page 196"
  expect tab.is_visible("2 things to check") and to_check(tab) == out_of_order([12, 13])
  tab.click("Meeting 2")
  expect tab.is_visible("3 things to check")
  tab.click("Meeting 4")
  expect tab.is_visible("Ready to print")
}

test "a first handout that stops before it starts lists the same places as the slip" {
  tab = open_with_hardback(1, [203, 221])
  expect tab.is_visible("2 things to check") and to_check(tab) == out_of_order([2, 3])
  tab.click("Slips")
  expect to_check(tab) == out_of_order([2, 3])
}
