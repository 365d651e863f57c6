import test_tabs { css, open_tab }

import ../helpers { on_sheet, stops }

with test_tabs

test "a page that's entered reaches the handout, and one that's cleared leaves a gap" {
  tab = open_tab("/")
  tab.click("Editions")
  expect tab.value("Hardback, chapter 6") == "99" and tab.value("Audiobook, chapter 2") == "0:36:54"
  tab.type("Hardback, chapter 6", "101")
  expect stops(tab)[0] == "page 99"
  tab.press("enter")
  expect tab.is_focused("Hardback, chapter 7")
  tab.type("Paperback, chapter 6", "")
  tab.type("Audiobook, chapter 6", "3:07:05")
  tab.press("enter")
  expect stops(tab) == ["page 101", "page not known", "page 176", "3:07:05"]
  expect tab.texts(css(".edition .badge")) == ["1 gap", "2 gaps"]
}

test "a page that's typed is kept without Enter" {
  tab = open_tab("/")
  tab.click("Editions")
  tab.type("Hardback, chapter 6", "101")
  tab.reload()
  expect stops(tab)[0] == "page 101"
}

test "a page that's being typed never goes to another edition, or over a pasted column" {
  (tab, other) = (open_tab("/"), open_tab("/"))
  tab.click("Editions")
  other.click("Editions")
  tab.type("Hardback, chapter 6", "101")
  other.click("Remove Hardback")
  tab.press("enter")
  expect stops(tab) == ["page 117", "page 176", "3:13:35"]
  expect tab.value("Paperback, chapter 6") == "117"

  tab.type("Paperback, chapter 6", "1")
  tab.paste("Paperback, chapter 6", "120\n140")
  tab.reload()
  expect stops(tab)[0] == "page 120"
}

test "a mistyped place is refused with a reason, and one that runs backward is marked" {
  tab = open_tab("/")
  tab.click("Editions")
  tab.type("Audiobook, chapter 6", "3:13")
  tab.press("enter")
  expect tab.is_visible("“3:13” wasn’t entered. Write hours, minutes and seconds, such as 2:15:00.")
  expect tab.value("Audiobook, chapter 6") == "3:13:35" and tab.is_focused("Audiobook, chapter 6")
  expect tab.count(css("[aria-invalid=true]")) == 0
  tab.type("Hardback, chapter 6", "9")
  tab.press("enter")
  expect tab.attribute("Hardback, chapter 6", "aria-invalid") == "true"
}

test "a new edition is all gaps until a column is pasted, whose blank lines stay gaps" {
  tab = open_tab("/")
  tab.click("Editions")
  tab.click("Add a printed edition")
  tab.type("Name of edition 5", "Folio")
  expect stops(tab)[4] == "page not known"
  tab.paste("Folio, chapter 2", "20\n30\n\n50\n60\n")
  expect stops(tab)[4] == "page 60" and on_sheet(tab, ".start")[4] == "from page not known"
  expect tab.value("Folio, chapter 4") == ""
}

test "a paste that's wrong anywhere changes nothing" {
  tab = open_tab("/")
  tab.click("Editions")
  for (pasted, reason) in [("1\ntwo\n3", "“two”"), ("1\t2\n3\t4", "one column")] {
    tab.paste("Hardback, chapter 2", pasted)
    expect tab.has_text(css(".toasts"), reason)
  }

  tab.paste("Hardback, chapter 2", "7\n".repeat(25))
  expect tab.is_visible("That’s 25 rows, with room for only 24.") and tab.is_disabled("Undo")
}

test "the other editions keep their own pages when one is removed" {
  tab = open_tab("/")
  tab.click("Editions")
  tab.click("Remove Paperback")
  expect on_sheet(tab, ".stretches dt") == ["Hardback", "Large print", "Audiobook"]
  expect stops(tab) == ["page 99", "page 176", "3:13:35"]
  expect tab.value("Large print, chapter 6") == "176"
}

test "the table's rows and columns are named for their chapters and editions" {
  tab = open_tab("/")
  tab.click("Editions")
  expect tab.texts(css("#places thead th"))
    == ["Chapter", "Hardback", "Paperback", "Large print", "Audiobook"]
  expect tab.texts(css("#places tr:has(#place-0-6) > :first-child")) == ["6. Samphire"]
}

test "a later name in an edition's name is blanked, and pointed out" {
  tab = open_tab("/")
  tab.click("Editions")
  tab.type("Name of edition 2", "Edmund cover")
  expect on_sheet(tab, ".stretches dt")[1] == "——— cover"
  tab.click("2 things to check")
  tab.click("“Edmund” isn’t known yet, so it’s blanked in the name of edition 2.")
  expect tab.is_focused("Name of edition 2")

  // Readers learn the name next time, and not before.
  tab.click("Meeting 3")
  expect on_sheet(tab, ".next-stops dt")[1] == "——— cover, stop at"
  tab.click("Meeting 4")
  expect on_sheet(tab, ".stretches dt")[1] == "Edmund cover"
}
