import test_tabs { css, open_tab }

import ./helpers { bookmarks, drag_ribbon, names, on_sheet, questions, stops, whole_sheet }

with test_tabs

test "README.md's example goes as it's shown, from moving a ribbon to printing" {
  tab = open_tab("/")
  tab.click("Meeting 3")
  expect on_sheet(tab, ".where-to-stop h3") == ["Read chapters 11 to 14"]
  expect stops(tab)[0] == "page 273" and names(tab)[1] == "The lodger"
  drag_ribbon(tab, 3, 15.0)
  expect tab.texts(css(".news"))
    == ["Meeting 3 now stops after chapter 15. 1 question moved from meeting 4."]
  expect stops(tab)[0] == "page 298" and names(tab)[1] == "Edmund Thorne"
  expect questions(tab)[3].starts_with("When did you first suspect who the lodger was?")
  tab.click("1 thing to check")
  tab.click("Large print: chapter 11’s start is missing, and prints as a gap.")
  for key in ["3", "4", "6", "enter"] { tab.press(key) }
  expect tab.is_visible("Ready to print")
  tab.click("Print handout 3")
  tab.set_printing(true)
  expect tab.texts(css(".print-copy .start"))[2] == "from page 346"
}

test "the chosen handout is printed, and nothing of the editor is" {
  tab = open_tab("/")
  tab.click("Meeting 3")
  previewed = whole_sheet(tab)
  tab.click("Add a character note to chapter 11")
  expect tab.screen().contains("Edmund")
  tab.set_printing(true)
  expect tab.texts(css(".sheet")) == [previewed] and not tab.screen().contains("Edmund")
}

test "large type is printed larger" {
  tab = open_tab("/")
  heights = [0, 1].map(_ => {
    tab.set_printing(true)
    height = tab.bounding_box(css(".print-copy .author")).height
    tab.set_printing(false)
    tab.click("Large type")
    height
  })

  expect heights[1] > heights[0] * 1.4
}

test "on a phone a finger drags a ribbon, and every part of the editor fits" {
  set_time_limit(120s)
  tab = test_tabs.open_blank_tab()
  tab.add_touch_screen()
  tab.resize(390, 800)
  tab.visit("/")
  tab.finger_down("Bookmark for meeting 1", 15.0, 30.0)
  tab.finger_move(css("#book"), tab.bounding_box(css("#book")).width * 3.0 / 24.0, 70.0)
  tab.finger_up()
  expect bookmarks(tab)[0] == "3" and not tab.overflows_horizontally(css(".preview"))
  tab.tap("Edit the guide")
  for section in ["Notes", "Characters", "Editions", "Meetings", "Book"] {
    tab.tap(section)
    expect not tab.overflows_horizontally(css("html"))
      and not tab.overflows_horizontally(css(".panel"))
  }
}

test "what's typed in any field outlasts a reload, or turning the phone" {
  set_time_limit(5m)
  is_reloaded = each(true, false)
  tab = open_tab("/")
  for (section, field, text) in [
    ("Notes", "Title of chapter 5", "Marsh Lights"),
    ("Book", "Title", "Tides"),
    ("Book", "Author", "A Lady"),
    ("Book", "Library or group", "Mondays"),
    ("Meetings", "Notice for meeting 1", "Upstairs"),
    ("Editions", "Name of edition 2", "Folio"),
    ("Editions", "Hardback, chapter 6", "101"),
    ("Editions", "Audiobook, chapter 6", "3:07:05"),
  ] {
    tab.resize(844, 390)
    tab.click(section)
    tab.type(field, text)
    if is_reloaded { tab.reload() } else { tab.resize(390, 844) }
    tab.resize(844, 390)
    expect (field, whole_sheet(tab).contains(text)) == (field, true)
  }
}

test "nothing that's clicked or typed at random breaks the page" {
  set_time_limit(5m)
  open_tab("/").run_random_steps(150)
}
