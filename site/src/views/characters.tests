import test_tabs { css, open_tab }

import ../helpers { questions }

with test_tabs

test "each character's story shows how much of it the chosen meeting knows" {
  tab = open_tab("/")
  tab.click("Characters")
  expect tab.texts(css(".story h2")).last() == "The gentleman from Halifax → Silas Dunnock"
  expect tab.texts(css(".story header small")).last() == "Not met by meeting 1"
  tab.click("Meeting 3")
  expect tab.texts(css(".story header small")).last() == "“The gentleman from Halifax” at meeting 3"
  expect tab.texts(css(".unread .number")).sorted()
    == ["ch. 15", "ch. 16", "ch. 17", "ch. 18", "ch. 19", "ch. 21", "ch. 24"]
}

test "a name that's also a word is blanked until it's listed as an everyday one" {
  tab = open_tab("/")
  tab.click("Add a question to chapter 5")
  tab.type("What to ask", "Does Dunnock hear the dunnock sing?")
  expect questions(tab).last() == "Does ——— hear the ——— sing?"
  tab.click("It’s an everyday word")
  expect questions(tab).last() == "Does ——— hear the dunnock sing?"
  expect tab.texts(css(".name-warning span")) == [
    "“Dunnock” isn’t known by meeting 1, so it prints as a blank.",
    "“Judith Pell” isn’t known by meeting 2, so it prints as a blank.",
  ]
  tab.click("Characters")
  tab.click(css(".chip-remove"))
  expect questions(tab).last() == "Does ——— hear the ——— sing?"
}
