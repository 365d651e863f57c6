import test_tabs { css, open_tab }

import ../reading { amounts }

with test_tabs

const gap = "amount not known"

test "each meeting shows its amount in the edition that she plans by, the first by default" {
  tab = open_tab("/")
  expect amounts(tab) == ["96 pages", "97 pages", "77 pages", "104 pages", "101 pages"]
  tab.type("Plan by", "Large print")
  expect amounts(tab) == ["169 pages", gap, gap, "183 pages", "177 pages"]
  tab.type("Plan by", "Audiobook")
  expect amounts(tab) == ["3 h 13 min", "3 h 15 min", "2 h 35 min", "3 h 29 min", "3 h 23 min"]
  tab.click("Meetings")
  expect tab.texts(css(".meeting header .muted"))[2] == "chapters 11 to 14 · 2 h 35 min"
  expect tab.is_disabled("Undo")
}

test "she goes on planning by the same edition as others come and go" {
  tab = open_tab("/")
  tab.type("Plan by", "Large print")
  tab.click("Editions")
  tab.type("Name of edition 3", "Big print")
  tab.click("Remove Hardback")
  expect amounts(tab)[0] == "169 pages"
  tab.click("Undo")
  expect amounts(tab)[0] == "169 pages"
  tab.click("Remove Big print")
  expect amounts(tab)[0] == "96 pages"
  for name in ["Hardback", "Paperback", "Audiobook"] { tab.click("Remove {name}") }
  expect amounts(tab).is_empty() and not tab.is_visible("Plan by")
}

test "another guide is planned by its first edition" {
  tab = open_tab("/")
  tab.type("Plan by", "Audiobook")
  tab.click("New guide")
  tab.click("Use the sample")
  expect amounts(tab)[0] == "96 pages"
}
