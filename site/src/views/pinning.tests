import test_tabs { BrowserTab, css, open_tab, wait }

import ../reading { names }

with test_tabs

// `tab.type` would pick an option by its label, and press no keys.
fn type_pin(tab: BrowserTab, digits: Str) {
  tab.focus("Pinned to")
  for digit in digits.chars {
    tab.press("{digit}")
    wait(200ms)
  }
}

fn open_the_heirs_note() -> BrowserTab {
  tab = open_tab("/")
  tab.click(css("#chapter-15 .character .summary"))
  tab
}

test "typing 16 pins the heir to chapter 16, and no earlier handout names him" {
  tab = open_the_heirs_note()
  type_pin(tab, "16")
  tab.click("Done")
  expect tab.texts(css("#chapter-16 .summary b")).has("Edmund Thorne")
  for index, name in ["The lodger", "The lodger", "The lodger", "Edmund Thorne"] {
    tab.click("Meeting {index + 1}")
    expect names(tab)[1] == name
  }
}

test "typing 12 pins a question to chapter 12, and the counts follow" {
  tab = open_tab("/")
  tab.click(css("#chapter-3 .question .summary"))
  type_pin(tab, "12")
  tab.click("Done")
  expect tab.has_text(css("#chapter-12"), "second place at table")
  expect tab.texts(css(".band small")).map(text => "{text.words().list()[3]}")
    == ["2", "4", "4", "4", "3"]
}
