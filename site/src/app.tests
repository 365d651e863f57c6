import test_tabs { css, open_tab }

import ./reading { whole_sheet }

with test_tabs

test "the chosen handout is printed, and nothing of the editor is" {
  tab = open_tab("/")
  tab.click("Meeting 3")
  previewed = whole_sheet(tab)
  tab.click("Add a character note to chapter 11")
  expect tab.screen().contains("Edmund")
  tab.set_printing(true)
  expect tab.texts(css(".sheet")) == [previewed] and not tab.screen().contains("Edmund")
}

test "large type is printed larger" {
  tab = open_tab("/")
  heights = [0, 1].map(_ => {
    tab.set_printing(true)
    height = tab.bounding_box(css(".paper .author")).height
    tab.set_printing(false)
    tab.click("Large type")
    height
  })

  expect heights[1] > heights[0] * 1.4
}
