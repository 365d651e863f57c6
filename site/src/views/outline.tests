import test_tabs { css, open_tab }

test "the outline has each note under its chapter, and a line at each bookmark" with test_tabs {
  tab = open_tab("/")
  expect tab.texts(css("#chapter-13 .summary b")) == ["The lodger", "Quotation"]
  expect tab.texts(css("#chapter-15 .summary b")) == ["Edmund Thorne", "Question"]
  tab.press_in("Bookmark for meeting 3", "right")
  expect tab.count(css(".bookmark")) == 5 and tab.count(css(".chapter.unread")) == 9
  expect tab.texts(css("#chapter-15 + .bookmark.chosen b")) == ["Meeting 3 stops here"]
}
