import test_tabs { BrowserTab, css, open_tab }

with test_tabs

// Saves a guide, cuts its last 20 characters off and reloads. Returns what's left of it.
fn damage(tab: BrowserTab) -> Text {
  tab.type("Title of chapter 1", "My own work")
  saved = tab.stored(:unsent, "guide") else panic("the guide wasn't saved")
  damaged = saved[..saved.size - 20]
  tab.store(:unsent, "guide", damaged)
  tab.reload()
  damaged
}

test "the warning about a guide that can't be read outlasts an edit and a reload" {
  tab = open_tab("/")
  _ = damage(tab)
  expect tab.count(css(".alert")) == 1
  tab.type("Title of chapter 5", "M")
  expect tab.count(css(".alert")) == 1
  tab.reload()
  expect tab.count(css(".alert")) == 1
}
