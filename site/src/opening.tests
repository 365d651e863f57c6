// How the page tests give the page a guide.
import test_tabs { BrowserTab, css }

pub fn open_file(tab: BrowserTab, name: Str, text: Str) {
  tab.add_file(name, "application/json", text.bytes)
  tab.type(css("input[type=file]"), name)
}
