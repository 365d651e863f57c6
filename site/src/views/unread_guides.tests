import json
import test_tabs { BrowserTab, css, open_tab }

import ../opening { open_file }
import ../rules/guide { Cover, Guide }

with test_tabs

// Saves a guide, cuts its last 20 characters off and reloads. Returns what's left of it.
fn damage(tab: BrowserTab) -> Text {
  tab.type("Title of chapter 1", "My own work")
  saved = tab.stored(:unsent, "guide") else panic("the guide wasn't saved")
  damaged = saved[..saved.size - 20]
  tab.store(:unsent, "guide", damaged)
  tab.reload()
  damaged
}

test "the warning about a guide that can't be read outlasts an edit and a reload" {
  tab = open_tab("/")
  _ = damage(tab)
  expect tab.count(css(".alert")) == 1
  tab.type("Title of chapter 5", "M")
  expect tab.count(css(".alert")) == 1
  tab.reload()
  expect tab.count(css(".alert")) == 1
}

table Damage | text: Str {
  cut_short  | `{"cover":{"title":"Zoë’s`
  not_json   | " one\r\ntwo "
  empty      | ""
}

type Step =
  | damage(Damage)
  | type_a_title
  | undo
  | reload
  | open_a_guide
  | fill_storage(Bool)
  | change_tabs
  | discard(is_confirmed: Bool)

// Downloads what each warning offers.
fn offered(tab: BrowserTab) -> List<Text> {
  List.filled_by(tab.count(css(".alert")), index => {
    tab.click(css(".alert:nth-child({index + 1}) button", text: "Download the old text"))
    tab.downloads().last()?.text() else panic("nothing was downloaded")
  })
}

test "whatever she does, each unreadable text can be downloaded until she discards that one" (
  first: Damage,
  steps: [Step; 6],
) {
  set_time_limit(5m)
  var tabs = [open_tab("/"), open_tab("/")], kept: List<Text> = [first.text]
  tabs[0].store(:unsent, "guide", first.text)
  for count, step in steps {
    tab = copy tabs[0]
    match step {
      :damage(kind) => {
        // Text that's overwritten from outside, before the page has copied it, is beyond saving.
        tab.set_storage_full(false)
        tab.type("Title of chapter 1", "Before damage {count}")
        tab.store(:unsent, "guide", kind.text)
        if not kept.has(kind.text) { kept.push(kind.text) }
      }
      :type_a_title => tab.type("Title of chapter 1", "Title {count}")
      :undo => if not tab.is_disabled("Undo") { tab.click("Undo") }
      :reload => tab.reload()
      :open_a_guide => {
        open_file(tab, "guide.json", json.encode(Guide(Cover { title: "Book {count}" }, 1, 1)))
        tab.click("Open it")
      }
      :fill_storage(is_full) => tab.set_storage_full(is_full)
      :change_tabs => tabs.swap(0, 1)
      :discard(is_confirmed) => if offered(tab).first() is some(text) {
        tab.click(css(".alert:first-child button", text: "Discard the old text"))
        tab.click(if is_confirmed { "Discard it" } else { "Cancel" })
        if is_confirmed { kept.retain(other => other != text) }
      }
    }

    test_tabs.wait(2s)
    expect offered(tabs[0]).sorted() == kept.sorted()
  }
}
