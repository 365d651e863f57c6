import json
import random
import test_tabs { BrowserTab, css, open_tab }

import ../helpers { open_file }
import ../rules/guide { Cover, Guide }

with test_tabs

// Saves a guide, cuts its last 20 characters off and reloads. Returns what's left of it.
fn damage(tab: BrowserTab) -> Text {
  tab.type("Title of chapter 1", "My own work")
  saved = tab.stored(:unsent, "guide") else panic("the guide wasn't saved")
  damaged = saved[..saved.size - 20]
  tab.store(:unsent, "guide", damaged)
  tab.reload()
  damaged
}

test "a saved guide that can't be read is reported" {
  tab = open_tab("/")
  tab.store(:unsent, "guide", "damaged")
  expect tab.has_text(css(".alert"), "can’t be read")
}

test "the warning about a guide that can't be read outlasts an edit and a reload" {
  tab = open_tab("/")
  _ = damage(tab)
  expect tab.count(css(".alert")) == 1
  tab.type("Title of chapter 5", "M")
  expect tab.count(css(".alert")) == 1
  tab.reload()
  expect tab.count(css(".alert")) == 1
}

test "the old text downloads as it was stored, and discarding it spares the guide that's open" {
  tab = open_tab("/")
  damaged = damage(tab)
  tab.type("Title of chapter 5", "Marsh Lights")
  tab.reload()
  expect offered(tab) == [damaged]
  tab.click("Discard the old text")
  tab.click("Discard it")
  expect tab.count(css(".alert")) == 0
  tab.reload()
  expect tab.count(css(".alert")) == 0 and tab.value("Title of chapter 5") == "Marsh Lights"
}

test "discarding also spares a guide that's open but was never saved over the old text" {
  is_full = each(true, false)
  tab = open_tab("/")
  if is_full { _ = damage(tab) }
  tab.set_storage_full(is_full)
  tab.type("Title of chapter 5", "Marsh Lights")
  tab.set_storage_full(false)
  if not is_full {
    tab.store(:unsent, "guide", "damaged while the page was open")
  }

  tab.click("Discard the old text")
  tab.click("Discard it")
  expect tab.value("Title of chapter 5") == "Marsh Lights"
  tab.reload()
  expect tab.count(css(".alert")) == 0 and tab.value("Title of chapter 5") == "Marsh Lights"
}

test "only the text that she was asked about goes, whatever another tab does meanwhile" {
  tab = open_tab("/")
  _ = damage(tab)
  tab.click("Discard the old text")
  other = open_tab("/")
  other.type("Title of chapter 5", "Marsh Lights")
  other.store(:unsent, "guide", "damaged again")
  tab.click("Discard it")
  expect offered(tab) == ["damaged again"] and offered(other) == ["damaged again"]
}

test "a tab that has failed to save still tells of new damage" {
  tab = open_tab("/")
  tab.set_storage_full(true)
  tab.type("Title of chapter 5", "M")
  tab.store(:unsent, "guide", "damaged")
  expect offered(tab) == ["damaged"]
}

table Damage | text: Str {
  cut_short  | `{"cover":{"title":"Zoë’s`
  not_json   | " one\r\ntwo "
  empty      | ""
}

type Step =
  | damage(Damage)
  | type_a_title
  | undo
  | reload
  | open_a_guide
  | fill_storage(Bool)
  | change_tabs
  | discard(is_confirmed: Bool)

// Downloads what each warning offers.
fn offered(tab: BrowserTab) -> List<Text> {
  List.filled_by(tab.count(css(".alert")), index => {
    tab.click(css(".alert:nth-child({index + 1}) button", text: "Download the old text"))
    tab.downloads().last()?.text() else panic("nothing was downloaded")
  })
}

const steps: List<Step> = Damage.all.map(kind => Step.damage(kind))
  + [:type_a_title, :undo, :reload, :open_a_guide, :change_tabs]
  + [:fill_storage(true), :fill_storage(false), :discard(true), :discard(false)]

// Opening a tab is slow, so this draws a few long runs in place of hundreds of short ones.
test "whatever she does, each unreadable text can be downloaded until she discards that one" {
  set_time_limit(5m)
  first = each(Damage.cut_short, Damage.not_json, Damage.empty)
  var dice = random.new(u64(Int(first)))
  var tabs = [open_tab("/"), open_tab("/")], kept: List<Text> = [first.text]
  var run = steps + steps + steps
  dice.shuffle(edit run)
  tabs[0].store(:unsent, "guide", first.text)
  for count, step in run {
    tab = copy tabs[0]
    match step {
      :damage(kind) => {
        // The page has to move any earlier damage aside, or it's this test that would erase it.
        if tab.stored(:unsent, "guide") is some(text) and kept.has(text) {
          tab.set_storage_full(false)
          tab.reload()
          tab.type("Title of chapter 1", "{count}")
        }

        tab.store(:unsent, "guide", kind.text)
        if not kept.has(kind.text) { kept.push(kind.text) }
      }
      :type_a_title => tab.type("Title of chapter 1", "{count}")
      :undo => if not tab.is_disabled("Undo") { tab.click("Undo") }
      :reload => tab.reload()
      :open_a_guide => {
        open_file(tab, "guide.json", json.encode(Guide(Cover { title: "Book {count}" }, 1, 1)))
        tab.click("Open it")
      }
      :fill_storage(is_full) => tab.set_storage_full(is_full)
      :change_tabs => tabs.swap(0, 1)
      :discard(is_confirmed) => if offered(tab).first() is some(text) {
        tab.click(css(".alert:first-child button", text: "Discard the old text"))
        tab.click(if is_confirmed { "Discard it" } else { "Cancel" })
        if is_confirmed { kept.retain(other => other != text) }
      }
    }

    test_tabs.wait(2s)
    expect offered(tabs[0]).sorted() == kept.sorted()
  }
}
