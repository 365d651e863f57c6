// Saved guides that couldn't be read. Such a text stays under the guide's own key until the next
// save, when the slot copies it to "guide.unread", or to "guide.unread.2" and so on if that's
// taken.
import storage
import widgets/dialog

import ./store

// These are sorted, so that they don't change places when the slot moves one.
pub var texts: List<Text> = []

live other_tabs = storage.watch(store.guide_key, on.outside_change: look_again())

task follow_saves {
  restart on store.saved, store.is_unreadable

  look_again()
}

fn look_again() {
  var found = List<Text>()
  for key in unread_keys() {
    if Storage.get(:unsent, key) is some(text) and not found.has(text) { found.push(text) }
  }

  @texts = found.sorted()
}

fn unread_keys() -> List<Text> {
  Storage.keys(:unsent).filter(key => {
    key.starts_with("{store.guide_key}.unread")
      or (key == store.guide_key and store.holds_unreadable_text())
  })
}

pub fn download(text: Str) {
  Files.download(Files.from_bytes("Unreadable guide.json", "application/json", text))
}

pub action ask_to_discard(text: Text) {
  skip if running

  is_confirmed = await dialog.confirm(
    "Discard the old text?",
    detail: "Undo can’t bring it back, so download it first if you may need it. The guide that’s here now stays as it is.",
    accept: "Discard it",
    is_destructive: true,
  )
  if is_confirmed { discard(text) }
}

// The open guide may not yet have been saved over the old text. Saving it can make the slot copy
// that text once more.
fn discard(text: Str) {
  erase(text)
  store.save_if_missing()
  erase(text)
  look_again()
}

// The text may have moved to another key while she was deciding.
pub fn erase(text: Str) {
  for key in unread_keys() {
    if Storage.get(:unsent, key) == text { _ = Storage.set(:unsent, key, none) }
  }
}
