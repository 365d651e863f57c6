// The guide as it's saved in this browser.
import json
import storage

import ../rules/guide { Guide }
import ../sample { sample_guide }
import ./undoing { Origin }

pub const guide_key = "guide"

// The history is forgotten when another tab saves, or Undo would erase what that tab has done.
live slot = storage.slot(
  guide_key,
  sample_guide(),
  area: :unsent,
  on.outside_change: undoing.forget_history(),
)

pub live saved = @slot.value
pub live is_unreadable = @slot.is_unreadable

// An edit with no origin is a step of its own for Undo.
pub fn change(make_change: pure fn(edit Guide), origin: Origin? = none) {
  before = copy @saved
  @slot.change(make_change)
  if @saved != before { undoing.record_edit(before, origin) }
}

// This is only for Undo and Redo, since it adds nothing to the history.
pub fn restore(take version: Guide) { @slot.set(version) }

// A slot that has failed to save stops following what's stored, so then we look for ourselves.
pub fn holds_unreadable_text() -> Bool {
  if not @slot.has_failed { return @is_unreadable }
  Storage.get(:unsent, guide_key) is some(text) and json.try_decode<Guide>(text) is none
}

pub fn save_if_missing() {
  if Storage.get(:unsent, guide_key) is none { @slot.set(copy @saved) }
}
