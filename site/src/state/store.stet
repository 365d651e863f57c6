// The guide as it's saved in this browser, and its history for Undo.
import json
import storage
import extra/undo { History }

import ../rules/guide { Guide }
import ../sample { sample_guide }

pub const guide_key = "guide"

var history = History<Guide>.new(max_steps: 200)

// A run of typing in one field is one step to undo. This names that field, or is empty.
var last_field = ""

live slot =
  storage.slot(guide_key, sample_guide(), area: :unsent, on.outside_change: forget_history())

pub live saved = @slot.value
pub live is_unreadable = @slot.is_unreadable
pub live can_undo = @history.can_undo()
pub live can_redo = @history.can_redo()

pub fn change(make_change: pure fn(edit Guide), field: Str = "") {
  before = copy @saved
  @slot.change(make_change)
  if @saved == before { return }
  if field.is_empty() or field != @last_field { @history.record(before) }
  @last_field = field
}

// A slot that has failed to save stops following what's stored, so then we look for ourselves.
pub fn holds_unreadable_text() -> Bool {
  if not @slot.has_failed { return @is_unreadable }
  Storage.get(:unsent, guide_key) is some(text) and json.try_decode<Guide>(text) is none
}

pub fn save_if_missing() {
  if Storage.get(:unsent, guide_key) is none { @slot.set(copy @saved) }
}

pub fn end_step() { @last_field = "" }

pub fn step_back() {
  var restored = copy @saved
  if @history.undo(edit restored) { @slot.set(restored) }
  end_step()
}

pub fn step_forward() {
  var restored = copy @saved
  if @history.redo(edit restored) { @slot.set(restored) }
  end_step()
}

// Undo would otherwise erase what another tab has done.
fn forget_history() {
  @history.clear()
  end_step()
}
