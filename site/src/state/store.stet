// The guide as it's saved in this browser, and its history for Undo.
import json
import storage
import extra/undo { History }

import ../rules/guide { Guide }
import ../sample { sample_guide }

pub const guide_key = "guide"

// A guide as it once was. The Undo button passes over one from midway through a step, where Ctrl+Z
// stops.
data Version { guide: Guide, is_midway: Bool }

pub type Direction = back | forward

var history = History<Version>.new(max_steps: 200)
var is_midway = false

// A run of typing in one field is one step to undo. This names that field, or is empty.
var last_field = ""

// A field such as a note has several boxes, and Ctrl+Z takes back the typing in one at a time.
pub var last_box: Text? = none

live slot =
  storage.slot(guide_key, sample_guide(), area: :unsent, on.outside_change: forget_history())

pub live saved = @slot.value
pub live is_unreadable = @slot.is_unreadable
pub live can_undo = @history.can_undo()
pub live can_redo = @history.can_redo()

pub fn change(make_change: pure fn(edit Guide), field: Str = "", box: Str = "") {
  before = copy @saved
  @slot.change(make_change)
  if @saved == before { return }
  is_same_step = not field.is_empty() and field == @last_field
  if not is_same_step or box != @last_box {
    @history.record(Version { guide: before, is_midway: is_same_step })
  }

  @is_midway = false
  @last_field = field
  @last_box = box
}

// A slot that has failed to save stops following what's stored, so then we look for ourselves.
pub fn holds_unreadable_text() -> Bool {
  if not @slot.has_failed { return @is_unreadable }
  Storage.get(:unsent, guide_key) is some(text) and json.try_decode<Guide>(text) is none
}

pub fn save_if_missing() {
  if Storage.get(:unsent, guide_key) is none { @slot.set(copy @saved) }
}

pub fn end_step() { @last_field = "" }

pub fn end_typing() { @last_box = none }

// Takes back the latest change, or puts it back. Returns false if there's none.
pub fn move(direction: Direction) -> Bool {
  var version = Version { guide: @saved, is_midway: @is_midway }
  end_step()
  has_moved = match direction {
    :back => @history.undo(edit version)
    :forward => @history.redo(edit version)
  }

  if not has_moved { return false }
  @is_midway = version.is_midway
  @slot.set(version.guide)
  true
}

pub fn step(direction: Direction) {
  while move(direction) and @is_midway {}
}

// Undo would otherwise erase what another tab has done.
fn forget_history() {
  @history.clear()
  end_step()
}
