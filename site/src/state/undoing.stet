// What one press of Undo takes back. Redo puts back just as much.
//
// A change is a run of edits in one box, or a paste, or any other edit. A step is a run of changes
// to one note, or to one meeting's date and notice, or else a single change.
//
// The Undo button takes back the latest step. Ctrl+Z takes back the first of these that there is:
//
// 1. Typing in a dialog, or an everyday word that's being written. The browser does that.
// 2. Half a date, which can't be put back.
// 3. A page or a time that hasn't been entered.
// 4. The latest change. The browser mustn't do that, since it knows only of typing. It would pass
//    over a paste or a new chapter, and take back something earlier.
import page
import extra/undo { History }
import widgets/shortcuts { Command }

import ../rules/guide { Guide }
import ./drafts
import ./store

pub type Direction = back | forward

// Where an edit was made, if it may be one of a run.
pub type Origin =
  | book_title
  | author
  | group
  | chapter_title(chapter: Int)
  | edition_name(edition: Int)
  | meeting(index: Int, box: MeetingBox)
  | note(NotePart)  // Only one note is open at a time, and closing it ends the step.

pub type MeetingBox = date | notice
pub type NotePart = adding | name | words | speaker | chapter | discarding

// What an edit shares with the one before it.
type Bond = same_change | same_step | nothing

fn bond_between(last: Origin?, next: Origin?) -> Bond {
  (some(one), some(other)) = (last, next) else return :nothing
  if one == other { return :same_change }
  match (one, other) {
    // A note that's closed empty is thrown away as part of the change that emptied it.
    (:note(_), :note(:discarding)) => :same_change
    (:note(_), :note(_)) => :same_step
    (:meeting(index, _), :meeting(other_index, _)) if index == other_index => :same_step
    else => :nothing
  }
}

// The guide as it was between two changes, which may be midway through a step.
data Version { guide: Guide, is_midway: Bool }

var history = History<Version>.new(max_steps: 200)
var is_midway = false  // This is said of the guide as it is now.
var last_origin: Origin? = none
var has_change_ended = false

pub live can_undo = @history.can_undo()
pub live can_redo = @history.can_redo()

const commands = [
  Command { id: Direction.back, label: "Undo", keys: "mod+z" },
  Command { id: Direction.forward, label: "Redo", keys: "mod+shift+z" },
  Command { id: Direction.forward, label: "Redo", keys: "mod+y" },
]

pub fn press_button(direction: Direction) {
  while go_one_change(direction) and @is_midway {}
}

// This hears every key on the page, except those in a dialog.
pub fn press_key(key: KeyEvent) {
  direction = commands.first_where(it => it.keys == shortcuts.keys_of(key))?.id else return
  if drafts.has_word() or (direction == :forward and drafts.can_put_back_word()) { return }
  key.prevent_default()
  if drafts.half_dated_meeting() is some(meeting) {
    if direction == :back { drafts.show_date_again(meeting) }
  } else {
    go_one_place_or_change(direction)
  }
}

// The browser's own Undo comes as an input to a box, from its menus or from a key we left it.
pub fn replace_browsers_undo(input: TextEvent) {
  direction: Direction = match input.input_type {
    "historyUndo" => :back
    "historyRedo" => :forward
    else => return
  }

  input.prevent_default()

  // She couldn't see what became of the guide behind a dialog.
  if not page.exists("dialog[open]") { go_one_place_or_change(direction) }
}

// A box whose typing the browser is to undo passes each `beforeinput` to this.
pub fn keep_browsers_undo(input: TextEvent) { input.stop_propagation() }

fn go_one_place_or_change(direction: Direction) {
  // A new place goes into the history, from where it can be put back after she has left its box.
  if direction == :back and drafts.has_new_place() { drafts.enter_place() }
  match direction {
    :back if drafts.has_place() => drafts.withdraw_place()
    :forward if drafts.has_place() => {}  // Nothing comes after what she's typing now.
    :forward if drafts.can_put_back_place() => drafts.put_back_place()
    else => _ = go_one_change(direction)
  }
}

// Returns false if there's no change to take back, or to put back.
fn go_one_change(direction: Direction) -> Bool {
  var version = Version { guide: store.saved, is_midway: @is_midway }
  end_step()
  has_gone = match direction {
    :back => @history.undo(edit version)
    :forward => @history.redo(edit version)
  }

  if not has_gone { return false }
  @is_midway = version.is_midway
  store.restore(version.guide)
  true
}

pub fn record_edit(take before: Guide, origin: Origin?) {
  bond = bond_between(@last_origin, origin)
  if bond != :same_change or @has_change_ended {
    @history.record(Version { guide: before, is_midway: bond != :nothing })
  }

  @is_midway = false
  @last_origin = origin
  @has_change_ended = false
}

// The next edit begins a new change, even in the same box.
pub fn end_change() { @has_change_ended = true }

// The next edit begins a new step, even in the same box.
pub fn end_step() { @last_origin = none }

pub fn forget_history() {
  @history.clear()
  end_step()
}
