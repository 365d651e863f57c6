// The guide's history, and what one press takes back. Redo puts back just as much.
//
// - Ctrl+Z takes back one change. That's a run of edits in one box, or a paste, or any other edit.
// - The Undo button takes back one step. That's a run of changes to one note, or to one meeting's
//   date and notice, or else a single change.
import extra/undo { History }

import ../rules/guide { Guide }
import ./store

pub type Direction = back | forward

// Where an edit was made, if it may be one of a run.
pub type Origin =
  | book_title
  | author
  | group
  | chapter_title(chapter: Int)
  | edition_name(edition: Int)
  | meeting(index: Int, box: MeetingBox)
  | note(NotePart)  // Only one note is open at a time, and closing it ends the step.

pub type MeetingBox = date | notice
pub type NotePart = adding | name | words | speaker | chapter | discarding

// What an edit shares with the one before it.
type Bond = same_change | same_step | nothing

fn bond_between(last: Origin?, next: Origin?) -> Bond {
  (some(one), some(other)) = (last, next) else return :nothing
  if one == other { return :same_change }
  match (one, other) {
    // A note that's closed empty is thrown away as part of the change that emptied it.
    (:note(_), :note(:discarding)) => :same_change
    (:note(_), :note(_)) => :same_step
    (:meeting(index, _), :meeting(other_index, _)) if index == other_index => :same_step
    else => :nothing
  }
}

// The guide as it was between two changes, which may be midway through a step.
data Version { guide: Guide, is_midway: Bool }

var history = History<Version>.new(max_steps: 200)
var is_midway = false  // This is said of the guide as it is now.
var last_origin: Origin? = none
var has_change_ended = false

pub live can_undo = @history.can_undo()
pub live can_redo = @history.can_redo()

pub fn record_edit(take before: Guide, origin: Origin?) {
  bond = bond_between(@last_origin, origin)
  if bond != :same_change or @has_change_ended {
    @history.record(Version { guide: before, is_midway: bond != :nothing })
  }

  @is_midway = false
  @last_origin = origin
  @has_change_ended = false
}

// The next edit begins a new change, even in the same box.
pub fn end_change() { @has_change_ended = true }

// The next edit begins a new step, even in the same box.
pub fn end_step() { @last_origin = none }

pub fn forget_history() {
  @history.clear()
  end_step()
}

pub fn press_button(direction: Direction) {
  while go_one_change(direction) and @is_midway {}
}

// Returns false if there's no change to take back, or to put back.
pub fn go_one_change(direction: Direction) -> Bool {
  var version = Version { guide: store.saved, is_midway: @is_midway }
  end_step()
  has_gone = match direction {
    :back => @history.undo(edit version)
    :forward => @history.redo(edit version)
  }

  if not has_gone { return false }
  @is_midway = version.is_midway
  store.restore(version.guide)
  true
}
