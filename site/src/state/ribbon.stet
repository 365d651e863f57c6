// Moving a bookmark. A drag is only previewed until it's dropped, so it's one step to undo, and one
// that's interrupted changes nothing.
import ../rules/guide { Guide }
import ./store

data Move { meeting: Int, from: Int, to: Int }

var lifted: Move? = none
var last_dropped: Move? = none

pub live previewed = with_move(store.saved, @lifted)
pub live lifted_meeting = @lifted?.meeting
pub live news = describe(if @lifted is none { @last_dropped } else { @lifted }, @previewed)

pub fn lift(meeting: Int) {
  bookmark = store.saved.schedule.bookmark(meeting)
  @lifted = Move { meeting, from: bookmark, to: bookmark }
}

pub fn slide_to(chapter: Int) {
  move = copy (@lifted else return)
  if not move.applies_to(store.saved) { return cancel() }
  (lowest, highest) = store.saved.schedule.reach(move.meeting)
  @lifted = Move { ..move, to: chapter.clamp(lowest, highest) }
}

pub fn drop() {
  move = @lifted.take() else return
  store.change(guide => guide = with_move(guide, move))
  @last_dropped = move
}

pub fn cancel() { @lifted = none }

pub fn forget_last_move() { @last_dropped = none }

// Undo, or another tab, may have changed the meetings since the ribbon was lifted.
fn Move.applies_to(self, guide: Guide) -> Bool {
  guide.schedule.meetings.get(@meeting)?.bookmark == @from
}

fn with_move(take guide: Guide, move: Move?) -> Guide {
  if move is some(it) and it.applies_to(guide) { guide.move_bookmark(it.meeting, it.to) }
  guide
}

// Says where the move has passed questions, for as long as the bookmark stays where it was put.
fn describe(latest: Move?, guide: Guide) -> Text? {
  Move { meeting, from, to } = try latest
  if from == to or guide.schedule.meetings.get(meeting)?.bookmark != to { return none }
  passed = guide.notes.count(it => {
    is_crossed = min(from, to) < it.chapter <= max(from, to)
    it.is_question() and is_crossed and not it.is_put_off_past(meeting)
  })

  way = if to > from { "from" } else { "to" }
  questions = match passed {
    0 => "No questions moved."
    else => "{passed.with_noun("question", "questions")} moved {way} meeting {meeting + 2}."
  }

  "Meeting {meeting + 1} now stops after chapter {to}. {questions}"
}
