// Everything that's printed on the slip for one edition's copies. The view that draws a slip is
// given this value and never sees the guide.
import time

import ./edition { Amount, Edition, Medium, Place }
import ./guide { Cover, Guide }
import ./schedule { Schedule }
import ./slip_promises
import ./veil { Veil, Veiled }

pub data Slip { cover: Cover, edition: Veiled, medium: Medium, rows: List<Row> }

pub data Row {
  key number: Int,
  date: time.Date?,
  first_chapter: Int,
  last_chapter: Int,
  start: Place?,
  stop: Place?,
  amount: Amount?,
}

// A slip's reader hasn't read a word, so every name is still to come.
pub const chapters_read = 0

pub fn slip_veil(guide: Guide) -> Veil { Veil(guide.notes, chapters_read, guide.everyday_words) }

pub fn slip_for(guide: Guide, index: Int) -> Slip {
  require 0 <= index < guide.editions.size
  claim result.cover == guide.cover and result.medium == guide.editions[index].medium
  claim result.edition == slip_veil(guide).over(guide.editions[index].name)
  claim slip_promises.lists_every_meeting(result.rows, guide, guide.editions[index])

  edition = guide.editions[index]
  Slip {
    cover: guide.cover,
    edition: slip_veil(guide).over(edition.name),
    medium: edition.medium,
    rows: List.filled_by(
      guide.meeting_count(),
      meeting => row_for(edition, guide.schedule, meeting),
    ),
  }
}

fn row_for(edition: Edition, schedule: Schedule, meeting: Int) -> Row {
  (first, last) = (schedule.first_chapter(meeting), schedule.bookmark(meeting))
  Row {
    number: meeting + 1,
    date: schedule.meetings[meeting].date,
    first_chapter: first,
    last_chapter: last,
    start: edition.start_of(first),
    stop: edition.start_of(last + 1),
    amount: edition.amount_of(first, last),
  }
}
