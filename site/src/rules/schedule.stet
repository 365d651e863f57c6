// The meetings, and the bookmarks that share the book's chapters out among them. Chapters are
// numbered from 1, as they are in the book, and a meeting is known by its index.
import json { Json }
import time

import ./edition { Place }
import ./evening { evenest_bookmarks }
import ./evenness { is_evenest }
import ./passage { Passage }

pub data Meeting {
  bookmark: Int,  // The number of the last chapter to read for this meeting.
  date: time.Date? = none,
  notice: Passage = Passage(""),
  is_held: Bool = false,  // Evening out the reading leaves a held bookmark where it is.
}

pub Meeting is Json { omits_defaults = true }

pub type Schedule { pub readonly meetings: List<Meeting> }
  claim @meetings.size >= 1
  // Every meeting has at least one chapter to itself.
  claim every meeting in @meetings { meeting.bookmark >= 1 }
  // allow(slow-guard): a group has a few dozen meetings at most.
  claim every later in 0..@meetings.size {
    every earlier in 0..later { @meetings[earlier].bookmark < @meetings[later].bookmark }
  }
  // The last bookmark never moves, so there's nothing to hold.
  claim not @meetings[@meetings.size - 1].is_held

pub Schedule is Json

// Shares the chapters out as evenly as they'll go.
pub fn Schedule.new(chapter_count: Int, meeting_count: Int) -> Schedule {
  require 1 <= meeting_count <= chapter_count
  claim result.meetings.size == meeting_count and result.last_chapter() == chapter_count

  Schedule {
    meetings: List.filled_by(meeting_count, index => {
      Meeting { bookmark: (index + 1) * chapter_count / meeting_count }
    }),
  }
}

pub fn Schedule.last_chapter(self) -> Int { @meetings[@meetings.size - 1].bookmark }

pub fn Schedule.bookmark(self, meeting: Int) -> Int { @meetings[meeting].bookmark }

pub fn Schedule.first_chapter(self, meeting: Int) -> Int {
  if meeting == 0 { 1 } else { @bookmark(meeting - 1) + 1 }
}

pub fn Schedule.covers(self, meeting: Int, chapter: Int) -> Bool {
  @first_chapter(meeting) <= chapter <= @bookmark(meeting)
}

// Returns the one meeting that a chapter is read for.
pub fn Schedule.meeting_for(self, chapter: Int) -> Int {
  require 1 <= chapter <= @last_chapter()
  claim 0 <= result < @meetings.size
  claim every meeting in 0..@meetings.size { @covers(meeting, chapter) == (meeting == result) }

  @meetings.find_where(meeting => chapter <= meeting.bookmark) else panic("past the last bookmark")
}

// Returns the first and the last chapter that a meeting's bookmark can move to. The final bookmark
// stays at the end of the book, or the questions after it would belong to no meeting.
pub fn Schedule.reach(self, meeting: Int) -> (Int, Int) {
  if @is_last(meeting) { return (@last_chapter(), @last_chapter()) }
  (@first_chapter(meeting), @bookmark(meeting + 1) - 1)
}

// Moves a bookmark as near to the chapter as its neighbours allow.
pub fn Schedule.move_bookmark(edit self, meeting: Int, chapter: Int) {
  require 0 <= meeting < @meetings.size
  claim @meetings.size == old @meetings.size and @last_chapter() == old @last_chapter()
  claim if (old self).reach(meeting).0 <= chapter <= (old self).reach(meeting).1 {
    @bookmark(meeting) == chapter
  }

  claim every other in 0..@meetings.size {
    other == meeting or @meetings[other] == (old @meetings)[other]
  }

  (lowest, highest) = @reach(meeting)
  @meetings[meeting].bookmark = chapter.clamp(lowest, highest)
}

pub fn Schedule.describe(edit self, meeting: Int, date: time.Date?, notice: Passage) {
  require 0 <= meeting < @meetings.size
  claim @last_chapter() == old @last_chapter()
  claim @meetings.size == old @meetings.size and every index, before in old @meetings {
    @meetings[index] == if index == meeting { Meeting { ..before, date, notice } } else { before }
  }

  @meetings[meeting] = Meeting { ..@meetings[meeting], date, notice }
}

pub fn Schedule.is_last(self, meeting: Int) -> Bool { meeting == @meetings.size - 1 }

pub fn Schedule.set_held(edit self, meeting: Int, is_held: Bool) {
  require 0 <= meeting < @meetings.size - 1
  claim @last_chapter() == old @last_chapter()
  claim @meetings.size == old @meetings.size and every index, before in old @meetings {
    @meetings[index] == if index == meeting { Meeting { ..before, is_held } } else { before }
  }

  @meetings[meeting].is_held = is_held
}

// `places` has the start of each chapter, and then the end of the book.
pub fn Schedule.even_out(edit self, places: [Place]) {
  require places.size == @last_chapter() + 1
  claim @last_chapter() == old @last_chapter()
    and moves_only_free_bookmarks(@meetings, old @meetings)
  claim is_evenest(@bookmarks(), (old self).holds(), places)

  bookmarks = evenest_bookmarks(places, @holds())
  @meetings = List.filled_by(@meetings.size, index => {
    Meeting { ..@meetings[index], bookmark: bookmarks[index] }
  })
}

// The meetings keep their number, dates, notices and holds, and no held bookmark moves.
pub spec fn moves_only_free_bookmarks(now: [Meeting], before: [Meeting]) -> Bool {
  now.size == before.size and every index, was in before {
    now[index] == if was.is_held { was } else { Meeting { ..was, bookmark: now[index].bookmark } }
  }
}

pub spec fn Schedule.bookmarks(self) -> [Int] { @meetings.map(it => it.bookmark) }

pub fn Schedule.holds(self) -> List<Int?> {
  claim result.size == @meetings.size and every index, meeting in @meetings {
    if meeting.is_held { result[index] == meeting.bookmark } else { result[index] is none }
  }

  @meetings.map(it => if it.is_held { it.bookmark } else { none })
}

pub fn Schedule.has_spare_chapter(self, meeting: Int) -> Bool {
  @first_chapter(meeting) < @bookmark(meeting)
}

// Gives the second half of a meeting's chapters to a new meeting that follows it.
pub fn Schedule.split(edit self, meeting: Int) {
  require 0 <= meeting < @meetings.size and @has_spare_chapter(meeting)
  claim @meetings.size == old @meetings.size + 1 and @last_chapter() == old @last_chapter()
  claim is_split_at(@meetings, old @meetings, meeting)

  (first, last) = (@first_chapter(meeting), @bookmark(meeting))
  is_held = replace(edit @meetings[meeting].is_held, false)
  @meetings[meeting].bookmark = first + (last - first) / 2
  @meetings.insert(meeting + 1, Meeting { bookmark: last, is_held })
}

// Every meeting keeps its date and notice, and all but the one that's split keep their bookmarks.
// A hold stays with the old stop.
pub spec fn is_split_at(now: [Meeting], before: [Meeting], meeting: Int) -> Bool {
  now.size == before.size + 1 and every index, was in before {
    if index == meeting {
      now[index].date == was.date
        and now[index].notice == was.notice
        and not now[index].is_held
        and now[index + 1] == Meeting { bookmark: was.bookmark, is_held: was.is_held }
    } else {
      now[index + Int(index > meeting)] == was
    }
  }
}

// The meeting's chapters go to the next one, or to the one before if there's no next.
pub fn Schedule.remove(edit self, meeting: Int) {
  require 0 <= meeting < @meetings.size and @meetings.size > 1
  claim @meetings.size == old @meetings.size - 1 and @last_chapter() == old @last_chapter()
  claim lacks_only(@meetings, old @meetings, meeting)

  end = @last_chapter()
  _ = @meetings.remove(meeting)
  @meetings[@meetings.size - 1].bookmark = end
  @meetings[@meetings.size - 1].is_held = false
}

// The other meetings keep their dates and notices, and all but the last keep their bookmarks and
// holds.
pub spec fn lacks_only(now: [Meeting], before: [Meeting], meeting: Int) -> Bool {
  now.size == before.size - 1 and every index, kept in now {
    was = before[index + Int(index >= meeting)]
    kept.date == was.date and kept.notice == was.notice and (kept == was or index == now.size - 1)
  }
}

// Gives a meeting one chapter more or one fewer, and the later meetings as many as they had.
pub fn Schedule.resize(edit self, meeting: Int, change: Int) {
  require 0 <= meeting < @meetings.size
  require change == 1 or (change == -1 and @has_spare_chapter(meeting))
  claim @meetings.size == old @meetings.size
  claim every index in 0..@meetings.size {
    @bookmark(index) == (old self).bookmark(index) + if index < meeting { 0 } else { change }
  }

  claim every index, before in old @meetings {
    @meetings[index] == Meeting { ..before, bookmark: @bookmark(index) }
  }

  @meetings = List.filled_by(@meetings.size, index => {
    shift = if index < meeting { 0 } else { change }
    Meeting { ..@meetings[index], bookmark: @bookmark(index) + shift }
  })
}
