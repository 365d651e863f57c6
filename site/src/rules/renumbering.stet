// What Guide claims of inserting or removing a chapter or a meeting.
import ./guide { Guide }
import ./note { Note }
import ./schedule { Meeting }

// `longer` is `shorter` with one more chapter, numbered `extra`, that has no notes. Every other
// chapter has the same title, notes, places and meeting in both.
pub spec fn has_extra_chapter(longer: Guide, shorter: Guide, extra: Int) -> Bool {
  keeps_titles = is_without(shorter.chapter_titles, longer.chapter_titles, extra - 1)
  keeps_notes = longer.notes.size == shorter.notes.size and every index, note in shorter.notes {
    twin = longer.notes[index]
    twin.chapter == number_beside(extra, note.chapter)
      and twin == Note { ..note, chapter: twin.chapter }
  }

  keeps_places = longer.editions.size == shorter.editions.size
    and every index, edition in shorter.editions {
      twin = longer.editions[index]
      twin.name == edition.name
        and twin.medium == edition.medium
        and is_without(edition.places, twin.places, extra - 1)
    }

  keeps_meetings = longer.meeting_count() == shorter.meeting_count()
    and every index, meeting in shorter.schedule.meetings {
      twin = longer.schedule.meetings[index]
      twin.date == meeting.date
        and twin.notice == meeting.notice
        and twin.is_held == meeting.is_held
        and every chapter in 1..=shorter.chapter_count() {
          (chapter <= meeting.bookmark) == (number_beside(extra, chapter) <= twin.bookmark)
        }
    }

  keeps_titles
    and keeps_notes
    and keeps_places
    and keeps_meetings
    and longer.cover == shorter.cover
    and longer.everyday_words == shorter.everyday_words
}

// The number that a chapter has once the extra one is there too.
spec fn number_beside(extra: Int, chapter: Int) -> Int {
  if chapter < extra { chapter } else { chapter + 1 }
}

spec fn is_without<T: Exact>(fewer: [T], all: [T], index: Int) -> Bool {
  0 <= index < all.size and identical(fewer, all[..index] + all[index + 1..])
}

// However the chapters are numbered, no meeting learns of a note sooner or later than it did.
pub spec fn notes_keep_their_meetings(now: Guide, before: Guide) -> Bool {
  now.notes.size == before.notes.size
    and now.meeting_count() == before.meeting_count()
    and every index, note in before.notes {
      every meeting in 0..before.meeting_count() {
        (now.notes[index].chapter <= now.schedule.bookmark(meeting))
          == (note.chapter <= before.schedule.bookmark(meeting))
      }
    }
}

// The notes are as they were, apart from which meetings the questions are put off to. No choice is
// made or canceled.
pub spec fn differ_only_in_choices(now: [Note], before: [Note]) -> Bool {
  now.size == before.size and every index, was in before {
    choice = now[index].put_off_to
    now[index] == Note { ..was, put_off_to: choice }
      and (choice is none) == (was.put_off_to is none)
  }
}

// Each choice stays with its meeting, or with the half of it that keeps the date and notice.
pub spec fn choices_outlast_split(now: Guide, before: Guide, split: Int) -> Bool {
  every index, note in before.notes {
    if note.put_off_to is some(was) {
      now.notes[index].put_off_to is some(chosen)
        and chosen == was + Int(was > split)
        and is_same_occasion(now.schedule.meetings[chosen], before.schedule.meetings[was])
    }
  }
}

// Each choice stays with its meeting, or passes to the one that takes that meeting's chapters.
pub spec fn choices_outlast_removal(now: Guide, before: Guide, removed: Int) -> Bool {
  every index, note in before.notes {
    if note.put_off_to is some(was) {
      now.notes[index].put_off_to is some(chosen)
        and if was == removed {
          now.schedule.covers(chosen, before.schedule.bookmark(removed))
        } else {
          chosen == was - Int(was > removed)
            and is_same_occasion(now.schedule.meetings[chosen], before.schedule.meetings[was])
        }
    }
  }
}

spec fn is_same_occasion(one: Meeting, other: Meeting) -> Bool {
  one.date == other.date and one.notice == other.notice
}

// No reader is sent to a different page or time.
pub spec fn stops_stay_or_become_gaps(now: Guide, before: Guide) -> Bool {
  now.editions.size == before.editions.size
    and now.meeting_count() == before.meeting_count()
    and every index, edition in before.editions {
      every meeting in 0..before.meeting_count() {
        stop = now.editions[index].places[now.schedule.bookmark(meeting)]
        stop is none or stop == edition.places[before.schedule.bookmark(meeting)]
      }
    }
}
