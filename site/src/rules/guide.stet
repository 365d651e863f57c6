// The whole of what the librarian has entered, and every way in which it can change.
import json { Json }
import time

import ./cast { same_names }
import ./edition { Edition, Medium, Place }
import ./evenness { is_evenest }
import ./note { Note, Person, Subject, is_in_reading_order, pinned_between }
import ./passage { Passage }
import ./renumbering {
  choices_outlast_removal, choices_outlast_split, differ_only_in_choices, has_extra_chapter,
  notes_keep_their_meetings, stops_stay_or_become_gaps,
}
import ./schedule { Meeting, Schedule, is_split_at, lacks_only, moves_only_free_bookmarks }
import ./slip_promises { has_the_same_slips }

// What every reader knows before they open the book.
pub data Cover { title: Text = "", author: Text = "", group: Text = "" }

pub type Guide {
  pub cover: Cover,
  pub readonly chapter_titles: List<Passage>,
  pub readonly notes: List<Note> = [],
  pub readonly editions: List<Edition> = [],
  pub readonly schedule: Schedule,
  pub everyday_words: List<Text> = [],  // These are names too, but not when in lower case.
  next_id: Size = 0,
}
  // The last bookmark is at the end of the book, so some meeting reaches every note.
  claim @schedule.last_chapter() == @chapter_titles.size
  claim every note in @notes {
    1 <= note.chapter <= @chapter_titles.size and note.id < @next_id
  }
  // allow(slow-guard): a guide has a few hundred notes.
  claim every later in 0..@notes.size {
    every earlier in 0..later { @notes[earlier].id < @notes[later].id }
  }
  claim every edition in @editions { edition.places.size == @chapter_titles.size + 1 }
  claim every note in @notes { note.has_sound_choice(@schedule.meetings.size) }

pub Guide is Json

pub fn Guide.new(cover: Cover, chapter_count: Size, meeting_count: Size) -> Guide {
  require 1 <= meeting_count <= chapter_count

  Guide {
    cover,
    chapter_titles: List.filled(chapter_count, Passage("")),
    schedule: Schedule(chapter_count, meeting_count),
  }
}

pub fn Guide.chapter_count(self) -> Size { @chapter_titles.size }

pub fn Guide.meeting_count(self) -> Size { @schedule.meetings.size }

// Returns the notes up to a meeting's bookmark, in reading order. An empty one tells nothing.
pub fn Guide.known_at(self, meeting: Int) -> List<Note> {
  require 0 <= meeting < @meeting_count()
  claim is_in_reading_order(result)
  claim every note in result {
    @notes.has(note) and note.chapter <= @schedule.bookmark(meeting) and not note.is_empty()
  }

  claim every note in @notes {
    if note.chapter <= @schedule.bookmark(meeting) and not note.is_empty() { result.has(note) }
  }

  pinned_between(@notes, 1, @schedule.bookmark(meeting)).filter(note => not note.is_empty())
}

// Returns the meeting whose handout first has a note. A question waits for its chapter to be read,
// even if a ribbon has since left that beyond the meeting that she chose.
pub fn Guide.meeting_of(self, note: Note) -> Int {
  own = @schedule.meeting_for(note.chapter)
  max(own, note.put_off_to else own)
}

pub fn Guide.questions_at(self, meeting: Int) -> List<Note> {
  require 0 <= meeting < @meeting_count()
  claim every note in @notes {
    result.count(asked => asked.id == note.id)
      == Int(note.is_question() and @meeting_of(note) == meeting)
  }

  claim is_in_reading_order(result)

  first = @schedule.first_chapter(meeting)
  @known_at(meeting).filter(note => {
    note.is_question()
      and if note.chapter < first {
        note.put_off_to == meeting
      } else {
        not note.is_put_off_past(meeting)
      }
  })
}

pub fn Guide.set_chapter_title(edit self, chapter: Int, title: Passage) {
  claim identical(self, Guide { ..old self, chapter_titles: @chapter_titles })
  claim every index, before in old @chapter_titles {
    @chapter_titles[index] == if index + 1 == chapter { title } else { before }
  }

  @chapter_titles[chapter - 1] = title
}

// Makes room for a chapter with this number. The later ones keep their notes, pages and meetings.
pub fn Guide.insert_chapter(edit self, chapter: Int) {
  require 1 <= chapter <= @chapter_count() + 1
  claim has_extra_chapter(self, old self, chapter)
  claim notes_keep_their_meetings(self, old self)
  claim @chapter_titles[chapter - 1] == Passage("")
  claim every edition in @editions { edition.places[chapter - 1] is none }
  claim stops_stay_or_become_gaps(self, old self)

  @schedule.resize(@schedule.meeting_for(min(chapter, @chapter_count())), 1)
  @chapter_titles.insert(chapter - 1, Passage(""))
  @notes = @notes.map(note => note.renumbered(chapter, 1))
  for edit edition in @editions { edition.places.insert(chapter - 1, none) }
}

pub type WhyChapterStays = has_notes | fills_a_meeting

// A chapter's notes are never moved to a neighbour unasked, where they might be spoilers.
pub fn Guide.why_chapter_stays(self, chapter: Int) -> WhyChapterStays? {
  if @notes.any(note => note.chapter == chapter) { return :has_notes }
  if @schedule.has_spare_chapter(@schedule.meeting_for(chapter)) { none } else { :fills_a_meeting }
}

pub fn Guide.remove_chapter(edit self, chapter: Int) {
  require 1 <= chapter <= @chapter_count() and @why_chapter_stays(chapter) is none
  claim has_extra_chapter(old self, self, chapter)
  claim notes_keep_their_meetings(self, old self)

  @schedule.resize(@schedule.meeting_for(chapter), -1)
  _ = @chapter_titles.remove(chapter - 1)
  @notes = @notes.map(note => note.renumbered(chapter, -1))
  for edit edition in @editions { _ = edition.places.remove(chapter - 1) }
}

// Returns a person whom no note is about yet. Pin their first note before asking for another.
pub fn Guide.newcomer(self) -> Person { @next_id }

// Adds a note at the end of `notes`.
pub fn Guide.pin(edit self, chapter: Int, subject: Subject, text: Str = "") {
  require 1 <= chapter <= @chapter_count()
  claim @notes == old @notes + [Note { id: old @next_id, chapter, subject, text: Passage(text) }]

  @notes.push(Note { id: @next_id, chapter, subject, text: Passage(text) })
  @next_id += 1
}

// Replaces the note that has the same id, if it's still there.
pub fn Guide.revise(edit self, revised: Note) {
  require 1 <= revised.chapter <= @chapter_count() and revised.has_sound_choice(@meeting_count())
  claim @notes.size == old @notes.size and every index, note in old @notes {
    @notes[index] == if note.id == revised.id { revised } else { note }
  }

  index = @notes.find_where(note => note.id == revised.id) else return
  @notes[index] = revised
}

// Puts a question off to a later meeting, or cancels that if the meeting is its own.
pub fn Guide.ask_at(edit self, id: Int, meeting: Int) {
  require 0 <= meeting < @meeting_count() and @notes.all(note => {
    note.id != id or (note.subject is :question and note.chapter <= @schedule.bookmark(meeting))
  })

  claim identical(self, Guide { ..old self, notes: @notes })
  claim @notes.size == old @notes.size and every index, was in old @notes {
    now = @notes[index]
    if was.id == id {
      now == Note { ..was, put_off_to: now.put_off_to }
        and if meeting == @schedule.meeting_for(was.chapter) {
          now.put_off_to is none
        } else {
          now.put_off_to == meeting
        }
    } else {
      now == was
    }
  }

  claim has_the_same_slips(self, old self)

  index = @notes.find_where(note => note.id == id) else return
  is_own = @schedule.covers(meeting, @notes[index].chapter)
  @notes[index].put_off_to = if is_own { none } else { meeting }
  proof same_names(@notes, old @notes, 0)
}

pub fn Guide.unpin(edit self, id: Int) {
  claim every note: Note {
    @notes.has(note) == (note.id != id and (old @notes).has(note))
  }

  index = @notes.find_where(note => note.id == id) else return
  _ = @notes.remove(index)
}

pub fn Guide.add_edition(edit self, name: Str, medium: Medium) {
  // Even the first chapter starts out as a gap, since it needn't begin on page 1.
  claim every place in @editions[@editions.size - 1].places { place is none }
  claim @editions[@editions.size - 1].name == Passage(name)
  claim identical(@editions[..@editions.size - 1], (old @editions)[..])

  gap: Place? = none
  @editions.push(Edition {
    name: Passage(name),
    medium,
    places: List.filled(@chapter_count() + 1, gap),
  })
}

pub fn Guide.rename_edition(edit self, edition: Int, name: Passage) {
  claim identical(self, Guide { ..old self, editions: @editions })
  claim @editions.size == old @editions.size and every index, before in old @editions {
    @editions[index] == if index == edition { Edition { ..before, name } } else { before }
  }

  @editions[edition].name = name
}

pub fn Guide.remove_edition(edit self, edition: Int) {
  require 0 <= edition < @editions.size
  claim identical(@editions[..], (old @editions)[..edition] + (old @editions)[edition + 1..])

  _ = @editions.remove(edition)
}

pub fn Guide.set_start(edit self, edition: Int, chapter: Int, place: Place?) {
  // No other place is worked out from this one, in its own edition or another.
  claim @editions.size == old @editions.size and @chapter_count() == old @chapter_count()
  claim every index, before in old @editions {
    every row, was in before.places {
      @editions[index].places[row]
        == if index == edition and row + 1 == chapter { place } else { was }
    }
  }

  claim every index, before in old @editions { @editions[index].name == before.name }

  @editions[edition].places[chapter - 1] = place
}

pub fn Guide.move_bookmark(edit self, meeting: Int, chapter: Int) {
  claim identical(self, Guide { ..old self, schedule: @schedule })
  claim if 0 <= meeting < old @meeting_count()
      and (old @schedule).reach(meeting).0 <= chapter <= (old @schedule).reach(meeting).1 {
    @schedule.bookmark(meeting) == chapter
  }

  claim @meeting_count() == old @meeting_count() and every other, was in old @schedule.meetings {
    kept = @schedule.meetings[other]
    kept == if other == meeting { Meeting { ..was, bookmark: kept.bookmark } } else { was }
  }

  @schedule.move_bookmark(meeting, chapter)
}

pub fn Guide.set_held(edit self, meeting: Int, is_held: Bool) {
  claim identical(self, Guide { ..old self, schedule: @schedule })

  @schedule.set_held(meeting, is_held)
}

pub fn Guide.can_even_out_by(self, edition: Int) -> Bool {
  @editions.get(edition) is some(chosen) and chosen.first_place_to_check() is none
}

// Moves the bookmarks that aren't held, to share out an edition's pages or time as evenly as it
// can.
pub fn Guide.even_out(edit self, edition: Int) {
  claim identical(self, Guide { ..old self, schedule: @schedule })
  claim moves_only_free_bookmarks(@schedule.meetings, old @schedule.meetings)
  claim if old @can_even_out_by(edition) {
    is_evenest(@schedule.bookmarks(), (old @schedule).holds(), @editions[edition].all_places())
  } else {
    identical(self, old self)
  }

  if @can_even_out_by(edition) { @schedule.even_out(@editions[edition].all_places()) }
}

pub fn Guide.split_meeting(edit self, meeting: Int) {
  claim identical(self, Guide { ..old self, schedule: @schedule, notes: @notes })
  claim differ_only_in_choices(@notes, old @notes)
  claim @meeting_count() == old @meeting_count() + 1
  claim is_split_at(@schedule.meetings, old @schedule.meetings, meeting)
  claim choices_outlast_split(self, old self, meeting)

  @schedule.split(meeting)
  @notes = @notes.map(note => note.rescheduled(meeting + 1, 1))
}

pub fn Guide.remove_meeting(edit self, meeting: Int) {
  claim identical(self, Guide { ..old self, schedule: @schedule, notes: @notes })
  claim differ_only_in_choices(@notes, old @notes)
  claim @meeting_count() == old @meeting_count() - 1
  claim lacks_only(@schedule.meetings, old @schedule.meetings, meeting)
  claim choices_outlast_removal(self, old self, meeting)

  // The next meeting takes over this one's index, and so its choices. If there's no next, they go
  // back to the one before.
  first_to_move = if @schedule.is_last(meeting) { meeting } else { meeting + 1 }
  @schedule.remove(meeting)
  @notes = @notes.map(note => note.rescheduled(first_to_move, -1))
}

pub fn Guide.describe_meeting(edit self, meeting: Int, date: time.Date?, notice: Passage) {
  @schedule.describe(meeting, date, notice)
}
