import json

import ./handout { handout_for }
import ./proofreading { concerns_for }

fn small_guide() -> Guide {
  var guide = Guide(Cover { title: "Tides" }, 4, 2)
  guide.pin(3, :character(guide.newcomer(), Passage("Ann")), "Rows the ferry.")
  guide.pin(1, :quotation(none), "Mind the mud.")
  guide.add_edition("Hardback", :print)
  guide.set_start(0, 2, 17)
  guide
}

test "a note is revised and unpinned by its id, and a newcomer is never someone who has gone" {
  var guide = small_guide()
  guide.unpin(0)
  guide.revise(Note { id: 1, chapter: 4, subject: :question, text: Passage("Why?") })
  guide.revise(Note { id: 0, chapter: 2, subject: :question, text: Passage("This one has gone.") })
  expect guide.notes == [Note { id: 1, chapter: 4, subject: :question, text: Passage("Why?") }]
  expect guide.newcomer() == 2
}

expect small_guide().editions[0].places == [none, 17, none, none, none]
expect json.try_decode<Guide>(json.encode(small_guide())) == small_guide()

test "a guide that was saved before blanks could be overruled opens with nothing allowed or held" {
  older = `{"cover":{"title":"Tides","author":"","group":""},`
    + `"chapter_titles":["","Ann Rows","",""],`
    + `"notes":[{"id":0,"chapter":3,"subject":{"character":[0,"Ann"]},"text":"Rows the ferry."},`
    + `{"id":1,"chapter":1,"subject":{"quotation":null},"text":"Mind the mud."}],`
    + `"editions":[{"name":"Hardback","medium":"print","places":[null,17,null,null,null]}],`
    + `"schedule":{"meetings":[{"bookmark":2,"notice":"Ask Ann"},{"bookmark":4,"notice":""}]},`
    + `"everyday_words":[],"next_id":2}`
  var guide = small_guide()
  guide.set_chapter_title(2, Passage("Ann Rows"))
  guide.describe_meeting(0, none, Passage("Ask Ann"))
  expect json.try_decode<Guide>(older) == guide and json.encode(guide) == older
  expect json.try_decode<Guide>(older.replace(`,"notice":""`, "")) == guide
  without_text = json.decode<Guide>(older.replace(`,"text":"Mind the mud."`, ""))
  expect without_text.notes[1].text == Passage("")
}

test "a saved guide that breaks a rule isn't read" {
  (good, bad) = each(
    (`"chapter":3`, `"chapter":5`),
    (`"chapter":1`, `"chapter":0`),
    (`"bookmark":4`, `"bookmark":3`),
    (`"bookmark":2`, `"bookmark":4`),
    (`"bookmark":4`, `"bookmark":4,"is_held":true`),
    (`"id":1`, `"id":0`),
    (`null,17,`, `17,`),
    (`17`, `-17`),
  )
  saved = json.encode(small_guide())
  expect saved.contains(good)
  expect json.try_decode<Guide>(saved.replace(good, bad)) is none
}

test "a saved choice isn't read unless it puts a question off to a meeting that there is" {
  (good, bad) = each(
    (`"put_off_to":1`, `"put_off_to":2`),
    (`"put_off_to":1`, `"put_off_to":-1`),
    (`"question"`, `{"quotation":null}`),
  )
  var guide = small_guide()
  guide.pin(1, :question, "Why?")
  guide.ask_at(2, 1)
  saved = json.encode(guide)
  expect saved.contains(good) and json.try_decode<Guide>(saved) == guide
  expect json.try_decode<Guide>(saved.replace(good, bad)) is none
}

// Four meetings read two chapters each, and there's a question on chapter 3, put off to the third.
fn with_a_choice() -> Guide {
  var guide = Guide(Cover {}, 8, 4)
  guide.pin(3, :question, "Why?")
  guide.ask_at(0, 2)
  guide
}

fn counts(guide: Guide) -> List<Int> {
  List.filled_by(guide.meeting_count(), meeting => Int(guide.questions_at(meeting).size))
}

test "a choice stays with its meeting when any is split" {
  (split, asked) = each((0, 3), (1, 3), (2, 2), (3, 2))
  var guide = with_a_choice()
  guide.split_meeting(split)
  expect counts(guide) == List.filled_by(5, meeting => Int(meeting == asked))
}

test "a choice stays with its meeting, or passes to the one that takes its chapters" {
  (chosen, removed, asked) = each((2, 0, 1), (2, 1, 1), (2, 2, 2), (2, 3, 2), (3, 2, 2), (3, 3, 2))
  var guide = with_a_choice()
  guide.ask_at(0, chosen)
  guide.remove_meeting(removed)
  expect counts(guide) == List.filled_by(3, meeting => Int(meeting == asked))
}

test "a question waits for its chapter while that's beyond the chosen meeting, and then goes back" {
  var guide = with_a_choice()
  guide.revise(Note { ..guide.notes[0], chapter: 4 })
  for meeting in 0..3 { guide.move_bookmark(meeting, meeting + 1) }
  expect counts(guide) == [0, 0, 0, 1]
  guide.move_bookmark(2, 6)
  guide.move_bookmark(1, 4)
  expect counts(guide) == [0, 0, 1, 0]
}

test "choosing a question's own meeting cancels the choice, so it follows its chapter again" {
  var guide = with_a_choice()
  guide.ask_at(0, 1)
  guide.move_bookmark(0, 3)
  expect counts(guide) == [1, 0, 0, 0]
}

test "a chapter that's inserted anywhere can be removed again, leaving the guide as it was" {
  (chapter, pinned, bookmarks, page_at) = each(
    (1, [4, 2], [3, 5], 3),
    (2, [4, 1], [3, 5], 3),
    (3, [4, 1], [2, 5], 2),
    (4, [3, 1], [2, 5], 2),
    (5, [3, 1], [2, 5], 2),
  )
  var guide = small_guide()
  guide.insert_chapter(chapter)
  expect guide.notes.map(note => note.chapter) == pinned
  expect guide.schedule.meetings.map(meeting => meeting.bookmark) == bookmarks
  expect guide.editions[0].start_of(page_at) == 17 and guide.editions[0].gap_count() == 5
  expect guide.why_chapter_stays(chapter) is none
  guide.remove_chapter(chapter)
  expect guide == small_guide()
}

type Edit =
  | pin(Subject, Text)
  | unpin
  | ask_at(u8)
  | retitle(Text)
  | insert_chapter
  | remove_chapter
  | add_edition(Text, Medium)
  | set_start(u32?)
  | number_pages
  | move_bookmark(u8)
  | set_held(Bool)
  | even_out
  | split_meeting
  | remove_meeting
  | describe(time.Date?, Text)

// Makes an edit if the page would offer it. `at` picks the chapter, meeting or note.
fn apply(edit guide: Guide, change: Edit, at: Int) {
  (chapter, meeting) = (at % guide.chapter_count() + 1, at % guide.meeting_count())
  match change {
    :pin(subject, text) => guide.pin(chapter, subject, text)
    :unpin => guide.unpin(at % 8)
    :ask_at(pick) => put_off(edit guide, at, pick)
    :retitle(title) => guide.set_chapter_title(chapter, Passage(title))
    :insert_chapter => guide.insert_chapter(at % (guide.chapter_count() + 1) + 1)
    :remove_chapter => if guide.why_chapter_stays(chapter) is none { guide.remove_chapter(chapter) }
    :add_edition(name, medium) => guide.add_edition(name, medium)
    :set_start(place) => guide.set_start(0, chapter, place.map(known => Place(known)))
    :number_pages => for next in 1..=guide.chapter_count() + 1 {
      guide.set_start(0, next, next * next)
    }
    :move_bookmark(to) => guide.move_bookmark(meeting, to)
    :set_held(is_held) => if not guide.schedule.is_last(meeting) {
      guide.set_held(meeting, is_held)
    }
    :even_out => guide.even_out(0)
    :split_meeting => if guide.schedule.has_spare_chapter(meeting) { guide.split_meeting(meeting) }
    :remove_meeting => if guide.meeting_count() > 1 { guide.remove_meeting(meeting) }
    :describe(date, notice) => guide.describe_meeting(meeting, date, Passage(notice))
  }
}

fn put_off(edit guide: Guide, at: Int, pick: Int) {
  questions = guide.notes.filter(note => note.subject is :question)
  if questions.is_empty() { return }
  question = questions[at % questions.size]
  own = guide.schedule.meeting_for(question.chapter)
  guide.ask_at(question.id, own + pick % (guide.meeting_count() - own))
}

test "after any edits, a guide reads back as it was saved, and has all of its handouts" (
  edits: List<(Edit, u8)>,
) {
  var guide = small_guide()
  for (change, at) in edits { apply(edit guide, change, at) }
  expect json.try_decode<Guide>(json.encode(guide)) == guide
  for meeting in 0..guide.meeting_count() {
    chapters = handout_for(guide, meeting).questions.map(question => question.chapter)
    expect chapters == chapters.sorted()
    expect concerns_for(guide, meeting).has(:no_questions) == chapters.is_empty()
  }
}
