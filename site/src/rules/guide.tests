import json

fn small_guide() -> Guide {
  var guide = Guide(Cover { title: "Tides" }, 4, 2)
  guide.pin(3, :character(guide.newcomer(), "Ann"), "Rows the ferry.")
  guide.pin(1, :quotation(none), "Mind the mud.")
  guide.add_edition("Hardback", :print)
  guide.set_start(0, 2, 17)
  guide
}

test "a note is revised and unpinned by its id, and a newcomer is never someone who has gone" {
  var guide = small_guide()
  guide.unpin(0)
  guide.revise(Note { id: 1, chapter: 4, subject: :question, text: "Why?" })
  guide.revise(Note { id: 0, chapter: 2, subject: :question, text: "This one has gone." })
  expect guide.notes == [Note { id: 1, chapter: 4, subject: :question, text: "Why?" }]
  expect guide.newcomer() == 2
}

expect small_guide().editions[0].places == [none, 17, none, none, none]
expect json.try_decode<Guide>(json.encode(small_guide())) == small_guide()

test "a saved guide that breaks a rule isn't read" {
  (good, bad) = each(
    (`"chapter":3`, `"chapter":5`),
    (`"chapter":1`, `"chapter":0`),
    (`"bookmark":4`, `"bookmark":3`),
    (`"bookmark":2`, `"bookmark":4`),
    (`"id":1`, `"id":0`),
    (`null,17,`, `17,`),
    (`17`, `-17`),
  )
  saved = json.encode(small_guide())
  expect saved.contains(good)
  expect json.try_decode<Guide>(saved.replace(good, bad)) is none
}

test "a chapter that's inserted anywhere can be removed again, leaving the guide as it was" {
  (chapter, pinned, bookmarks, page_at) = each(
    (1, [4, 2], [3, 5], 3),
    (2, [4, 1], [3, 5], 3),
    (3, [4, 1], [2, 5], 2),
    (4, [3, 1], [2, 5], 2),
    (5, [3, 1], [2, 5], 2),
  )
  var guide = small_guide()
  guide.insert_chapter(chapter)
  expect guide.notes.map(note => note.chapter) == pinned
  expect guide.schedule.meetings.map(meeting => meeting.bookmark) == bookmarks
  expect guide.editions[0].start_of(page_at) == 17 and guide.editions[0].gap_count() == 5
  expect guide.why_chapter_stays(chapter) is none
  guide.remove_chapter(chapter)
  expect guide == small_guide()
}
