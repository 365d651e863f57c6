import time

fn bookmarks(schedule: Schedule) -> List<Int> { schedule.meetings.map(meeting => meeting.bookmark) }

expect bookmarks(Schedule(10, 3)) == [3, 6, 10]
expect bookmarks(Schedule(3, 3)) == [1, 2, 3]
expect bookmarks(Schedule(1, 1)) == [1]

test "the chapter under a bookmark is read for that meeting, and the next one isn't" {
  schedule = Schedule(10, 3)
  expect [1, 3, 4, 6, 7, 10].map(chapter => schedule.meeting_for(chapter)) == [0, 0, 1, 1, 2, 2]
}

test "a bookmark stops short of its neighbours, and the last one doesn't move" {
  var schedule = Schedule(10, 3)
  schedule.move_bookmark(1, 99)
  expect bookmarks(schedule) == [3, 9, 10]
  schedule.move_bookmark(1, -5)
  expect bookmarks(schedule) == [3, 4, 10]
  schedule.move_bookmark(0, 0)
  schedule.move_bookmark(2, 7)
  expect bookmarks(schedule) == [1, 4, 10]
}

test "a meeting that's split keeps its date and the first half of its chapters" {
  var schedule = Schedule(10, 2)
  date = time.Date.of(2027, 2, 4)
  schedule.describe(1, date, Passage("Upstairs"))
  schedule.split(1)
  expect schedule.meetings[1..]
    == [Meeting { bookmark: 8, date, notice: Passage("Upstairs") }, Meeting { bookmark: 10 }]
}

test "a removed meeting's chapters go to a neighbour" {
  var schedule = Schedule(12, 4)
  schedule.remove(1)
  expect bookmarks(schedule) == [3, 9, 12]
  schedule.remove(2)
  expect bookmarks(schedule) == [3, 12]
}
