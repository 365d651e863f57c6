import ./guide { Cover, Guide }

fn guide_with(places: [Place], bookmarks: [Int]) -> Guide {
  var guide = Guide(Cover {}, places.size - 1, bookmarks.size)
  guide.add_edition("Hardback", :print)
  for index, place in places { guide.set_start(0, index + 1, place) }
  for meeting in 0..bookmarks.size { guide.move_bookmark(meeting, 1) }
  for meeting, bookmark in reverse bookmarks { guide.move_bookmark(meeting, bookmark) }
  guide
}

fn evened(take guide: Guide) -> List<Int> {
  guide.even_out(0)
  guide.schedule.meetings.map(meeting => meeting.bookmark)
}

test "of three plans that tie, the one with the earliest bookmarks wins" {
  expect evened(guide_with([1, 11, 21, 31, 41, 51], [3, 4, 5])) == [1, 3, 5]
}

test "every meeting keeps a chapter, even where chapters have no pages" {
  expect evened(guide_with([7, 7, 7, 7, 7], [2, 3, 4])) == [1, 2, 4]
  expect evened(guide_with([1, 900, 901, 902], [1, 2, 3])) == [1, 2, 3]
  expect evened(guide_with([1, 9], [1])) == [1]
}

test "the sums are exact, however large the places are" {
  half = Int.max_value() / 2
  expect evened(guide_with([0, half - 1, half, 2 * half], [1, 3])) == [2, 3]
  expect evened(guide_with([0, half, half + 1, Int.max_value()], [2, 3])) == [1, 3]
}

test "nothing moves if any place is missing or out of order, even where no meeting stops" {
  var guide = guide_with([1, 11, 21, 31, 41, 51], [3, 4, 5])
  guide.set_start(0, 2, each(none, 22))
  expect evened(guide) == [3, 4, 5]
}

test "a book of 365 chapters is shared out among 52 meetings" {
  pages: List<Place> = List.filled_by(366, index => 1 + 4 * index)
  guide = guide_with(pages, List.filled_by(52, meeting => 314 + meeting))
  expect evened(guide) == List.filled_by(51, meeting => 7 * (meeting + 1)) + [365]
}

// A slow model. It returns every way to place this many bookmarks, in the order that breaks ties.
fn all_plans(done: Int, chapter_count: Int, meeting_count: Int) -> List<List<Int>> {
  if meeting_count == 1 { return [[chapter_count]] }
  var plans = List<List<Int>>()
  for bookmark in done + 1..chapter_count {
    for rest in all_plans(bookmark, chapter_count, meeting_count - 1) {
      plans.push([bookmark] + rest)
    }
  }

  plans
}

fn sum_of_squares(places: [Place], plan: [Int]) -> Int {
  var sum = 0, start = places[0]
  for bookmark in plan {
    sum += (places[bookmark] - start).pow(2)
    start = places[bookmark]
  }

  sum
}

// Short chapters make many ties.
type Pages = Int where 0 <= it <= 6
type Ending = runs_on | ribbon | held_ribbon

test "evening out picks what trying every plan would" (chapters: [(Pages, Ending); 9], count: u8) {
  chapter_count = Int(count) % chapters.size + 1
  var places: List<Place> = [1], bookmarks = List<Int>(), held = List<Int>()
  for index, (pages, ending) in chapters[..chapter_count] {
    places.push(places[index] + pages)
    is_last = index + 1 == chapter_count
    if ending == :held_ribbon and not is_last { held.push(bookmarks.size) }
    if ending != :runs_on or is_last { bookmarks.push(index + 1) }
  }

  var guide = guide_with(places, bookmarks)
  for meeting in held { guide.set_held(meeting, true) }
  plans = all_plans(0, chapter_count, bookmarks.size)
    .filter(plan => held.all(meeting => plan[meeting] == bookmarks[meeting]))
  least = plans.map(plan => sum_of_squares(places, plan)).min()
  expect evened(guide) == plans.first_where(plan => sum_of_squares(places, plan) == least)
}
