// Finds the bookmarks that share out the reading most evenly. Here `places[n]` is where a reader
// has got to after n chapters, and `holds` has each meeting's bookmark if it's held.
import ./edition { Place }
import ./evenness {
  is_evenest, is_no_worse_from, is_plan, read_before, square_between, squares_from, suits,
}

// The best place for a meeting to stop, given how many chapters were read before it. `cost` is the
// sum of the squares of its amount and the later ones.
data Choice { bookmark: Int, cost: i128 }

// Some bookmarks have to suit the holds, as those that the guide has now do.
pub fn evenest_bookmarks(places: [Place], holds: [Int?]) -> List<Int> {
  require places.size > 0 and holds.size > 0
  claim is_evenest(result, holds, places)

  choices = choices_for(places, holds)
  var bookmarks = List<Int>()
  for meeting in 0..holds.size {
    choice = choices[meeting][bookmarks.last() else 0] else panic("no bookmarks suit the holds")
    bookmarks.push(choice.bookmark)
  }

  prove is_plan(bookmarks, holds, places.size - 1)
  prove every other: List<Int> {
    if is_plan(other, holds, places.size - 1) { is_no_worse_from(0, bookmarks, other, places) }
  } by {
    if is_plan(other, holds, places.size - 1) { beats(bookmarks, other, 0, choices, places, holds) }
  }

  bookmarks
}

// Returns a row for each meeting, with a choice for each number of chapters that could have been
// read before it. One more row says that the book has to be finished after the last meeting.
fn choices_for(places: [Place], holds: [Int?]) -> List<List<Choice?>> {
  claim are_best_from(0, result, places, holds)

  finish: List<Choice?> = List.filled_by(places.size, done => {
    if done == places.size - 1 { Choice { bookmark: done, cost: 0 } } else { none }
  })

  var choices = List.filled(holds.size + 1, finish)
  for meeting in reverse 0..holds.size {
    // The later meetings are settled, whatever is read before them.
    invariant are_best_from(meeting + 1, choices, places, holds)

    choices[meeting] = List.filled_by(places.size, done => {
      best_choice(places, done, holds[meeting], choices[meeting + 1])
    })
  }

  choices
}

// In a tie the earliest bookmark wins.
fn best_choice(places: [Place], done: Int, hold: Int?, later: [Choice?]) -> Choice? {
  require 0 <= done < places.size and later.size == places.size
  claim is_best_before(places.size, result, places, done, hold, later)

  var best: Choice? = none
  for bookmark in done + 1..places.size {
    if hold is some(held) and bookmark != held { continue }
    rest = later[bookmark] else continue
    amount = i128(places[bookmark] - places[done])
    cost = amount * amount + rest.cost
    if best is some(earlier) and earlier.cost <= cost { continue }
    best = Choice { bookmark, cost }
  }

  best
}

// The choice is the best of the bookmarks before `end`, and is none only if none of them will do.
spec fn is_best_before(
  end: Int,
  choice: Choice?,
  places: [Place],
  done: Int,
  hold: Int?,
  later: [Choice?],
) -> Bool {
  is_possible = if choice is some(best) {
    done < best.bookmark < end
      and suits(hold, best.bookmark)
      and later.get(best.bookmark) is some(some(rest))
      and best.cost == square_between(done, best.bookmark, places) + rest.cost
  }

  is_possible and every bookmark in done + 1..end {
    if suits(hold, bookmark) and later.get(bookmark) is some(some(rest)) {
      cost = square_between(done, bookmark, places) + rest.cost
      choice is some(best)
        and (best.cost < cost or (best.cost == cost and best.bookmark <= bookmark))
    }
  }
}

spec fn are_best_from(
  first: Int,
  choices: [List<Choice?>],
  places: [Place],
  holds: [Int?],
) -> Bool {
  choices.size == holds.size + 1
    and (every row in choices { row.size == places.size })
    and (every done, choice in choices[holds.size] {
      if done == places.size - 1 { choice is some(end) and end.cost == 0 } else { choice is none }
    })
    and every meeting in max(first, 0)..holds.size {
      every done, choice in choices[meeting] {
        is_best_before(places.size, choice, places, done, holds[meeting], choices[meeting + 1])
      }
    }
}

spec fn choice_for(meeting: Int, plan: [Int], choices: [List<Choice?>]) -> Choice? {
  row = try choices.get(meeting)
  try row.get(read_before(plan, meeting))
}

spec fn follows(plan: [Int], choices: [List<Choice?>]) -> Bool {
  every meeting, bookmark in plan {
    choice_for(meeting, plan, choices) is some(choice) and choice.bookmark == bookmark
  }
}

// From any meeting on, no plan costs less than the choice says, and one that follows the choices
// costs just that.
proof fn bounds(
  plan: [Int],
  meeting: Int,
  choices: [List<Choice?>],
  places: [Place],
  holds: [Int?],
) {
  require are_best_from(0, choices, places, holds) and is_plan(plan, holds, places.size - 1)
  require 0 <= meeting <= holds.size and places.size > 0
  claim choice_for(meeting, plan, choices) is some(choice)
    and choice.cost <= squares_from(meeting, plan, places)
    and if follows(plan, choices) { choice.cost == squares_from(meeting, plan, places) }

  if meeting < holds.size { bounds(plan, meeting + 1, choices, places, holds) }
}

// Of two plans that have reached the same chapter, the one that follows the choices does no worse.
proof fn beats(
  plan: [Int],
  other: [Int],
  meeting: Int,
  choices: [List<Choice?>],
  places: [Place],
  holds: [Int?],
) {
  require are_best_from(0, choices, places, holds) and follows(plan, choices)
  require is_plan(plan, holds, places.size - 1) and is_plan(other, holds, places.size - 1)
  require 0 <= meeting <= holds.size and places.size > 0
  require read_before(plan, meeting) == read_before(other, meeting)
  claim is_no_worse_from(meeting, plan, other, places)

  if meeting == holds.size { return }
  bounds(plan, meeting, choices, places, holds)
  bounds(other, meeting + 1, choices, places, holds)
  if plan[meeting] == other[meeting] { beats(plan, other, meeting + 1, choices, places, holds) }
}
