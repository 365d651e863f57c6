// What it means for bookmarks to be the evenest. A plan is a list of bookmarks, one for each
// meeting, and `places[n]` is where a reader has got to after n chapters.
import ./edition { Place }

// Every meeting has a chapter, the last one finishes the book, and no held bookmark has moved.
pub spec fn is_plan(plan: [Int], holds: [Int?], chapter_count: Int) -> Bool {
  plan.size == holds.size
    and read_before(plan, plan.size) == chapter_count
    and every meeting, bookmark in plan {
      0 <= read_before(plan, meeting) < bookmark <= chapter_count
        and suits(holds[meeting], bookmark)
    }
}

pub spec fn suits(hold: Int?, bookmark: Int) -> Bool { hold is none or hold == bookmark }

pub spec fn read_before(plan: [Int], meeting: Int) -> Int {
  if 0 < meeting <= plan.size { plan[meeting - 1] } else { 0 }
}

// No plan has a smaller sum of squares, and none with the same sum has earlier bookmarks.
pub spec fn is_evenest(plan: [Int], holds: [Int?], places: [Place]) -> Bool {
  is_plan(plan, holds, places.size - 1) and every other: List<Int> {
    if is_plan(other, holds, places.size - 1) { is_no_worse_from(0, plan, other, places) }
  }
}

pub spec fn is_no_worse_from(meeting: Int, plan: [Int], other: [Int], places: [Place]) -> Bool {
  (ours, theirs) = (squares_from(meeting, plan, places), squares_from(meeting, other, places))
  ours < theirs or (ours == theirs and is_no_later_from(meeting, plan, other))
}

// The sum of the squares of this meeting's amount and the later ones.
pub spec fn squares_from(meeting: Int, plan: [Int], places: [Place]) -> Int {
  if not (0 <= meeting < plan.size) { return 0 }
  square_between(read_before(plan, meeting), plan[meeting], places)
    + squares_from(meeting + 1, plan, places)
}

pub spec fn square_between(done: Int, bookmark: Int, places: [Place]) -> Int {
  if not (0 <= done < bookmark < places.size) { return 0 }
  (places[bookmark] - places[done]) * (places[bookmark] - places[done])
}

// At the first meeting where the two differ, if there is one, `plan` stops sooner.
pub spec fn is_no_later_from(meeting: Int, plan: [Int], other: [Int]) -> Bool {
  if not (0 <= meeting < plan.size and meeting < other.size) { return true }
  if plan[meeting] != other[meeting] { return plan[meeting] < other[meeting] }
  is_no_later_from(meeting + 1, plan, other)
}
