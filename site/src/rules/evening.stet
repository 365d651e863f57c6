// Finds the bookmarks that share out the reading most evenly. Here `places[n]` is where a reader
// has got to after n chapters, and `holds` has each meeting's bookmark if it's held.
import ./edition { Place }

// The best place for a meeting to stop, given how many chapters were read before it. `cost` is the
// sum of the squares of its amount and the later ones.
data Choice { bookmark: Int, cost: i128 }

// Some bookmarks have to suit the holds, as those that the guide has now do.
pub fn evenest_bookmarks(places: [Place], holds: [Int?]) -> List<Int> {
  choices = choices_for(places, holds)
  var bookmarks = List<Int>()
  for meeting in 0..holds.size {
    choice = choices[meeting][bookmarks.last() else 0] else panic("no bookmarks suit the holds")
    bookmarks.push(choice.bookmark)
  }

  bookmarks
}

// Returns a row for each meeting, with a choice for each number of chapters that could have been
// read before it. One more row says that the book has to be finished after the last meeting.
fn choices_for(places: [Place], holds: [Int?]) -> List<List<Choice?>> {
  finish: List<Choice?> = List.filled_by(places.size, done => {
    if done == places.size - 1 { Choice { bookmark: done, cost: 0 } } else { none }
  })

  var choices = List.filled(holds.size + 1, finish)
  for meeting in reverse 0..holds.size {
    choices[meeting] = List.filled_by(places.size, done => {
      best_choice(places, done, holds[meeting], choices[meeting + 1])
    })
  }

  choices
}

// In a tie the earliest bookmark wins.
fn best_choice(places: [Place], done: Int, hold: Int?, later: [Choice?]) -> Choice? {
  var best: Choice? = none
  for bookmark in done + 1..places.size {
    if hold is some(held) and bookmark != held { continue }
    rest = later[bookmark] else continue
    amount = i128(places[bookmark] - places[done])
    cost = amount * amount + rest.cost
    if best is some(earlier) and earlier.cost <= cost { continue }
    best = Choice { bookmark, cost }
  }

  best
}
