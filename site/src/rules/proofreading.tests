import ./edition { Place }
import ./guide { Cover }
import ./handout { handout_for }
import ./passage { Passage }
import ./slip { slip_for }

// Six chapters, with bookmarks after 1, 5 and 6.
fn paged(places: [Place?]) -> Guide {
  var guide = Guide(Cover {}, 6, 3)
  guide.move_bookmark(0, 1)
  guide.move_bookmark(1, 5)
  guide.add_edition("Hardback", :print)
  for index, place in places { guide.set_start(0, index + 1, place) }
  guide
}

test "next time's stop is checked, and no place that isn't printed" {
  expect place_concerns(paged([1, 40, none, 45, 44, 60, none]), 0).is_empty()
  expect place_concerns(paged([1, 40, 41, 42, 43, none, 70]), 0) == [:gap(0, 6)]
  expect place_concerns(paged([1, 40, 41, 42, 43, 99, 70]), 0) == [:out_of_order(0, 6)]
  expect place_concerns(paged([1, 40, none, none, none, 39, 70]), 0)
    == [:out_of_order(0, 2), :out_of_order(0, 6)]
}

test "a stop before its start is pointed out, though each is in order with its neighbours" {
  expect place_concerns(paged([1, 50, 60, none, 20, 30, 70]), 0)
    == [:out_of_order(0, 3), :out_of_order(0, 5)]
}

test "a slip's gaps and places out of order are each listed once, if it prints them" {
  expect slip_concerns_for(paged([1, 40, none, 45, 44, 60, 70]), 0).is_empty()
  expect slip_concerns_for(paged([none, none, 41, 42, 43, 60, none]), 0)
    == [:gap(0, 1), :gap(0, 2), :gap(0, 7)]
  expect slip_concerns_for(paged([40, 39, 41, 42, 43, 60, 70]), 0)
    == [:out_of_order(0, 1), :out_of_order(0, 2)]
  expect slip_concerns_for(paged([1, 50, 60, none, 20, 30, 70]), 0)
    == [:out_of_order(0, 3), :out_of_order(0, 5)]
}

test "a slip with a gap for an amount always has something to check" (places: [u8?; 7]) {
  guide = paged(places.map(place => place.map(known => Place(known))))
  if slip_for(guide, 0).rows.any(row => row.amount is none) {
    expect not slip_concerns_for(guide, 0).is_empty()
  }
}

test "a handout with a stop before its start lists a place out of order on the way, and none twice" (
  places: [u8?; 7],
) {
  guide = paged(places.map(place => place.map(known => Place(known))))
  for meeting in 0..3 {
    handout = handout_for(guide, meeting)
    (some(start), some(stop)) =
      (handout.stretches[0].start, handout.stretches[0].stop) else continue
    if stop >= start { continue }
    concerns = concerns_for(guide, meeting)
    expect concerns.all(concern => concerns.count(other => other == concern) == 1)
    expect concerns.any(concern => {
      concern is :out_of_order(0, chapter)
        and handout.first_chapter <= chapter <= handout.last_chapter + 1
    })
  }
}

test "a question's blanks are things to check on just the handout that it's put off to" {
  var guide = Guide(Cover {}, 4, 4)
  guide.pin(1, :question, "Who is Silas?")
  guide.pin(4, :character(guide.newcomer(), Passage("Silas")))
  guide.ask_at(0, 1)
  blank = Concern.name_in_note("Silas", guide.notes[0])
  expect [0, 1, 2].map(meeting => concerns_for(guide, meeting)[1])
    == [:no_questions, blank, :no_questions]
  expect [0, 1, 2].all(meeting => concerns_for(guide, meeting).size == 2)
}

test "a later name's word in a description is a thing to check only if it has a capital" {
  (name, shared, is_doubtful) = each(
    ("Edmund the lodger", "Edmund", true),
    ("The man in grey", "grey", false),
    ("Edmund Smith", "Edmund", false),
  )
  var guide = Guide(Cover {}, 2, 2)
  guide.pin(1, :character(0, Passage(name)))
  guide.pin(2, :character(1, Passage("Edmund Thomas Grey")))
  expect shared_names(guide.notes[0], veil_for(guide, 0)) == [shared]
  expect name_concerns(guide, 0).has(:name_in_description(shared, guide.notes[0])) == is_doubtful
}
