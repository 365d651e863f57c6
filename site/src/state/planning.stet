// Planning the reading by one of the editions.
import widgets/toasts

import ./desk
import ./edition_choice { edition_choice }
import ./ribbon
import ./store

live choice = edition_choice(store.saved.editions)

pub live edition_index = @choice.index
pub live edition = desk.guide.editions.get(@edition_index)

pub fn plan_by(index: Int) { @choice.choose(index) }

// Says how much reading a meeting has in that edition, if there is one.
pub fn amount_for(meeting: Int) -> Text? {
  chosen = try @edition
  schedule = desk.guide.schedule
  amount = chosen.amount_of(schedule.first_chapter(meeting), schedule.bookmark(meeting))
    else return "amount not known"
  chosen.medium.write_amount(amount)
}

pub fn set_held(meeting: Int, is_held: Bool) {
  store.change(guide => guide.set_held(meeting, is_held))
}

pub fn even_out() {
  chosen = @edition else return toasts.show(
    "There’s no edition to plan by, so nothing moved. Add one under Editions.",
    kind: :warning,
  )
  index = @edition_index
  if chosen.first_place_to_check() is some(chapter) {
    state = if chosen.start_of(chapter) is none { "missing" } else { "out of order" }
    return point_out("{desk.place_name(index, chapter)} is {state}", index, chapter)
  }

  before = copy store.saved.schedule
  store.change(guide => guide.even_out(index))
  if store.saved.schedule == before {
    return toasts.show("The reading is already as even as it can be, so nothing moved.")
  }

  ribbon.forget_last_move()
  toasts.show("The reading is evened out. Undo puts the ribbons back.", kind: :success)
}

action point_out(concern: Text, index: Int, chapter: Int) {
  overlap if running

  if await toasts.show_with_button("{concern}, so nothing moved.", "Show me", kind: :warning) {
    desk.show_place(index, chapter)
  }
}
