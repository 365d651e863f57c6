// Planning the reading by one of the editions.
import ./desk
import ./edition_choice { edition_choice }
import ./store

live choice = edition_choice(store.saved.editions)

pub live edition_index = @choice.index
pub live edition = desk.guide.editions.get(@edition_index)

pub fn plan_by(index: Int) { @choice.choose(index) }

// Says how much reading a meeting has in that edition, if there is one.
pub fn amount_for(meeting: Int) -> Text? {
  chosen = try @edition
  schedule = desk.guide.schedule
  amount = chosen.amount_of(schedule.first_chapter(meeting), schedule.bookmark(meeting))
    else return "amount not known"
  chosen.medium.write_amount(amount)
}

pub fn set_held(meeting: Int, is_held: Bool) {
  store.change(guide => guide.set_held(meeting, is_held))
}
