// A choice of one edition, which stays with that edition as others come and go.
import ../rules/edition { Edition }

pub helper edition_choice(editions: List<Edition>) {
  var position = 0
  var chosen_from: List<Edition> = editions

  // It's 0 if there are no editions.
  pub live index = position_now(@position, @chosen_from, editions)

  task follow_edits {
    restart on editions

    choose(@index)
  }

  pub fn choose(wanted: Int) {
    @position = wanted
    @chosen_from = editions
  }
}

// An edit to an edition leaves it in its place. When one is added or removed, the others may move
// but don't change. If the chosen one has gone, the first takes over.
fn position_now(position: Int, before: [Edition], now: [Edition]) -> Int {
  chosen = before.get(position) else return 0
  if now.size == before.size or now.get(position) == chosen { return position }
  now.find(chosen) else 0
}
