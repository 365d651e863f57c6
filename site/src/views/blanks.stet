// What's listed under a text: its blanks and what's allowed in it, with the ways to overrule one.
import icons { Icon }

import ../clicks
import ../rules/overruling { Spot, spots_in, surroundings }
import ../rules/passage { Passage, Piece }
import ../rules/printings { Printings }
import ../rules/words { words_of }
import ../state/desk
import ../state/store

// A row keeps its place and its button when it's allowed, so the focus stays.
pub view Blanks(
  passage: Passage,
  printings: Printings,
  caption: Str = "",
  is_on_slip: Bool = false,
  on.change: Passage,
) {
  live spots = spots_in(
    passage,
    printings,
    desk.veils,
    slip_veil: if is_on_slip { desk.slip_veil } else { none },
  )
  live starts = starts_by_words(@spots)
  live words = words_of(passage.text)

  for index, spot in @spots key index {
    (before, after) = surroundings(spot.piece, passage.text, @words)
    which = "{caption}{rank(spot.piece, @starts)}"
    is_allowed = spot.standing == :allowed
    can_take_back = is_allowed or spot.standing == :overridden
    <NameWarning
      class.allowed={is_allowed}
      icon={if is_allowed { icons.eye } else { icons.eye_off }}
      message={describe(spot)}
    >
      <small>{which}<i>{before}<mark>{spot.piece.words}</mark>{after}</i></small>
      if spot.standing == :whole_name {
        <em>"A whole name can’t be allowed."</em>
      } else {
        <button
          class="link"
          aria-description="“{spot.piece.words}”. {which}{before}{spot.piece.words}{after}"
          on.click={
            if not clicks.is_first(event) { return }
            on.change(
              if can_take_back {
                passage.taking_back(spot.piece)
              } else {
                passage.allowing(spot.piece)
              }
            )
          }
        >
          if can_take_back { "Take it back" } else { "Print it here" }
        </button>
      }
      if spot.standing == :blanked { <EverydayButton name={spot.piece.words}/> }
    </NameWarning>
  }
}

pub view NameWarning(icon: icons.Drawing, message: Str, children: view(), ...p) {
  <p class="name-warning" ...><Icon name={icon}/><span>{message}</span>children()</p>
}

fn describe(spot: Spot) -> Text {
  words = "“{spot.piece.words}”"
  :on_handout(index) = spot.printed
    else return if spot.standing == :overridden {
      "You allowed {words} here, but it’s blanked on the slip with the rest of a name."
    } else {
      "{words} isn’t known before the book is begun, so it prints as a blank on the slip."
    }

  meeting = "meeting {index + 1}"
  match spot.standing {
    :blanked | :whole_name => "{words} isn’t known by {meeting}, so it prints as a blank."
    :allowed => "{words} prints here, since you allowed it."
    :overridden =>
      "You allowed {words} here, but it’s blanked for {meeting} with the rest of a later name."
  }
}

fn starts_by_words(spots: [Spot]) -> Map<Text, List<Size>> {
  var starts = Map<Text, List<Size>>()
  for spot in spots {
    edit twins = starts.get_or_insert(spot.piece.words, [])
    if twins.last() != spot.piece.start { twins.push(spot.piece.start) }
  }

  starts
}

// Tells apart the same words at several places in a text.
fn rank(piece: Piece, starts: Map<Text, List<Size>>) -> Text {
  twins = starts.get(piece.words) else panic("every piece has its start")
  if twins.size == 1 { return "" }
  "{twins.partition_point(start => start <= piece.start)} of {twins.size}: "
}

view EverydayButton(name: Str) {
  if words_of(name) is [word] and word.is_lower_case {
    <button
      class="link"
      on.click={
        if clicks.is_first(event) { store.change(guide => guide.everyday_words.push(name)) }
      }
    >
      "It’s an everyday word"
    </button>
  }
}
