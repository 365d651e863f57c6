// Warnings of names that are blanked, and the ways to say that one is innocent.
import browser
import icons { Icon }
import widgets/combobox { MultiSelect, Option }

import ../clicks
import ../rules/note { Note }
import ../rules/overruling { Printings, Spot, spots_in, surroundings }
import ../rules/passage { Passage, Piece }
import ../rules/proofreading
import ../rules/words { words_of }
import ../state/desk
import ../state/drafts
import ../state/store
import ../state/undoing

pub view EarlyNames(note: Note) {
  printings = Printings.of_note(desk.guide, note)

  if note.subject is :character(person, name) {
    <Blanks
      passage={name}
      printings={printings}
      caption="In the name: "
      on.change={revise(Note { ..note, subject: :character(person, value) })}
    />
  }
  <Blanks
    passage={note.text}
    printings={printings}
    on.change={revise(Note { ..note, text: value })}
  />
  for index, name in proofreading.shared_names(note, desk.veils[printings.first]) key index {
    <p class="early-name">
      <Icon name={icons.eye}/>
      <span>
        "“{name}” is part of a later name too. It prints, since readers know it from this one."
      </span>
    </p>
  }
}

// Unlike a run of typing in the note, each of these changes is a step of its own for Undo.
fn revise(note: Note) { store.change(guide => guide.revise(note)) }

// Lists a text's blanks and what's allowed in it. A row keeps its place and its button when it's
// allowed, so the focus stays.
pub view Blanks(
  passage: Passage,
  printings: Printings,
  caption: Str = "",
  is_on_slip: Bool = false,
  on.change: Passage,
) {
  live spots = spots_in(
    passage,
    printings,
    desk.veils,
    slip_veil: if is_on_slip { desk.slip_veil } else { none },
  )
  live starts = starts_by_words(@spots)
  live words = words_of(passage.text)

  for index, spot in @spots key index {
    (before, after) = surroundings(spot.piece, passage.text, @words)
    which = "{caption}{rank(spot.piece, @starts)}"
    is_allowed = spot.standing is :allowed | :overridden
    <p class="early-name" class.allowed={spot.standing == :allowed}>
      <Icon name={if spot.standing == :allowed { icons.eye } else { icons.eye_off }}/>
      <span>{describe(spot)}</span>
      <small>{which}<i>{before}<mark>{spot.piece.words}</mark>{after}</i></small>
      if spot.standing == :whole_name {
        <em>"A whole name can’t be allowed."</em>
      } else {
        <button
          class="link"
          aria-description="“{spot.piece.words}”. {which}{before}{spot.piece.words}{after}"
          on.click={
            if not clicks.is_first(event) { return }
            on.change(
              if is_allowed {
                passage.taking_back(spot.piece)
              } else {
                passage.allowing(spot.piece)
              }
            )
          }
        >
          if is_allowed { "Take it back" } else { "Print it here" }
        </button>
      }
      if spot.standing == :blanked { <EverydayButton name={spot.piece.words}/> }
    </p>
  }
}

fn describe(spot: Spot) -> Text {
  words = "“{spot.piece.words}”"
  index = spot.meeting
    else return if spot.standing == :overridden {
      "You allowed {words} here, but it’s blanked on the slip with the rest of a name."
    } else {
      "{words} isn’t known before the book is begun, so it prints as a blank on the slip."
    }

  meeting = "meeting {index + 1}"
  match spot.standing {
    :blanked | :whole_name => "{words} isn’t known by {meeting}, so it prints as a blank."
    :allowed => "{words} prints here, since you allowed it."
    :overridden =>
      "You allowed {words} here, but it’s blanked for {meeting} with the rest of a later name."
  }
}

fn starts_by_words(spots: [Spot]) -> Map<Text, List<Size>> {
  var starts = Map<Text, List<Size>>()
  for spot in spots {
    edit twins = starts.get_or_insert(spot.piece.words, [])
    if twins.last() != spot.piece.start { twins.push(spot.piece.start) }
  }

  starts
}

// Tells apart the same words at several places in a text.
fn rank(piece: Piece, starts: Map<Text, List<Size>>) -> Text {
  twins = starts.get(piece.words) else panic("every piece has its start")
  if twins.size == 1 { return "" }
  "{twins.partition_point(start => start <= piece.start)} of {twins.size}: "
}

view EverydayButton(name: Str) {
  if words_of(name) is [word] and word.is_lower_case {
    <button
      class="link"
      on.click={
        if clicks.is_first(event) { store.change(guide => guide.everyday_words.push(name)) }
      }
    >
      "It’s an everyday word"
    </button>
  }
}

pub view EverydayWords() {
  <hgroup>
    <h2>"Everyday words"</h2>
    <p>
      "If Rose has yet to appear, “rose” is blanked too. Words that are listed here are printed wherever they’re in lower case."
    </p>
  </hgroup>
  <div
    id="everyday-words"
    // A word isn't in the guide until it's entered, so only the browser can undo its typing.
    on.beforeinput={undoing.keep_browsers_undo(event)}
    on.focusout={drafts.leave_word()}
    on.mount={
      drafts.clear_word()
      stop_second_clicks(element)
    }
  >
    <MultiSelect
      aria-label="Everyday words"
      chosen={desk.guide.everyday_words.map(word => Option { value: word, label: word })}
      options={[]}
      allows_custom
      on.search={drafts.type_word(value)}
      on.change={
        drafts.leave_word()
        store.change(guide => guide.everyday_words = value.map(option => option.value))
      }
    />
  </div>
}

// A word's × doesn't tell us of its click, so the second of a double click mustn't reach it.
fn stop_second_clicks(element: HTMLElement) {
  element.on_click(click => if click.detail > 1 { click.stop_propagation() }, capture: true)
}
