// The book seen edge on: its chapters in a row, with a ribbon hanging where each meeting stops.
import icons { Icon }
import locale
import page
import extra/sortable/dragging

import ../sample { sample_guide, sample_hint }
import ../state/desk
import ../state/planning
import ../state/ribbon
import ../wording
import ./planner { Planner }

// Any more pins than this would overflow a chapter's leaf.
const most_pins_drawn = 6

live untouched = sample_guide()

live hint = if desk.guide == @untouched {
  sample_hint
} else {
  "Drag a ribbon along the chapters to change where its meeting stops."
}

pub view ForeEdge() {
  live drag = dragging.drag<Int>(
    on.lift: lift(value),
    on.follow: follow(),
    on.drop: ribbon.drop(),
    on.cancel: ribbon.cancel(),
  )

  task keep_ribbon_in_sight {
    restart on desk.meeting

    if not @drag.is_pressed { Window.scroll_into_view("ribbon-{desk.meeting}") }
  }

  // The move that lifts a ribbon may be a long one, and the only one.
  fn lift(meeting: Int) {
    ribbon.lift(meeting)
    follow()
  }

  // The ribbon goes to whichever gap between two chapters is nearest the pointer.
  fn follow() {
    book = page.rect("#book") else return
    meeting = ribbon.lifted_meeting else return
    count = desk.guide.chapter_count()
    chapters_passed = (@drag.pointer.x - book.x) / book.width * F64(count)
    slide(meeting, chapters_passed.round().to_int_clamped(0, count))
  }

  <section class="fore-edge" aria-label="Chapters and bookmarks">
    <div class="scroller">
      <div id="book" style.--chapters={desk.guide.chapter_count()}>
        for meeting in 0..desk.guide.meeting_count() {
          <Band meeting={meeting}/>
          <Ribbon
            meeting={meeting}
            on.pointerdown={
              desk.choose_meeting(meeting)
              Window.focus("ribbon-{meeting}")
              @drag.begin(meeting, event.handle, on_handle: true)
            }
          />
        }
        for chapter in 1..=desk.guide.chapter_count() { <Leaf chapter={chapter}/> }
      </div>
    </div>
    <footer>
      <p class="news" role="status">{ribbon.news else @hint}</p>
      <p class="legend wide-only" aria-hidden="true">
        <i class="pin character"></i>"Character note"
        <i class="pin quotation"></i>"Quotation"
        <i class="pin question"></i>"Question"
      </p>
      <Planner/>
    </footer>
  </section>
}

// A long book scrolls sideways, to keep the ribbon in sight.
fn slide(meeting: Int, chapter: Int) {
  ribbon.slide_to(chapter)
  Window.scroll_into_view("ribbon-{meeting}")
}

view Band(meeting: Int) {
  schedule = desk.guide.schedule

  <button
    class="band plain"
    aria-label="Meeting {meeting + 1}"
    aria-pressed={meeting == desk.meeting}
    aria-description={planning.amount_for(meeting)}
    style.grid-column="{schedule.first_chapter(meeting)} / {schedule.bookmark(meeting) + 1}"
    on.click={desk.turn_to_meeting(meeting)}
  >
    <b><span>"Meeting"</span>" {meeting + 1}"</b>
    <small>
      if schedule.meetings[meeting].date is some(date) {
        "{locale.date(date, style: :month_and_day)} · "
      }
      {desk.guide.questions_at(meeting).size.with_noun("question", "questions")}
    </small>
    if planning.amount_for(meeting) is some(amount) { <span class="amount">{amount}</span> }
  </button>
}

view Leaf(chapter: Int) {
  notes = desk.guide.notes.filter(note => note.chapter == chapter)

  <button
    class="leaf plain light"
    aria-label="Go to chapter {chapter}"
    tabindex="-1"
    class.current={desk.guide.schedule.covers(desk.meeting, chapter)}
    class.unread={chapter > desk.handout.last_chapter}
    data-tip={wording.chapter_name(chapter, desk.guide.chapter_titles[chapter - 1].text)}
    style.grid-column="{chapter}"
    on.click={desk.turn_to_chapter(chapter)}
  >
    "{chapter}"
    <span class="pins">
      for note in notes[..min(notes.size, most_pins_drawn)] {
        <i class="pin {note.kind().name}"></i>
      }
    </span>
  </button>
}

view Ribbon(meeting: Int, ...div) {
  (lowest, highest) = desk.guide.schedule.reach(meeting)
  bookmark = desk.guide.schedule.bookmark(meeting)
  is_last = desk.guide.schedule.is_last(meeting)
  is_held = desk.guide.schedule.meetings[meeting].is_held
  <div
    id="ribbon-{meeting}"
    class="ribbon"
    class.chosen={meeting == desk.meeting}
    class.lifted={ribbon.lifted_meeting == meeting}
    class.held={is_held}
    role="slider"
    tabindex="0"
    aria-label="Bookmark for meeting {meeting + 1}"
    aria-valuemin={lowest}
    aria-valuemax={highest}
    aria-valuenow={bookmark}
    aria-valuetext="after chapter {bookmark}{if is_held { ", held" } else { "" }}"
    aria-readonly={is_last}
    data-tip={if is_last { "The last meeting always finishes the book." } else { none }}
    style.--bookmark={bookmark}
    on.keydown={if event.key == "Escape" { ribbon.cancel() } else { nudge(meeting, event) }}
    ...
  >
    <span>"{meeting + 1}"</span>
    if is_held { <i class="clasp"><Icon name={icons.lock}/></i> }
  </div>
}

fn nudge(meeting: Int, press: KeyEvent) {
  if ribbon.lifted_meeting is not none or press.alt or press.meta { return }
  bookmark = desk.guide.schedule.bookmark(meeting)
  chapter = match press.key {
    "ArrowLeft" | "ArrowDown" => bookmark - 1
    "ArrowRight" | "ArrowUp" => bookmark + 1
    "Home" => 1
    "End" => Int(desk.guide.chapter_count())
    else => return
  }

  press.prevent_default()
  desk.choose_meeting(meeting)
  ribbon.lift(meeting)
  slide(meeting, chapter)
  ribbon.drop()
}
