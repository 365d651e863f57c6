// When the group meets, and how many times.
import icons { Icon }
import time
import widgets/toasts

import ../clicks
import ../rules/passage { Passage }
import ../rules/printings { Printings }
import ../rules/schedule { Meeting }
import ../state/desk
import ../state/planning
import ../state/store
import ../state/undoing { MeetingBox }
import ../wording
import ./blanks { Blanks }

pub view Meetings() {
  <div class="stack">
    <hgroup>
      <h2>"Meetings"</h2>
      <p>"Split a meeting to add another, and drag the ribbons to share out the chapters."</p>
    </hgroup>
    for index, meeting in desk.guide.schedule.meetings key index {
      <MeetingCard index={index} meeting={meeting}/>
    }
  </div>
}

view MeetingCard(index: Int, meeting: Meeting) {
  number = index + 1

  <section
    class="meeting"
    class.chosen={index == desk.meeting}
    on.focusin={desk.choose_meeting(index)}
  >
    <header class="row">
      <h3>"Meeting {number}"</h3>
      <span class="muted">
        {wording.chapter_range(desk.guide.schedule.first_chapter(index), meeting.bookmark)}
      </span>
      <button
        class="ghost small end"
        aria-label="Split meeting {number}"
        disabled={not desk.guide.schedule.has_spare_chapter(index)}
        on.click={store.change(guide => guide.split_meeting(index))}
      >
        <Icon name={icons.scissors}/>"Split"
      </button>
      <button
        class="ghost small"
        aria-label="Remove meeting {number}"
        disabled={desk.guide.meeting_count() == 1}
        on.click={if clicks.is_first(event) { remove(index) }}
      >
        <Icon name={icons.trash_2}/><span class="wide-only">"Remove"</span>
      </button>
    </header>
    // drafts.stet looks for half a date by this id.
    <input
      id="date-{index}"
      type="date"
      aria-label="Date of meeting {number}"
      value={meeting.date}
      on.change={describe(index, value, meeting.notice, :date)}
    />
    if planning.amount_for(index) is some(amount) { <span class="amount muted">{amount}</span> }
    <input
      id="notice-{index}"
      class="notice"
      aria-label="Notice for meeting {number}"
      placeholder="A notice for the top of the handout"
      value={meeting.notice.text}
      on.input={describe(index, meeting.date, meeting.notice.reworded(value), :notice)}
    />
    <div class="blanks">
      <Blanks
        passage={meeting.notice}
        printings={Printings.only(index)}
        on.change={store.change(guide => guide.describe_meeting(index, meeting.date, value))}
      />
    </div>
  </section>
}

fn describe(index: Int, date: time.Date?, notice: Passage, box: MeetingBox) {
  store.change(guide => guide.describe_meeting(index, date, notice), origin: :meeting(index, box))
}

fn remove(index: Int) {
  heir = if index == desk.guide.meeting_count() - 1 { "the one before" } else { "the next" }
  store.change(guide => guide.remove_meeting(index))
  toasts.show("Meeting removed. Its chapters and questions have passed to {heir}.")
}
