// The list of things to check before printing, each of which leads to where it's mended.
import icons { Icon }
import widgets/floating
import widgets/menus

import ../rules/proofreading { Concern, concerns_for, slip_concerns_for }
import ../state/desk
import ../state/notebook

pub view Concerns() {
  live concerns = if desk.printout == :handout {
    concerns_for(desk.guide, desk.meeting)
  } else {
    desk.slip_editions.flat_map(edition => slip_concerns_for(desk.guide, edition))
  }

  if @concerns.is_empty() {
    <span class="ready end"><Icon name={icons.check}/>"Ready to print"</span>
  } else {
    <menus.Popover
      class="small end to-check"
      popup_label="Things to check"
      placement={floating.Placement { align: :end }}
    >
      view label() {
        <Icon name={icons.triangle_alert}/>"{@concerns.size.with_noun("thing", "things")} to check"
      }
      for index, concern in @concerns key index {
        <button class="concern plain" on.click={attend_to(concern)}>
          <span>{describe(concern)}</span><Icon name={icons.arrow_right}/>
        </button>
      }
    </menus.Popover>
  }
}

fn describe(concern: Concern) -> Text {
  match concern {
    :no_editions => "There are no editions yet, so there are no pages to stop at."
    :gap(edition, chapter) => "{desk.place_name(edition, chapter)} is missing, and prints as a gap."
    :out_of_order(edition, chapter) => "{desk.place_name(edition, chapter)} is out of order."
    :name_in_notice(name) => blanked(name, "the notice")
    :name_in_title(name) => blanked(name, "the title of chapter {desk.handout.last_chapter}")
    :name_in_edition(name, edition) => blanked(name, "the name of edition {edition + 1}")
    :name_in_note(name, note) => blanked(name, "a note on chapter {note.chapter}")
    :name_in_description(name, note) => "“{name}” is part of a later name, but prints because a name on chapter {note.chapter} has it."
    :no_questions => "This meeting has no questions."
  }
}

fn blanked(name: Str, source: Str) -> Text {
  "“{name}” isn’t known yet, so it’s blanked in {source}."
}

fn attend_to(concern: Concern) {
  menus.close_popover()
  match concern {
    :no_editions => desk.show(:editions)
    :gap(edition, chapter) | :out_of_order(edition, chapter) => desk.show_place(edition, chapter)
    :name_in_edition(_, edition) => {
      desk.show(:editions)
      Window.focus("edition-{edition}")
    }
    :name_in_notice(_) => {
      desk.show(:meetings)
      Window.focus("notice-{desk.meeting}")
    }
    :name_in_title(_) | :no_questions => desk.turn_to_chapter(desk.handout.last_chapter)
    :name_in_note(_, note) | :name_in_description(_, note) => {
      desk.turn_to_chapter(note.chapter)
      notebook.open(note)
    }
  }
}
