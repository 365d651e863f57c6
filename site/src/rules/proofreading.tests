import unicode

import ./edition { Place }
import ./guide { Cover }
import ./handout { handout_for }
import ./passage { Passage }
import ./slip { slip_for }

table Title | text: Str {
  untitled  | ""
  mr        | "Mr "
  dr        | "Dr. "
  lady      | "Lady "
  professor | "Professor "
}

table Forename | text: Str {
  plain        | "Edmund"
  accented     | "Zoë"
  double       | "Mary-Jane"
  korean       | "Jin-soo"
  elided       | "D’Arcy"
}

table Surname  | text: Str {
  plain        | "Thorne"
  irish        | "O’Hara"
  norman       | "d’Urberville"
  double       | "Smith-O’Brien"
  dutch        | "van der Berg"
  arabic       | "al-Rashid"
  like_a_title | "Young"
}

table Apostrophe | text: Str {
  curly          | "’"
  straight       | "'"
  backward       | "‘"
  letter         | "\u{2bc}"
}

table Hyphen  | text: Str {
  plain       | "-"
  unbreakable | "\u{2011}"
  left_out    | " "
}

table Setting | before: Str | after: Str {
  alone       | ""          | ""
  possessive  | "Is it "    | "’s coat?"
  quoted      | "‘"         | "’, she said"
  bracketed   | "a man ("   | ") at six o’clock"
  dashed      | "well—"     | "-like"
}

type Piece = whole | untitled | forename | surname | family
type Case = as_given | upper | lower | sentence

data FullName {
  title: Title,
  forename: Forename,
  surname: Surname,
  case: Case,
  apostrophe: Apostrophe,
}

data Mention { piece: Piece, case: Case, apostrophe: Apostrophe, hyphen: Hyphen, setting: Setting }

fn FullName.piece(self, piece: Piece) -> Text {
  match piece {
    :whole => "{@title.text}{@forename.text} {@surname.text}"
    :untitled => "{@forename.text} {@surname.text}"
    :forename => @forename.text
    :surname => @surname.text
    :family => "{@surname.text}s"
  }
}

fn Mention.spelling_of(self, name: FullName) -> Text {
  @case.write(name.piece(@piece).replace("’", @apostrophe.text).replace("-", @hyphen.text))
}

fn Case.write(self, text: Str) -> Text {
  match self {
    :as_given => text
    :upper => unicode.upper(text)
    :lower => unicode.lower(text)
    :sentence => unicode.upper(text[..1]) + unicode.lower(text[1..])
  }
}

// The text is in every place that the first handout prints, and the name is on the second.
fn guide_with(text: Str, name: FullName) -> Guide {
  var guide = Guide(Cover {}, 2, 2)
  entered = name.case.write(name.piece(:whole).replace("’", name.apostrophe.text))
  guide.pin(2, :character(0, Passage(entered)))
  guide.pin(1, :character(0, Passage("The lodger: {text}")), text)
  guide.pin(1, :quotation(0), text)
  guide.pin(1, :question, text)
  guide.set_chapter_title(1, Passage(text))
  guide.describe_meeting(0, none, Passage(text))
  guide.add_edition(text, :print)
  guide
}

test "a later name, however it's built and written, is one blank with a warning until it's due" (
  name: FullName,
  mention: Mention,
) {
  written = mention.spelling_of(name)
  text = "{mention.setting.before}{written}{mention.setting.after}"
  blanked = "{mention.setting.before}———{mention.setting.after}"
  guide = guide_with(text, name)

  handout = handout_for(guide, 0)
  (lodger, quotation) = (handout.portraits[0], handout.quotations[0])
  for printed in [
    handout.notice,
    handout.last_title,
    handout.stretches[0].edition,
    lodger.latest[0],
    quotation.text,
    handout.questions[0].text,
  ] {
    expect printed.text == blanked
  }

  expect lodger.name?.text == "The lodger: {blanked}" and quotation.speaker == lodger.name
  expect name_concerns(guide, 0) == [
    :name_in_notice(written),
    :name_in_title(written),
    :name_in_edition(written, 0),
    :name_in_note(written, guide.notes[1]),
    :name_in_note(written, guide.notes[2]),
    :name_in_note(written, guide.notes[3]),
  ]

  expect handout_for(guide, 1).portraits[0].earlier[0].text == text
  expect name_concerns(guide, 1).is_empty()
}

// Six chapters, with bookmarks after 1, 5 and 6.
fn paged(places: [Place?]) -> Guide {
  var guide = Guide(Cover {}, 6, 3)
  guide.move_bookmark(0, 1)
  guide.move_bookmark(1, 5)
  guide.add_edition("Hardback", :print)
  for index, place in places { guide.set_start(0, index + 1, place) }
  guide
}

test "next time's stop is checked, and no place that isn't printed" {
  expect place_concerns(paged([1, 40, none, 45, 44, 60, none]), 0).is_empty()
  expect place_concerns(paged([1, 40, 41, 42, 43, none, 70]), 0) == [:gap(0, 6)]
  expect place_concerns(paged([1, 40, 41, 42, 43, 99, 70]), 0) == [:out_of_order(0, 6)]
  expect place_concerns(paged([1, 40, none, none, none, 39, 70]), 0)
    == [:out_of_order(0, 2), :out_of_order(0, 6)]
}

test "a stop before its start is pointed out, though each is in order with its neighbours" {
  expect place_concerns(paged([1, 50, 60, none, 20, 30, 70]), 0)
    == [:out_of_order(0, 3), :out_of_order(0, 5)]
}

test "a slip's gaps and places out of order are each listed once, if it prints them" {
  expect slip_concerns_for(paged([1, 40, none, 45, 44, 60, 70]), 0).is_empty()
  expect slip_concerns_for(paged([none, none, 41, 42, 43, 60, none]), 0)
    == [:gap(0, 1), :gap(0, 2), :gap(0, 7)]
  expect slip_concerns_for(paged([40, 39, 41, 42, 43, 60, 70]), 0)
    == [:out_of_order(0, 1), :out_of_order(0, 2)]
  expect slip_concerns_for(paged([1, 50, 60, none, 20, 30, 70]), 0)
    == [:out_of_order(0, 3), :out_of_order(0, 5)]
}

test "a slip with a gap for an amount always has something to check" (places: [u8?; 7]) {
  guide = paged(places.map(place => place.map(known => Place(known))))
  if slip_for(guide, 0).rows.any(row => row.amount is none) {
    expect not slip_concerns_for(guide, 0).is_empty()
  }
}

test "a handout with a stop before its start lists a place out of order on the way, and none twice" (
  places: [u8?; 7],
) {
  guide = paged(places.map(place => place.map(known => Place(known))))
  for meeting in 0..3 {
    handout = handout_for(guide, meeting)
    (some(start), some(stop)) =
      (handout.stretches[0].start, handout.stretches[0].stop) else continue
    if stop >= start { continue }
    concerns = concerns_for(guide, meeting)
    expect concerns.all(concern => concerns.count(other => other == concern) == 1)
    expect concerns.any(concern => {
      concern is :out_of_order(0, chapter)
        and handout.first_chapter <= chapter <= handout.last_chapter + 1
    })
  }
}

test "a question's blanks are things to check on just the handout that it's put off to" {
  var guide = Guide(Cover {}, 4, 4)
  guide.pin(1, :question, "Who is Silas?")
  guide.pin(4, :character(guide.newcomer(), Passage("Silas")))
  guide.ask_at(0, 1)
  blank = Concern.name_in_note("Silas", guide.notes[0])
  expect [0, 1, 2].map(meeting => concerns_for(guide, meeting)[1])
    == [:no_questions, blank, :no_questions]
  expect [0, 1, 2].all(meeting => concerns_for(guide, meeting).size == 2)
}
