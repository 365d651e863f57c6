// Blanking, tried on names that are generated with titles, apostrophes, hyphens and particles.
import unicode

import ./guide { Cover, Guide }
import ./handout { handout_for }
import ./passage { Passage }
import ./proofreading { concerns_for }

table Title | text: Str {
  untitled  | ""
  mr        | "Mr "
  dr        | "Dr. "
  lady      | "Lady "
  professor | "Professor "
}

table Forename | text: Str {
  plain        | "Edmund"
  accented     | "Zoë"
  double       | "Mary-Jane"
  korean       | "Jin-soo"
  elided       | "D’Arcy"
}

table Surname  | text: Str {
  plain        | "Thorne"
  irish        | "O’Hara"
  norman       | "d’Urberville"
  double       | "Smith-O’Brien"
  dutch        | "van der Berg"
  arabic       | "al-Rashid"
  like_a_title | "Young"
}

table Apostrophe | text: Str {
  curly          | "’"
  straight       | "'"
  backward       | "‘"
  letter         | "\u{2bc}"
}

table Hyphen  | text: Str {
  plain       | "-"
  unbreakable | "\u{2011}"
  left_out    | " "
}

table Setting | before: Str | after: Str {
  alone       | ""          | ""
  possessive  | "Is it "    | "’s coat?"
  quoted      | "‘"         | "’, she said"
  bracketed   | "a man ("   | ") at six o’clock"
  dashed      | "well—"     | "-like"
}

type Piece = whole | untitled | forename | surname | family
type Case = as_given | upper | lower | sentence

data FullName {
  title: Title,
  forename: Forename,
  surname: Surname,
  case: Case,
  apostrophe: Apostrophe,
}

data Mention { piece: Piece, case: Case, apostrophe: Apostrophe, hyphen: Hyphen, setting: Setting }

fn FullName.piece(self, piece: Piece) -> Text {
  match piece {
    :whole => "{@title.text}{@forename.text} {@surname.text}"
    :untitled => "{@forename.text} {@surname.text}"
    :forename => @forename.text
    :surname => @surname.text
    :family => "{@surname.text}s"
  }
}

fn Mention.spelling_of(self, name: FullName) -> Text {
  @case.write(name.piece(@piece).replace("’", @apostrophe.text).replace("-", @hyphen.text))
}

fn Case.write(self, text: Str) -> Text {
  match self {
    :as_given => text
    :upper => unicode.upper(text)
    :lower => unicode.lower(text)
    :sentence => unicode.upper(text[..1]) + unicode.lower(text[1..])
  }
}

// The text is in every place that the first handout prints, and the name is on the second.
fn guide_with(text: Str, name: FullName) -> Guide {
  var guide = Guide(Cover {}, 2, 2)
  entered = name.case.write(name.piece(:whole).replace("’", name.apostrophe.text))
  guide.pin(2, :character(0, Passage(entered)))
  guide.pin(1, :character(0, Passage("The lodger: {text}")), text)
  guide.pin(1, :quotation(0), text)
  guide.pin(1, :question, text)
  guide.set_chapter_title(1, Passage(text))
  guide.describe_meeting(0, none, Passage(text))
  guide.add_edition(text, :print)
  for chapter in 1..=3 { guide.set_start(0, chapter, chapter) }
  guide
}

test "a later name, however it's built and written, is one blank with a warning until it's due" (
  name: FullName,
  mention: Mention,
) {
  written = mention.spelling_of(name)
  text = "{mention.setting.before}{written}{mention.setting.after}"
  blanked = "{mention.setting.before}———{mention.setting.after}"
  guide = guide_with(text, name)

  handout = handout_for(guide, 0)
  (lodger, quotation) = (handout.portraits[0], handout.quotations[0])
  for printed in [
    handout.notice,
    handout.last_title,
    handout.stretches[0].edition,
    lodger.latest[0],
    quotation.text,
    handout.questions[0].text,
  ] {
    expect printed.text == blanked
  }

  expect lodger.name?.text == "The lodger: {blanked}" and quotation.speaker == lodger.name
  expect concerns_for(guide, 0) == [
    :name_in_notice(written),
    :name_in_title(written),
    :name_in_edition(written, 0),
    :name_in_note(written, guide.notes[1]),
    :name_in_note(written, guide.notes[2]),
    :name_in_note(written, guide.notes[3]),
  ]

  expect handout_for(guide, 1).portraits[0].earlier[0].text == text
  expect concerns_for(guide, 1) == [:no_questions]
}
