// The guide that the page opens with. The novel, its author and its editions are invented.
import time

import ./rules/edition { Medium, Place }
import ./rules/guide { Cover, Guide }
import ./rules/note { Person }
import ./rules/passage { Passage }

const chapter_titles: List<Text> = [
  "The Last Ferry", "A Room to Let", "The House on the Point", "Mr Crake Reads the Will",
  "A Light on the Marsh", "Samphire", "The Tide Tables", "An Advertisement", "The Shut Piano",
  "A Gentleman from Halifax", "Dinner for Seven", "The Parish Register", "Fog", "Notice to Quit",
  "The Heir in the Attic", "What Nell Said", "The Halifax Boat", "The Keeper of the Lamp",
  "Two Sets of Books", "Spring Tide", "The Breach", "Forty Lanterns", "Lady Day", "The First Ferry",
]

const bookmarks = [5, 10, 14, 19, 24]

type Role = nell | mother | ferryman | lodger | aunt | solicitor | grey_woman | claimant

fn Role.person(self) -> Person { Int(self) }

pub const sample_hint =
  "This is a sample guide. Drag ribbon 3 past chapter 15, and watch the lodger."

pub fn sample_guide() -> Guide {
  cover = Cover {
    title: "The Lamps of Saltmere",
    author: "Winifred Ashgrove",
    group: "Quay Street Library · Thursday Readers",
  }

  var guide = Guide(cover, chapter_titles.size, bookmarks.size)
  for index, title in chapter_titles { guide.set_chapter_title(index + 1, Passage(title)) }
  plan_meetings(edit guide)
  add_editions(edit guide)
  for (chapter, role, name, text) in characters {
    guide.pin(chapter, :character(role.person(), Passage(name)), text)
  }

  for (chapter, role, text) in quotations { guide.pin(chapter, :quotation(role?.person()), text) }
  for (chapter, text) in questions { guide.pin(chapter, :question, text) }

  guide
}

fn plan_meetings(edit guide: Guide) {
  for meeting, bookmark in bookmarks {
    guide.move_bookmark(meeting, bookmark)
    notice = match meeting {
      0 => "We meet at seven in the Local History Room. The kettle goes on at ten to."
      4 => "Please bring your copy back tonight."
      else => ""
    }

    guide.describe_meeting(
      meeting,
      time.Date.of(2027, 1, 14)?.plus_days(7 * meeting),
      Passage(notice),
    )
  }
}

// The large print has two gaps, to show what becomes of them.
fn add_editions(edit guide: Guide) {
  add_edition(edit guide, "Hardback", :print, [
    3, 21, 40, 58, 81, 99, 116, 137, 152, 174, 196, 221, 238, 255, 273, 298, 312, 331, 356, 377,
    394, 419, 441, 462, 478,
  ])
  add_edition(edit guide, "Paperback", :print, [
    1, 23, 46, 68, 95, 117, 138, 163, 181, 208, 234, 264, 285, 305, 327, 357, 374, 397, 427, 452,
    472, 502, 529, 554, 573,
  ])
  add_edition(edit guide, "Large print", :print, [
    7, 39, 72, 104, 144, 176, 206, 243, 269, 308, none, none, 420, 450, 482, 526, 550, 584, 628,
    665, 695, 739, 777, 814, 842,
  ])
  add_edition(edit guide, "Audiobook", :audio, [
    42, 2214, 4507, 6671, 9448, 11615, 13662, 16190, 18004, 20651, 23309, 26317, 28372, 30418,
    32593, 35601, 37296, 39583, 42597, 45132, 47178, 50195, 52843, 55379, 57306,
  ])
}

fn add_edition(edit guide: Guide, name: Str, medium: Medium, places: [Place?]) {
  guide.add_edition(name, medium)
  for index, place in places { guide.set_start(guide.editions.size - 1, index + 1, place) }
}

const characters: List<(Int, Role, Text, Text)> = [
  (1, :nell, "Nell Garrity", "Nineteen, and our narrator. She keeps the accounts at the Curlew."),
  (1, :lodger, "The lodger", "Comes for the winter, and pays in foreign silver."),
  (1, :ferryman, "Tom Oake", "The ferryman. He knows who crosses, and tells nobody."),
  (2, :mother, "Mrs Garrity", "Nell’s mother, a widow with six rooms to let and one taken."),
  (3, :aunt, "Miss Augusta Harrowby", "Lives alone at Saltmere House, and lays two places."),
  (4, :solicitor, "Mr Crake", "The solicitor. If no heir is found by Lady Day, he may sell."),
  (5, :grey_woman, "The woman in grey", "Seen on the sea wall after dark, carrying a lamp."),
  (7, :lodger, "", "He corrects the tide tables from memory."),
  (8, :nell, "", "She takes work copying letters for Mr Crake."),
  (
    10,
    :claimant,
    "The gentleman from Halifax",
    "Answers the advertisement, wearing the family ring.",
  ),
  (11, :aunt, "", "She welcomes the claimant, but gives him the wrong chair."),
  (13, :lodger, "", "He leads Nell over the marsh in fog, by a path on no map."),
  (14, :mother, "", "Leaned on by Mr Crake, she gives her only guest a week’s notice."),
  (15, :lodger, "Edmund Thorne", "He is Miss Harrowby’s nephew, and the heir to Saltmere."),
  (16, :ferryman, "", "He knew Edmund on the first night, by the way he stepped aboard."),
  (17, :claimant, "Silas Dunnock", "An actor from Hull, hired by the week."),
  (
    18,
    :grey_woman,
    "Judith Pell",
    "Edmund’s old nurse, who has lit the causeway for twenty years.",
  ),
  (19, :solicitor, "", "He has been pocketing the money for the sea wall."),
  (21, :aunt, "", "She opens the house to the whole village on the night of the flood."),
  (24, :nell, "", "She becomes steward of the estate, on her own terms."),
]

const quotations: List<(Int, Role?, Text)> = [
  (1, :nell, "Twice a day we were an island, and we behaved like one the rest of the time."),
  (2, :lodger, "I should like a window that faces the house. Any house."),
  (6, :mother, "A secret is only a debt that nobody has sent in the bill for."),
  (9, :aunt, "It is not out of tune. It is keeping the tune it had."),
  (13, :lodger, "Put your feet where I put mine, and don’t ask how I know."),
  (14, none, "The fog lifted at noon, and left everything slightly nearer than it had been."),
  (16, :nell, "You let me explain your own staircase to you."),
  (18, :grey_woman, "I never thought he would come. I only thought he might."),
  (22, :ferryman, "The sea doesn’t want the land. It just forgets whose it is."),
]

// The question on chapter 9 lets a name slip, to show what becomes of that.
const questions: List<(Int, Text)> = [
  (1, "Nell says that she “only writes down what things cost”. Do you believe her?"),
  (3, "Is Miss Harrowby’s second place at table hope, habit or reproach?"),
  (5, "Everyone has a story about the light on the marsh. What does each say about its teller?"),
  (7, "What does the lodger notice that a stranger wouldn’t, and what does he miss?"),
  (8, "Is Nell wrong to read the letters that she’s paid to copy?"),
  (9, "The letter in the piano is unsigned. Why might Judith Pell have hidden it there?"),
  (10, "Why is the village so ready to like the gentleman from Halifax?"),
  (11, "Who comes off best at the dinner, and who only thinks so?"),
  (12, "A page has been cut from the register. Who has most to gain?"),
  (14, "Would you have done as Mrs Garrity does?"),
  (15, "When did you first suspect who the lodger was? Did the author play fair?"),
  (16, "Is Nell angrier at being deceived, or at not having guessed?"),
  (18, "Is Judith’s twenty years of lamplight devotion, or penance?"),
  (19, "Mr Crake says that he only borrowed from the future. Who else in the book does?"),
  (21, "Does the flood settle anything that the law couldn’t?"),
  (23, "Has Edmund earned Saltmere, or merely inherited it?"),
  (24, "The book ends with a contract, and not a wedding. Were you disappointed?"),
]
