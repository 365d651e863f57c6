# Book Group Guide Maker

This page is for a librarian whose book group reads one long novel over several weeks. She writes one guide
to the novel, and the page makes a handout for each meeting, with no spoilers and with the place to stop in
every edition on loan. It also makes a slip to put in each copy beforehand.

To start it, run `stet run --watch` in this folder, and open the address that it prints. You need Stet, and
Node 22.15 or later. Stet's pages are experimental, and this one has been tried only in Chromium.

## Making a handout

The page opens with a guide to an invented novel, *The Lamps of Saltmere*, whose lodger turns out in chapter 15
to be the heir. A ribbon hangs where each meeting stops. Suppose that the third meeting should read that far.

1. Click **Meeting 3**, above the chapters. Its handout says "Read chapters 11 to 14", stops the hardback at
   page 273, and tells of "The lodger".
2. Drag ribbon 3 one chapter to the right. The page says "Meeting 3 now stops after chapter 15. 1 question
   moved from meeting 4."
3. Look at the handout again. It now stops the hardback at page 298, names Edmund Thorne, and asks "When did
   you first suspect who the lodger was?"
4. Click **1 thing to check**, and then "Large print: chapter 11’s start is missing, and prints as a gap."
   Type 346 in the box that it leads to, and press Enter. The page says "Ready to print".
5. Click **Print handout 3**.

## What's proved, and what's only tested

It's proved that a handout takes no note, title or notice from beyond its bookmark, that later names are blanked
but for the exceptions below, that each question is asked exactly once, and that no page or time is guessed. So
is most of what an edit does to the guide, and that the ribbons go to the evenest plan when they're evened out.

The proofs are about the values that go on a handout or a slip, and they start from a text's words. Splitting a
text into words is only tested, and so is deciding which names readers know. So are drawing and printing, the
editor's controls, figures and warnings, saving, Undo, and that the page never stops with an error. It isn't proved
that "Ready to print" means that nothing is wrong, and [some names do get past](#limits).

## The rest of the page

- The arrow keys move a ribbon too, and Escape abandons a drag.
- **Notes** pins character notes, quotations and questions to the chapter where a reader would first know them.
  A character note can give someone a new name from that chapter on, and **Characters** shows each person's story.
- **Editions** takes the page or the time at which each chapter begins, which counts once she leaves its box or
  the page. **Meetings** and **Book** have the dates, the cover and the chapters.
- **Plan by** chooses an edition, and each meeting shows how much reading it has in that one. **Even out the
  reading** moves the ribbons, and **Hold** keeps one at a cliffhanger.
- **Slips** shows the slip for each edition's copies, with every meeting's pages.
- **Print** prints what's in the preview, in ordinary or large type: one handout, one slip or all the slips.
  The things to check are its gaps, places out of order and blanked names, and each leads to where it's mended.
- The page holds one guide, which it saves in this browser as she goes. **Download** and **Open** let her keep
  several.

## The rules that it keeps

Each rule is in bold, and is followed by what is proved of it and what is only tested.

### Handouts

**Nothing pinned beyond the bookmark is on that meeting's handout, even a name.**

These are proved, in [promises.stet](site/src/rules/promises.stet):

- Later notes, chapter titles and notices make no difference to a handout, apart from deciding which names are
  blanked. Of the later meetings it tells only how many there are, and the next one's date, bookmark, stops and
  amounts.
- It has the meeting's own number, date and notice, its last chapter's title, and the next meeting's date and
  bookmark. Only a handout that reaches the last chapter has no next meeting.
- Everyone with a character note at or before the bookmark is on it once, and nobody else is. Each has all of
  those notes, in order, and goes by the latest name in them. Of two names on one chapter, the one whose note was
  added last counts.
- After the first meeting, a person is marked "new" just when readers hadn't met them by the last one. They have
  an "until now" name just when the last meeting knew them by another.
- It has just the quotations on the meeting's own chapters, in order, each with its speaker's latest name at the
  bookmark.
- Every text and name on it has been through the blanking, except the book's title, its author and the group's
  name.

It's only tested that a note with no name and no text is left out.

### Later names

**A later name prints as ——— wherever it's written,** whether in a note, a chapter's title, a notice or an
edition's name, unless she overrules that. A later name is one that's pinned beyond the bookmark, and that readers
don't already know.

These are proved of any text on a handout, in [name_promises.stet](site/src/rules/name_promises.stet) and
`Veil.over`:

- A later name of two words or more is blanked if it's written out whole, whatever she has allowed.
- A later name of one word is blanked, and so is each capitalised word of a longer one. The exceptions are a word
  that a known name has too, a listed everyday word such as "rose" in lower case, an initial, and a word such as
  "Mrs". Those last are a fixed list, in [name.stet](site/src/rules/name.stet).
- Such a word's plural in "s" or "es" is blanked too, if the word has three letters or more, unless a known name
  has that plural.
- A compound such as "O’Hara", "Jin-soo" or "de Winter" is blanked, unless readers know every word of it.
- A later name of up to twelve words is blanked where it's shortened to two of its capitalised words that stand
  together, unless one known name has both. So "Mrs Nell Thorne" hides "Nell Thorne" and "Mrs Thorne" from readers
  who know a Nell and a Thorne. Initials aren't covered.
- A name can count as known only if a known name has all of it, starting at its first or second word.
- No word is blanked unless it's a word of a name that's pinned beyond the bookmark, or the plural of one. The
  others print as they were written.

These are only tested, by examples and on generated names with titles, apostrophes, hyphens and particles:

- A word is found whatever its case or accents. A name's compounds are found, and each is one blank.
- The exceptions above do print, so Mrs Williams prints although a William is to come. But an everyday word is
  blanked if it stands beside another word of that name.
- A name that ends in lower case, such as "Edmund thorne" or "Old woman", counts as capitalised, unless it has a
  possessive or a word such as "the". So do the words of a name with no capitals at all.
- Readers who know "Miss Augusta Harrowby" know a later "Miss Augusta" or "Augusta Harrowby". Otherwise a later
  name is blanked even inside a known one.
- An aside in a name makes nothing known, so "The lodger (Edmund)" prints as "The lodger (———)". An aside is in
  brackets, or follows any mark but a full stop, a quotation mark, "&" or a hyphen that joins two words.

### Overruling a blank

**She can overrule a blank,** since the page can't tell "Will Nell stay?" from a spoiler.

These are proved, in [passage.stet](site/src/rules/passage.stet) and `Veil.over`:

- A word that she has allowed prints at that place in that text, unless it's in a later name that's written out
  whole. It makes nothing known, so the same word is blanked anywhere else, even in the same sentence.
- The words that she allowed are always the words at that place, and rewording a text leaves nothing allowed in it.
- Allowing one blank, or taking one back, changes no other.

These are only tested:

- The editor lists each blank under its text, with the words around it and **Print it here**. What she has allowed
  stays in the list, with **Take it back**. A chapter's title has blanks only while a meeting stops there, since it
  isn't printed otherwise.
- A whole name of two words or more isn't offered, and is blanked whole even if some of its words were allowed
  before it was pinned. A word that only shares its blank, as "Will" does in "Will May Archer stay?", can be allowed
  by itself.
- Any change to a text takes back what was allowed in it, and no other edit does. No edit passes what she allowed
  to other words or another text.
- A character note's name and its words are two texts. An edition's name is one, so what she allows in it prints
  on its slip and on the handouts alike.

### Questions

**Moving a bookmark never loses or repeats a question, and none is asked before its chapter is read.** A
question's own meeting is the one that reads its chapter, and **Ask at** puts it off to a later one.

These are proved, in promises.stet, [guide.stet](site/src/rules/guide.stet) and
[renumbering.stet](site/src/rules/renumbering.stet):

- Each question that isn't empty is on exactly one handout, once, with its own words and chapter. It's at the
  meeting that she chose, if that meeting has read the chapter, and otherwise at its own. No handout has any other
  question.
- A handout's questions are in the book's order. One is marked "carried over" just when its chapter was read for
  an earlier meeting.
- Putting a question off records the chosen meeting, or cancels the choice if that's the question's own. It changes
  nothing else in the guide, and no slip. Only a question can be put off, and only to a meeting that exists.
- A choice stays with its meeting through moving a bookmark, evening out, inserting or removing a chapter, and
  splitting or removing another meeting. If the chosen meeting is split, it stays with the half that keeps the date
  and notice. If that meeting is removed, it passes to the one that takes its chapters.

These are only tested:

- **Ask at** offers the question's own meeting and each later one.
- A choice outlasts pinning the question elsewhere. While its chapter is beyond the chosen meeting's bookmark, the
  editor says why it's asked at its own. The choice counts again once that meeting reaches the chapter.
- A question that's put off has the blanks of the handout that asks it, and they're that handout's things to check.
- In the editor it stays under its chapter, and says where it's asked. Opening it, or choosing a meeting, turns the
  preview to that handout. The counts above the ribbons follow it, and so does the number of questions that a
  ribbon is said to have moved.

### Pages and times

**A missing page or time is a gap, and is never guessed.** The stop is where the next chapter begins, since the
page before might not be the right one.

These are proved, in promises.stet, [slip_promises.stet](site/src/rules/slip_promises.stet) and `concerns_for`:

- A handout has every edition, with exactly the start and the stop that were entered, or a gap where none was.
  "Next time" has each one's stop and amount for the next meeting, under the name that the handout gives it.
- A slip has a row for each meeting, with its number, date, chapters, start, stop and amount.
- An amount is the stop minus the start. It's a gap just when a place is missing, or the stop is before the start.
- **Slips, handouts and "Next time" agree on a meeting's places and amounts.**
- A handout that gives any edition a stop before its start has something to check.

These are only tested:

- A gap prints as a dotted line. An amount prints in pages, or to the nearest minute with halves going up.
- Pages and times are read as they're typed. A time needs hours, minutes and seconds, since 12:30 could mean two
  things.
- A gap or a place out of order on a handout, on a slip or in "Next time" is a thing to check. If a stop is before
  its start and each is in order with its own neighbours, the places out of order between them are listed. So **a
  handout with a stop before its start is never "Ready to print".**

### Slips

**Nothing that's pinned to any chapter is on a slip, even a name, unless she allowed that very word there.** The
edition's name is blanked by the rules above, as if every character's name were still to come. So a slip may blank
a name that every handout prints.

These are proved, in slip_promises.stet, and start from words as a handout's proofs do:

- Notes, chapter titles and notices make no difference to a slip, apart from deciding which names are blanked.
- In the edition's name, a character's name of two words or more is blanked if it's written out whole, wherever
  it's pinned and whatever she has allowed.
- Each capitalised word of a character's name is blanked too, unless she allowed it there or it's an everyday word
  in lower case. Initials and words such as "Mrs" aren't covered.
- No word is blanked unless it's a word of a character's name, or the plural of one.

### Evening out

**Evening out never moves a held ribbon, leaves a meeting without a chapter, or loses or repeats a question.**

These are proved, in `Guide.even_out` and [evenness.stet](site/src/rules/evenness.stet):

- It changes nothing but bookmarks that aren't held, so the meetings keep their number, dates and notices.
- When it goes ahead, it makes the sum of the squares of the amounts least, in exact pages or seconds. In a tie the
  earliest first bookmark wins, then the earliest second, and so on.

These are only tested:

- It goes ahead if the edition has no gap and no place out of order, anywhere in the book. Otherwise nothing moves,
  and the page names the first such place.
- Any ribbon but the last can be held, and she can still drag it.
- The edition to plan by isn't saved. It's the first again after a reload, when another guide is opened, or when
  the chosen one is removed.

### Other edits

**Every meeting keeps at least one chapter, and the last bookmark stays at the end of the book.** That's proved of
every edit, and so is that no note is left outside the book.

These are proved too, in guide.stet and renumbering.stet. Where a text is kept, so is what she allowed in it.

- Moving a bookmark changes nothing else, and a held one stays held.
- Splitting or removing a meeting changes no page, and nothing in a note but the number of the meeting that it's
  put off to. The other meetings keep their dates, notices, bookmarks and holds, except that the last one always
  ends the book and is never held. A split leaves the hold with the old stop, and a removed meeting's hold goes.
- When a chapter is inserted or removed, every other chapter keeps its title, notes, pages and meeting, so no
  meeting learns of a note sooner or later than it did. Every meeting keeps its hold. A new chapter's pages are
  gaps, and inserting it leaves each stop as it was or makes it a gap.
- Entering a page changes no other page, and adding, revising or deleting a note changes no other note. Adding,
  renaming or removing an edition leaves the others as they were. Except for renaming, it isn't proved that these
  edits leave the rest of the guide alone.

**A number that's typed in "Pinned to" pins the note to just that chapter.** If the book has no such chapter, the
note stays where it was, and the page says so. A pause of over a second begins a new number. This is only tested.

**A double click never allows or removes anything but what its first click was on.** It's proved, in
[app.stet](site/src/app.stet), that the page checks for a second click before it allows a blank, takes one back,
removes an edition, a meeting or a chapter, or runs a note's **Delete**. It's only tested that a double click on
those, or on the everyday words' buttons, does what one click does, and that quick clicks on Undo, Redo and the
arrows all count.

### Undo

**Ctrl+Z never takes back an earlier change while a later one stands.** Wherever the focus is, it takes back her
latest change, and Ctrl+Shift+Z or Ctrl+Y puts that back.

That and these are only tested:

- A paste is one change, and so is a run of typing in one box, even if it hasn't been entered yet.
- The Undo and Redo buttons take a run of changes to one note, or to one meeting's date and notice, in one press.
  Ctrl+Z goes through those box by box.
- Allowing a blank, taking that back, an **Ask at** choice and a hold are each a step of their own. So is evening
  out, unless nothing moves.
- While a dialog is open, or an everyday word is being written, Ctrl+Z works only on what's typed there.
- Half a date can be taken back, but not put back.

### Saving and printing

What she has allowed, put off and held is saved and downloaded with the guide, and an older guide opens with none
of those. This is only tested.

**While a saved guide that can't be read is kept, the page says so and she can download it,** exactly as it was
stored. Each such text has its own warning, which stays through edits, reloads and opening another guide, until
she discards that text. Downloading discards nothing, and Undo doesn't bring back what was discarded. It's proved,
in app.stet, that the page discards a text only after she has confirmed, and the rest is only tested.

**On paper, the editions' names stand apart, each with its own stop,** however many there are, and in either size
of type. A word is broken only if it's wider than a whole line. This is only tested, at the widths of A4 and Letter.
That each slip starts its own page was checked by hand, since the tests' browser doesn't split a printout into pages.

## Limits

These names get past the blanking:

- The book's title, its author and the group's name print as they're written, with no warning. Readers see them
  before they begin.
- A word of a known name prints although a later name shares it, so Nell Garrity is still Nell although she'll be
  Nell Thorne. If the known name has it in lower case, as in "The woman in grey", it prints only in lower case. The
  note that gives the known name says so, which is the only warning for "Lodger Edmund" or "Tom, the ferryman".
  "Edmund the lodger" is a thing to check as well, since the page can't tell that slip from "Tom the ferryman".
- "Mrs Edmund Thorne" makes a later "Edmund Thorne" known.
- An aside prints if its whole name is repeated later, as when "The lodger, Edmund" is pinned both before and beyond
  the bookmark.
- A lower-case word in a later description prints, as "heir" does for "Edmund, the heir", unless the description
  has no capitals: "the man from the sea" blanks "man", "from" and "sea".
- A two-letter name's plural prints, as "the Wus" does with Mei Wu to come.
- Near misses and initials aren't caught. "Edmund1", "OHara", a name that's hyphenated across two lines, "Thorne"
  when only "The Thornes" is pinned, and the "E." of "E. ———" all print.
- The page only knows the names that character notes give, as whole words. It can't spot a misspelling or a hint,
  or a name in a language that's written without spaces.

These are the other limits:

- A name counts as written out whole without its asides, and whatever punctuation is between its words. So while a
  May Welland is to come, "in May. Welland" can't be allowed. A compound's parts count as words, so nor can
  "Jin-soo", if that's all of someone's name. She has to reword those.
- "It's an everyday word" doesn't help with a pair of a name's words, such as "old; will" with Old Will Stone to
  come. **Print it here** does.
- An **Ask at** choice can't be cancelled while the question's own meeting is the last.
- While the "Pinned to" list is dropped down, the keys are the browser's. It marks a line that starts with them,
  and she chooses from there.
- Undo goes back 200 steps, and only until the page is reloaded. Each change that Ctrl+Z would take back by itself
  counts as one.
- Pasted titles lose their blank lines, and fill several chapters only in **Book**.
- Dates aren't things to check, even if they run backward.
- Only a slip's first page names its edition.

## The code

`stet test` runs the tests, `stet prove` checks the proofs, and `stet release` writes the site to site/dist.

In site/src, rules/ has the plain types and functions, state/ has what the page remembers, and views/ has what it
draws, each with its styles and tests beside it. The page tests share [helpers.tests](site/src/helpers.tests), and
[undoing.stet](site/src/state/undoing.stet) decides what one press of Undo takes back.

The page uses Stet's look, panes, data table, undo, tabs, menus, dialogs, toasts, tooltips, shortcuts, MultiSelect,
file button and icons. It leaves these parts that might have fitted:

- Shortcuts' `Listener` leaves Ctrl+Z to the browser in a box, so the page takes only its names for the keys.
- List keys' typeahead matches the start of a label, and "Pinned to" needs the exact number.
- The range slider has two thumbs, and a book needs a ribbon for each meeting. The ribbons use sortable's
  `dragging` instead.
- Sortable lists aren't needed, since notes go in the book's order.
- The data table's grid edits a row type's own fields, and editions come and go as the page runs. So the table of
  pages has a field in each cell.
- A slip's rows are a plain table, and not the data table. That is a box to scroll and sort, which draws only the
  rows in view, and a slip has to put every row on paper, in the handout's type.
