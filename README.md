# Book Group Guide Maker

A librarian writes one guide to a long novel, and this page makes a handout for each of her group's
meetings, with no spoilers and with the place to stop in every edition on loan. It also makes a slip
to put in each copy beforehand. It opens with a guide to an invented novel, *The Lamps of Saltmere*.

- **Drag a ribbon** along the chapters, or move it with the arrow keys, to change where its meeting
  stops. The handout follows. Escape abandons a drag.
- **Notes** pins character notes, quotations and questions to the chapter where a reader would first
  know them. A character note can give someone a new name from that chapter on, and **Characters**
  shows each person's story. A question's **Ask at** puts it off to a later meeting.
- **Editions** takes the page or the time at which each chapter begins, which counts once you leave
  its box or the page. **Meetings** and **Book** have the dates, the cover and the chapters.
- **Plan by** an edition, and each meeting shows how much reading it has in that one. **Even out the
  reading** moves the ribbons, apart from any that you **Hold** to keep a cliffhanger.
- **Slips** shows the slip that goes in each edition's copies, with every meeting's pages.
- **Print** what's in the preview, in ordinary or large type: one handout, one slip or all the slips.
  The button above it lists any gaps, places out of order and blanked names, and leads to each.
- The guide is saved in this browser as you go, and the last 200 steps can be undone until the page
  is reloaded. The page holds one guide, so use **Download** and **Open** to keep several.
- If a saved guide can't be read, a warning offers to download its text, exactly as it was stored.

It's written in Stet, whose pages are experimental, and has been tried only in Chromium.

    stet run --watch    # serves the page; this and the tests need Node 22.15 or later
    stet test
    stet prove
    stet release        # writes the site to site/dist

## The rules that it keeps

**Nothing pinned beyond the bookmark is on that meeting's handout, even a name.** Later notes and
chapter titles are left out. If a later name is written in an earlier note, a chapter's title, a
notice or an edition's name, it prints as ——— unless she overrules that, and the editor says so.
[Limits](#limits) has the names that get past this.

- That covers the whole name and each capitalised word of it, whatever their case or accents, but not
  an initial or a word such as "Mrs" by itself. A compound such as "O’Hara", "Jin-soo" or "de Winter"
  is one blank. A word that's listed as an everyday one, such as "rose", is let through in lower case,
  unless it stands beside another word of that name.
- A name that ends in lower case, such as "Edmund thorne" or "Old woman", counts as capitalised, unless
  it has a possessive or a word such as "the". So do the words of a name with no capitals at all.
- A word that's also in a name that readers know prints, so Nell Garrity is still Nell although she'll
  be Nell Thorne. If the known name has it in lower case, as in "The woman in grey", it prints only in
  lower case. The note that gives the known name says so. "Edmund the lodger" is also listed among the
  things to check, since the page can't tell that slip from "Tom the ferryman". "Tom, the ferryman"
  isn't listed.
- Mrs Williams prints although a William is to come. Readers who know "Miss Augusta Harrowby" know a
  later "Miss Augusta" or "Augusta Harrowby". Otherwise a later name is blanked even inside a known one.
- Two words of a later name are blanked where they stand together, unless one known name has both. So
  "Mrs Nell Thorne" hides "Nell Thorne" and "Mrs Thorne" from readers who know a Nell and a Thorne.
- An aside in a name makes nothing known, so "The lodger (Edmund)" prints as "The lodger (———)". An
  aside is in brackets, or follows any mark but a full stop, a quotation mark, "&" or a hyphen that
  joins two words. It does print if that whole name is repeated beyond the bookmark.

**A number that's typed in "Pinned to" pins the note to just that chapter.** If the book has no such
chapter, the note stays where it was, and the page says so. A pause of over a second begins a new number.
While the list is dropped down, the keys are the browser's: it marks a line that starts with them, and she
chooses from there.

**She can overrule a blank,** since the page can't tell "Will Nell stay?" from a spoiler. Each blank is
listed under its text in the editor, with the words around it and **Print it here**. A chapter's title
has blanks only while a meeting stops there, since it isn't printed otherwise.

- That allows just those words, at that place in that text, on every handout or slip that prints it.
  It makes nothing known, so the same words are blanked anywhere else, even in the same sentence.
- A later name of two words or more that's written out whole can't be allowed. It's blanked whole, even
  if some of its words were allowed before it was pinned. A word that only shares its blank, as "Will"
  does in "Will May Archer stay?", can be allowed by itself.
- What she has allowed stays in the list, with **Take it back**. Each of the two is one step for Undo.
- Any change to a text takes back what was allowed in that text, and no other edit does. A character
  note's name and its words are two texts. No edit passes what she allowed to other words or another text.
- What's allowed is saved and downloaded with the guide. Older guides open with nothing allowed.

**Moving a bookmark never loses or repeats a question.** Every meeting keeps at least one chapter, and
the last bookmark stays at the end of the book.

**Putting a question off changes no other question or note, no ribbon and no slip.** **Ask at** offers
the question's own meeting, which is the one that reads its chapter, and each later one. A guide with
nothing put off prints as it did before there was that choice.

- The question leaves its own meeting's handout for the chosen one's, where it keeps its chapter's number
  and goes in the book's order. It's marked "carried over" if its chapter was read for an earlier meeting.
- Its names are blanked as on the rest of that handout, and are that handout's things to check. What she
  has allowed in it stays allowed.
- In the editor it stays under its chapter, and says where it's asked. Opening it, or choosing a meeting,
  turns the preview to that handout. The counts above the ribbons follow it, and so does the number of
  questions that a ribbon is said to have moved.
- She chooses a meeting and not a chapter. The choice outlasts moving a ribbon, evening out, pinning the
  question elsewhere, and splitting or removing another meeting. Choosing its own meeting cancels it,
  unless that's the last.
- If the chosen meeting is split, the choice stays with the half that keeps the date and notice. If it's
  removed, the choice passes to the meeting that takes its chapters.
- **A question is never asked before its chapter is read.** While its chapter is beyond the chosen
  meeting's bookmark, it's asked at its own meeting, and the editor says why. The choice is kept, and
  counts again once that meeting reaches the chapter.
- A choice is one step for Undo, and is saved and downloaded. Older guides open with nothing put off.

**A missing page or time is a gap, and is never guessed.** It prints as a dotted line. The stop is
where the next chapter begins, since the page before might not be the right one. A time needs hours,
minutes and seconds, since 12:30 could mean two things.

**Slips, handouts and "Next time" agree on a meeting's places, and no amount is guessed.** An amount is
the stop minus the start, in pages or to the nearest minute, with halves going up. It's a gap if either
place is missing, or the stop is before the start.

- "Next time" gives each edition's stop and amount for the next meeting. The editions' names are blanked
  there as they are on the rest of that handout.
- A gap or a place out of order on a handout, on a slip or in "Next time" is a thing to check. If a stop is
  before its start and each is in order with its own neighbours, the places out of order between them are
  listed. So **a handout with a stop before its start is never "Ready to print".**

**Evening out never moves a held ribbon, leaves a meeting without a chapter, or loses or repeats a
question.** It makes the sum of the squares of the amounts least, in exact pages or seconds. In a tie
the earliest first bookmark wins, then the earliest second, and so on.

- The meetings keep their number, dates and notices. It's one step for Undo, or none if nothing moves.
- It needs an edition with no gap and no place out of order, anywhere in the book. Otherwise nothing
  moves, and the page names the first such place.
- Any ribbon but the last can be held. She can still drag it, and it stays held. When a meeting is split
  the hold stays with the old stop, and it goes when its meeting is removed or becomes the last.
- Holds can be undone, and are saved and downloaded. Older guides open with none.
- The edition to plan by isn't saved. It's the first again after a reload, when another guide is opened,
  or when the chosen one is removed.

**Nothing that's pinned to any chapter is on a slip, even a name, unless she allowed that very word
there.** A slip has no notes, notices or chapter titles. The edition's name is blanked by the rules above,
as if every character's name were still to come, so an everyday word in lower case still prints.

- An edition's name is one text, so what she allows in it prints on its slip and on the handouts alike.
  A name that's written out whole is always blanked on the slip, even one that every handout prints.

**Ctrl+Z never takes back an earlier change while a later one stands.** Wherever the focus is, it takes
back her latest change, and Ctrl+Shift+Z or Ctrl+Y puts that back. A paste is one change, and so is a run
of typing in one box, even if it hasn't been entered yet.

- The Undo and Redo buttons take a run of changes to one note, or to one meeting's date and notice, in one
  press. Ctrl+Z goes through those box by box.
- While a dialog is open, or an everyday word is being written, Ctrl+Z works only on what's typed there.
- Half a date can be taken back, but not put back.

**On paper, the editions' names stand apart, each with its own stop,** however many there are, and in
either size of type. A word is broken only if it's wider than a whole line.

**A double click never allows or removes anything but what its first click was on.** On any button that
allows, takes back, removes or deletes, it does what one click does. Quick clicks on Undo, Redo and the
arrows all count.

**While an unreadable guide is kept, the page says so and she can download it.** Each such text has its
own warning, which stays through edits, reloads and opening another guide, until she discards that text
and confirms it. Downloading discards nothing, and Undo doesn't bring back what was discarded.

## Limits

- The book's title, its author and the group's name print as they're written, with no warning. Readers
  see them before they begin.
- A word of a known name prints although a later name shares it. That goes for Nell Garrity's "Nell",
  and for the "Edmund" of "Lodger Edmund". The only warnings are those above.
- Near misses and initials aren't caught. "Edmund1", "OHara", a name that's hyphenated across two lines,
  "Thorne" when only "The Thornes" is pinned, and the "E." of "E. ———" all print.
- The page only knows the names that character notes give, as whole words. It can't spot a misspelling
  or a hint, or a name in a language that's written without spaces.
- A name counts as written out whole without its asides, and whatever punctuation is between its words.
  So while a May Welland is to come, "in May. Welland" can't be allowed. A compound's parts count as
  words, so nor can "Jin-soo", if that's all of someone's name. She has to reword those.
- A two-letter name's plural prints, as "the Wus" does with Mei Wu to come.
- A lower-case word in a later description prints, as "heir" does for "Edmund, the heir", unless the
  description has no capitals: "the man from the sea" blanks "man", "from" and "sea".
- "Mrs Edmund Thorne" makes a later "Edmund Thorne" known.
- An aside prints if its whole name is repeated later, as when "The lodger, Edmund" is pinned both before
  and beyond the bookmark.
- "It's an everyday word" doesn't help with a pair of a name's words, such as "old; will" with Old Will
  Stone to come. **Print it here** does.
- An **Ask at** choice can't be cancelled while the question's own meeting is the last.
- Undo goes back 200 steps. Each change that Ctrl+Z would take back by itself counts as one.
- Pasted titles lose their blank lines, and fill several chapters only in **Book**.
- Dates aren't things to check, even if they run backward.
- Only a slip's first page names its edition.

## What's proved, and what's only tested

The proofs are about what goes on a handout or a slip, and what an edit does to the guide. Drawing those on
the screen or on paper is only tested, and so is that the page never stops with an error while making them.

**Proved of every handout** ([promises.stet](site/src/rules/promises.stet)):

- Later notes, chapter titles and notices make no difference to it, apart from deciding which names are
  blanked. Of the later meetings it tells only how many there are, and the next one's date, bookmark, stops
  and amounts.
- Each question that isn't empty is on exactly one handout, once, with its own words and chapter. It's at
  the meeting that she chose, if that meeting has read the chapter, and otherwise at its own. No handout has
  any other question, or asks about a chapter beyond its bookmark.
- Its questions are in the book's order. One is marked "carried over" just when its chapter was read for an
  earlier meeting. With nothing put off, it has just the questions on its own chapters, and none is marked.
- Everyone with a character note at or before the bookmark is on it once, and nobody else is. Each has all
  of those notes, in order, and goes by the latest name in them. Of two names on one chapter, the one whose
  note was added last counts. That a note with no name and no text is left out is only tested.
- After the first meeting, a person is marked "new" just when readers hadn't met them by the last one. They
  have an "until now" name just when the last meeting knew them by another.
- It has just the quotations on the meeting's own chapters, in order, each with its speaker's latest name at
  the bookmark.
- It has the meeting's own number, date and notice, its last chapter's title, and the next meeting's date and
  bookmark. Only a handout that reaches the last chapter has no next meeting.
- Every edition is on it, with exactly the start and the stop that were entered, or a gap where none was.
- "Next time" has every edition too, with exactly the stop that was entered. Its amount is the stop minus the
  start, and is a gap just when a place is missing or the stop is before the start.
- Every text and name on it has been through the blanking, except the book's title, its author and the
  group's name.
- If it gives any edition a stop before its start, it has something to check (`concerns_for`). Which places
  are listed, and that the page then doesn't say "Ready to print", are only tested.

**Proved of every slip** ([slip_promises.stet](site/src/rules/slip_promises.stet)):

- It has a row for each meeting, with its number, date and chapters, exactly the start and the stop that
  were entered, and the amount between them or a gap.
- A row has the same start and stop as that meeting's handout, and the same stop and amount as the "Next
  time" before it.
- Notes, chapter titles and notices make no difference to it, apart from deciding which names are blanked.
- In the edition's name, a character's name of two words or more is blanked if it's written out whole,
  wherever it's pinned and whatever she has allowed.
- So is each capitalised word of a character's name, unless she allowed it there or it's an everyday word in
  lower case. Initials and words such as "Mrs" aren't covered.
- No word is blanked unless it's a word of a character's name, or the plural of one.

**Proved of evening out** (`Guide.even_out` and [evenness.stet](site/src/rules/evenness.stet)):

- It changes nothing but bookmarks that aren't held, and every meeting keeps a chapter. So each question
  is still on exactly one handout.
- When it goes ahead, no other bookmarks that keep the holds have a smaller sum of squares, and none that tie
  are earlier. That it goes ahead whenever the edition has no gap and no place out of order is only tested.

**Proved of blanking,** for any text on a handout ([name_promises.stet](site/src/rules/name_promises.stet),
and `Veil.over`). A later name here is one that's pinned beyond the bookmark, and that readers don't already
know. It can count as known only if a known name has all of it, starting at its first or second word.

- A later name of two words or more is blanked if it's written out whole, whatever she has allowed.
- A later name of one word is blanked, and so is each capitalised word of a longer one. The exceptions are a
  word that a known name has too, an everyday word in lower case, an initial, and a word such as "Mrs".
- So is such a word's plural in "s" or "es", unless a known name has that plural. A word of one or two
  letters isn't covered: with Mei Wu to come, "the Wus" prints.
- A compound in a later name, such as "O’Hara", is blanked, unless readers know every word of it.
- A later name of up to twelve words is blanked when it's shortened to two of its capitalised words, such as
  "Nell Thorne" or "Mrs Thorne", unless one known name has both. Initials aren't covered.
- A word that she has allowed prints at that place in that text, unless the first of these rules blanks it.
- No word is blanked unless it's a word of a name that's pinned beyond the bookmark, or the plural of one.
  The others print as they were written.

On handouts and slips alike, those proofs start from words. **Splitting a text into words, ignoring their
case and accents, and finding a name's compounds and asides are only tested,** by examples and on generated
names with titles, apostrophes, hyphens and particles. So are deciding which names count as known, telling a
description from a proper name, blanking a name that was typed without its capitals, and that the exceptions
do print. The words such as "Mrs" are a fixed list, in [name.stet](site/src/rules/name.stet).

**Proved of edits** ([guide.stet](site/src/rules/guide.stet), [passage.stet](site/src/rules/passage.stet)
and [renumbering.stet](site/src/rules/renumbering.stet)):

- None leaves a meeting without a chapter, or a note outside the book.
- Moving a bookmark changes nothing else. A held one stays held.
- Splitting or removing a meeting changes no page, and nothing in a note but the number of the meeting that
  it's put off to. The other meetings keep their dates, notices, bookmarks and holds, except that the last one
  always ends the book and is never held. A split leaves the hold with the old stop.
- Putting a question off records the chosen meeting, or cancels the choice if that's the question's own. It
  changes nothing else in the guide, and no slip. Only a question can be put off, and only to a meeting that
  exists.
- A choice stays with its meeting through moving a bookmark, evening out, inserting or removing a chapter, and
  splitting or removing another meeting. If the chosen meeting is split, it stays with the half that keeps the
  date and notice. If that meeting is removed, it passes to the one that takes its chapters.
- When a chapter is inserted or removed, every other chapter keeps its title, notes, pages and meeting, so no
  meeting learns of a note sooner or later than it did. Every meeting keeps its hold. A new chapter's pages
  are gaps, and inserting it leaves each stop as it was or makes it a gap.
- Entering a page changes no other page, and adding, revising or deleting a note changes no other note.
  Adding, renaming or removing an edition leaves the others as they were. Except for renaming, it isn't proved
  that these edits leave the rest of the guide alone.
- Where a rule above says that a text is kept, so is what she allowed in it. The words that she allowed are
  always the words at that place, and rewording a text leaves nothing allowed in it. Allowing one blank, or
  taking one back, changes no other.

**Proved of the page** ([app.stet](site/src/app.stet)):

- It runs the code that discards an unreadable guide only after she has confirmed. That the right text goes,
  and that the others stay on offer, is only tested.
- It allows a blank, takes one back, removes an edition, a meeting or a chapter, or runs a note's **Delete**
  only after checking that the click isn't the second of a double click. That one click does each of those is
  only tested, and so are double clicks on the everyday words' buttons.

**The rest is only tested:**

- Reading and writing pages and times, rounding to minutes, and opening older guides.
- The other things to check, and the editor's warnings. So it isn't proved that "Ready to print" means that
  nothing is wrong.
- What the controls offer, such as the words for "Print it here" and the meetings for "Ask at", and which
  text, question, meeting, chapter or edition each one acts on.
- The amounts and counts above the ribbons, and dragging, typing in "Pinned to", saving, Undo, Ctrl+Z and
  printing. The editions' names are measured at the widths of A4 and Letter.

That each slip starts its own page was checked by hand, since the tests' browser doesn't split a printout
into pages. [REVIEWS.md](REVIEWS.md) has what two reviews found, all of which is now mended or among the limits.

## The code

In site/src, rules/ has the plain types and functions, state/ has what the page remembers, and views/
has what it draws, each with its styles and tests beside it.

The page uses Stet's look, panes, data table, undo, tabs, menus, dialogs, toasts, tooltips, shortcuts,
MultiSelect, file button and icons. It leaves these parts that might have fitted:

- Shortcuts' `Listener` leaves Ctrl+Z to the browser in a box, so the page takes only its names for the keys.
- List keys' typeahead matches the start of a label, and "Pinned to" needs the exact number.
- The range slider has two thumbs, and a book needs a ribbon for each meeting. The ribbons use
  sortable's `dragging` instead.
- Sortable lists aren't needed, since notes go in the book's order.
- The data table's grid edits a row type's own fields, and editions come and go as the page runs. So
  the table of pages has a field in each cell.
- A slip's rows are a plain table, and not the data table. That is a box to scroll and sort, which draws
  only the rows in view, and a slip has to put every row on paper, in the handout's type.
