# Reviews

## 2027-01-08, of 8850f73

I read the code and its claims, and drove the built page in Chromium with real keys, clicks and pastes.
I tried the ticket's seven cases, choices through ribbon moves, new pins and Undo, some twenty casts of
awkward names, pasted columns and titles, half-typed pages and dates, and printing with a menu open.
I also tried two tabs, full storage, a killed browser, damaged saves and files, and replacing a guide
and getting it back. No proved claim failed, and no work was lost without a warning.

With 361 chapters, 52 meetings and 150 characters, a key in a note took about 0.4 s. With 500 characters,
or 500 chapters and 500 meetings, it took about 1.5 s, and nothing took more than 6 s.

### Bugs, worst first

**1. Typing a chapter's number in "Pinned to" pins the note to another chapter, and can give the heir away.**

- Input: in the sample, open Edmund Thorne's note on chapter 15. Put the focus on "Pinned to", type `16`
  at an ordinary speed, and press Done.
- Right: it's pinned to chapter 16. The list's entries begin with their numbers, and the same keys choose
  16 in a plain copy of that list on the same page.
- Seen: it's pinned to chapter 6, and saved. Handout 2 prints "Edmund Thorne, until now “The lodger”" and
  "He is Miss Harrowby’s nephew, and the heir to Saltmere", and none of that is a thing to check. She can
  tell only by noticing where the note went. For the question on chapter 3, `12` gives chapter 20.

**2. A handout whose stop is before its start is called "Ready to print".**

- Input: in the sample, remove the large print, so that its gaps are out of the way. Make the hardback a
  two-volume set, by pasting 1, 18, 36, 61, 75, 94, 119, 140, 157, 182, 204, 225 and 241 as a column from
  chapter 13 down. Turn to handout 3. Or paste 203 and 221 for chapters 1 and 2, and turn to handout 1.
- Right: it's a thing to check on that handout. README.md says that the button lists places out of order,
  and "If a stop is before its start and each is in order with its own neighbours, the places out of order
  between them are listed." Handout 2 does list them, for its "Next time".
- Seen: handout 3 says "page 36, from page 196", under "Ready to print". In the second case handout 1 says
  "page 99, from page 203", under "Ready to print", although the slip lists two places.

**3. The plural of a two-letter surname isn't blanked.**

- Input: pin "Mei Wu" beyond the first bookmark, and ask "Why do the Wus leave?" on chapter 1.
- Right: "Why do the ——— leave?", as for "the Thornes". SPEC.md says "even a name", and README.md called
  it proved that a word's plural is blanked, with no exception for short words.
- Seen: handout 1 prints it as written, under "Ready to print".

**4. "It's an everyday word" can be offered where it does nothing.** This one is small.

- Input: pin "Old Will Stone" beyond the bookmark, and ask "She is old; will she stay?". Press "It’s an
  everyday word" beside "old", twice.
- Right: "old" prints, since the editor says that listed words "are printed wherever they’re in lower
  case". Or else the button isn't offered.
- Seen: it's still "She is ———; ——— she stay?", and "old" is in the list twice. "Print it here" is still on offer.

### For the owner to decide

These look deliberate, or README.md names them, but each could hurt. I saw each one.

- **Should a blank line in pasted titles leave a chapter untitled?** It's dropped, so the later titles move
  up a chapter. With a blank fifth line, handout 1 says to finish chapter 6's title, with no warning. A
  blank line in a pasted column of pages does keep its place.
- **Should a wife's name make her husband's known?** With "Mrs Edmund Thorne" known, a later "Edmund Thorne"
  counts as known too, and prints anywhere. Unlike for other shared words, her note has no warning.
- **Should a lower-case word in a later name be a secret?** With "The widow pell" or "Silas dunnock the actor"
  to come, "Pell" and "Dunnock" print. With "Edmund, the heir" to come, so does "Is the lodger the heir?".
  Each is "Ready to print".
- **Should there be another way to cancel a choice?** Put chapter 19's question off to meeting 5, and move
  ribbon 4 to chapter 18. "Ask at" then has only meeting 5, so she can't choose it afresh, and the choice
  counts again when the ribbon goes back. It's the same for a question that's put off and then pinned to one
  of the last meeting's chapters.

The limits that the owner has already accepted are as README.md says. "Edmund’s Nurse" makes "Edmund" known,
with a warning only on that note. "Edmond", "Edmund1", "the Harrowbies" and a name that's broken across two
lines all print.

## 2027-01-08, a second review, of 318c2b2

The code hasn't changed since the review above, so its four bugs are still open. I read the code, and drove the
built page in Chromium where that review didn't: Ctrl+Z in and out of boxes, double clicks, and handouts and
slips printed to PDF in both sizes of type, in dark mode and over several pages. The four bugs below came of that.

These behaved: the table of pages in a long book, by Enter, Tab, scrolling and "Show me"; dragging a ribbon in a
book that scrolls; printing while a page is being typed; 2,000 pasted titles; bad counts for a new guide; a file
with a byte order mark; and far time zones. I also tried some thirty more casts of names, with Greek, Cyrillic
and Turkish among them. No proved claim failed, and the page never stopped with an error.

### Bugs, worst first

**5. Ctrl+Z after a paste keeps the paste, and takes back an earlier entry in another box.**

- Input: in the sample's Editions, enter 340 and 381 in the large print's two gaps, and correct the hardback's
  chapter 6 to 101. Paste 3, 21, 40, 58, 81 and 99 as a column into the paperback's chapter 1, as if by mistake.
  Press Ctrl+Z, and click an edition's name.
- Right: the paperback has its own pages again, and the hardback keeps 101, since the paste was the last change.
  At the least, nothing else is lost.
- Seen: the paste stays, and the hardback's chapter 6 goes back to 99. Handout 1 stops both editions at page 99,
  where 101 and 117 are right, under "Ready to print". There's no message, and both are saved. Pressing Ctrl+Z
  again takes back another earlier entry. The Undo button can still mend it, if she notices before a reload.
- It's the same in Book. Retitle chapter 1, and then paste a list of titles at chapter 3, or insert a chapter
  before chapter 20. Ctrl+Z leaves the list or the new chapter, and takes back chapter 1's title.

**6. A double click on "Take it back" can allow the next blank, and give the heir's name away.**

- Input: in the sample, ask "Is Halifax where Edmund went?" on chapter 3, and press "Print it here" for "Halifax".
  Put the question off to meeting 2, where Halifax is known, and press Done. Double-click "Take it back".
- Right: handout 2 still asks "Is Halifax where ——— went?". README.md says that a later name is blanked "unless she
  overrules that", and she only pressed a button that takes an allowance away.
- Seen: it asks "Is Halifax where Edmund went?", and that's no longer a thing to check. The editor says "“Edmund”
  prints here, since you allowed it." It's the same with "Who left the rose for Edmund?" and a Rose to come, if
  "rose" is allowed and then listed as an everyday word.

**7. In large type, the editions' names are broken in the middle of a word on paper.**

- Input: in the sample, turn on "Large type" and print a handout, on A4 or Letter. The font here was Liberation Serif.
- Right: "PAPERBACK" and "AUDIOBOOK" are whole, and the names stand apart. Large type is for readers who see
  poorly, and these names are how each finds the place to stop.
- Seen: one line reads "HARDBACK PAPERBAC LARGE AUDIOBOO", and the next "K PRINT K". The preview gave no hint of
  that, since in a window 1,400 pixels wide it keeps the words whole.

**8. Undo stops after 200 steps.** This one is small, and it may be README.md that should change.

- Input: remove the hardback, move ribbon 1 left and right with the arrow keys 100 times each, and undo everything.
  Each page that she enters is a step too, so one edition of a long book is enough.
- Right: the hardback comes back. README.md says that "changes can be undone until the page is reloaded", and gives
  no limit.
- Seen: Undo is disabled, and the hardback and its pages are gone.

### For the owner to decide

An owner could have wanted these, but each could hurt. I saw each one.

- **Should a double click on a bin remove two things?** On the hardback's, it removes the paperback too, and on
  meeting 1's, meeting 2 too. Those each show a message, but a chapter's shows none. Insert a chapter before
  chapter 20 and double-click its bin: "Spring Tide" and its pages go as well, and the later chapters are renumbered.
- **Should a doubtful date be a thing to check?** Typing 04/31/2027 for meeting 5 marks the box and shows a warning,
  but April 3 is saved in place of the old date, and is on the handout under "Ready to print". Dates that run
  backward get no warning: handout 4, for February 4, can say that next time is January 2.
- **Should titles that are pasted in Notes fill several chapters, as they do in Book?** There they run together in
  one box. Three lines pasted at chapter 5 gave handout 1 "Finish “A Light on the Marsh Samphire The Heir in the Attic”".
- **Should an aside stay secret when a later name repeats it exactly?** With "The lodger, Edmund" pinned both before
  and beyond the bookmark, "Edmund" prints in that name and in a question, under "Ready to print". README.md says both
  that an aside makes nothing known, and that a name can count as known if a known one has all of it.
- **Should a slip's later pages name its edition?** With 30 meetings in large type, a slip takes three pages. Only the
  first names the edition, so the others could go in the wrong copy when all the slips are printed together.

More near misses print, of the kind that README.md's limits allow: "the Mrs Thornes" when a Mr Thorne is known and a
Mrs Thorne is to come, and "Edmund Thorne" with only a zero-width space between its words.
