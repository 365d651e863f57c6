# Reviews

## 2027-01-08, of 8850f73

I read the code and its claims, and drove the built page in Chromium with real keys, clicks and pastes.
I tried the ticket's seven cases, choices through ribbon moves, new pins and Undo, some twenty casts of
awkward names, pasted columns and titles, half-typed pages and dates, and printing with a menu open.
I also tried two tabs, full storage, a killed browser, damaged saves and files, and replacing a guide
and getting it back. No proved claim failed, and no work was lost without a warning.

With 361 chapters, 52 meetings and 150 characters, a key in a note took about 0.4 s. With 500 characters,
or 500 chapters and 500 meetings, it took about 1.5 s, and nothing took more than 6 s.

### Bugs, worst first

**1. Typing a chapter's number in "Pinned to" pins the note to another chapter, and can give the heir away.**

- Input: in the sample, open Edmund Thorne's note on chapter 15. Put the focus on "Pinned to", type `16`
  at an ordinary speed, and press Done.
- Right: it's pinned to chapter 16. The list's entries begin with their numbers, and the same keys choose
  16 in a plain copy of that list on the same page.
- Seen: it's pinned to chapter 6, and saved. Handout 2 prints "Edmund Thorne, until now “The lodger”" and
  "He is Miss Harrowby’s nephew, and the heir to Saltmere", and none of that is a thing to check. She can
  tell only by noticing where the note went. For the question on chapter 3, `12` gives chapter 20.

**2. A handout whose stop is before its start is called "Ready to print".**

- Input: in the sample, remove the large print, so that its gaps are out of the way. Make the hardback a
  two-volume set, by pasting 1, 18, 36, 61, 75, 94, 119, 140, 157, 182, 204, 225 and 241 as a column from
  chapter 13 down. Turn to handout 3. Or paste 203 and 221 for chapters 1 and 2, and turn to handout 1.
- Right: it's a thing to check on that handout. README.md says that the button lists places out of order,
  and "If a stop is before its start and each is in order with its own neighbours, the places out of order
  between them are listed." Handout 2 does list them, for its "Next time".
- Seen: handout 3 says "page 36, from page 196", under "Ready to print". In the second case handout 1 says
  "page 99, from page 203", under "Ready to print", although the slip lists two places.

**3. The plural of a two-letter surname isn't blanked.**

- Input: pin "Mei Wu" beyond the first bookmark, and ask "Why do the Wus leave?" on chapter 1.
- Right: "Why do the ——— leave?", as for "the Thornes". SPEC.md says "even a name", and README.md called
  it proved that a word's plural is blanked, with no exception for short words.
- Seen: handout 1 prints it as written, under "Ready to print".

**4. "It's an everyday word" can be offered where it does nothing.** This one is small.

- Input: pin "Old Will Stone" beyond the bookmark, and ask "She is old; will she stay?". Press "It’s an
  everyday word" beside "old", twice.
- Right: "old" prints, since the editor says that listed words "are printed wherever they’re in lower
  case". Or else the button isn't offered.
- Seen: it's still "She is ———; ——— she stay?", and "old" is in the list twice. "Print it here" is still on offer.

### For the owner to decide

These look deliberate, or README.md names them, but each could hurt. I saw each one.

- **Should a blank line in pasted titles leave a chapter untitled?** It's dropped, so the later titles move
  up a chapter. With a blank fifth line, handout 1 says to finish chapter 6's title, with no warning. A
  blank line in a pasted column of pages does keep its place.
- **Should a wife's name make her husband's known?** With "Mrs Edmund Thorne" known, a later "Edmund Thorne"
  counts as known too, and prints anywhere. Unlike for other shared words, her note has no warning.
- **Should a lower-case word in a later name be a secret?** With "The widow pell" or "Silas dunnock the actor"
  to come, "Pell" and "Dunnock" print. With "Edmund, the heir" to come, so does "Is the lodger the heir?".
  Each is "Ready to print".
- **Should there be another way to cancel a choice?** Put chapter 19's question off to meeting 5, and move
  ribbon 4 to chapter 18. "Ask at" then has only meeting 5, so she can't choose it afresh, and the choice
  counts again when the ribbon goes back. It's the same for a question that's put off and then pinned to one
  of the last meeting's chapters.

The limits that the owner has already accepted are as README.md says. "Edmund’s Nurse" makes "Edmund" known,
with a warning only on that note. "Edmond", "Edmund1", "the Harrowbies" and a name that's broken across two
lines all print.
