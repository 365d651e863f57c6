# Book Group Guide Maker

A librarian writes one guide to a long novel, and this page makes a handout for each of her group's
meetings, with no spoilers and with the place to stop in every edition on loan. It opens with a guide
to an invented novel, *The Lamps of Saltmere*.

- **Drag a ribbon** along the chapters, or move it with the arrow keys, to change where its meeting
  stops. The handout follows. Escape abandons a drag.
- **Notes** pins character notes, quotations and questions to the chapter where a reader would first
  know them. A character note can give someone a new name from that chapter on, and **Characters**
  shows each person's story.
- **Editions** takes the page or the time at which each chapter begins. **Meetings** and **Book**
  have the dates, the cover and the chapters.
- **Print** one handout at a time, in ordinary or large type. The button above it lists any gaps and
  blanked names, and leads to each.
- The guide is saved in this browser as you go, and changes can be undone until the page is reloaded.
  The page holds one guide, so use **Download** and **Open** to keep several.

It's written in Stet, whose pages are experimental, and has been tried only in Chromium.

    stet run --watch    # serves the page; this and the tests need Node 22.15 or later
    stet test
    stet prove
    stet release        # writes the site to site/dist

## The rules that it keeps

**Nothing pinned beyond the bookmark is on that meeting's handout, even a name.** Later notes and
chapter titles are left out. If a later name is written in an earlier note, a chapter's title or a
notice, it prints as ———, and the editor says so.

- That covers the whole name and each capitalised word of it, whatever their case or accents, but not
  a word such as "Mrs", or a surname that readers already know. A word that's listed as an everyday
  one, such as "rose", is let through in lower case.
- The page only knows the names that character notes give, as whole words. It can't spot a misspelling
  or a hint, or a name in a language that's written without spaces.
- The book's title and author, the group's name and the editions' names print as they're written.

**Moving a bookmark never loses or repeats a question.** Every meeting keeps at least one chapter, and
the last bookmark stays at the end of the book.

**A missing page or time is a gap, and is never guessed.** It prints as a dotted line. The stop is
where the next chapter begins, since the page before might not be the right one. A time needs hours,
minutes and seconds, since 12:30 could mean two things.

## What's proved, and what's only tested

These are proved of the handout that's made for any meeting of any guide
([promises.stet](site/src/rules/promises.stet)):

- Apart from deciding which names are blanked, the notes and chapter titles beyond the bookmark make
  no difference to it.
- Each question that isn't empty is on exactly one meeting's handout, once. Moving a bookmark, or
  splitting or removing a meeting, changes no note.
- Every edition is on it, with exactly the start and the stop that were entered, or a gap where none was.

It's also proved that no edit leaves a meeting without a chapter, or a note outside the book.

**Finding and blanking names is only tested,** by examples and on generated text and guides. So is the
rest: that making a handout doesn't panic, which name a character goes by, reading and writing pages
and times, keeping notes and pages with their chapters when one is inserted or removed, and all that
the page draws and does, including dragging, saving, Undo and printing.

## The code

In site/src, rules/ has the plain types and functions, state/ has what the page remembers, and views/
has what it draws, each with its styles and tests beside it.

The page uses Stet's look, panes, data table, undo, tabs, menus, dialogs, toasts, tooltips, shortcuts,
MultiSelect, file button and icons. It leaves these parts that might have fitted:

- The range slider has two thumbs, and a book needs a ribbon for each meeting. The ribbons use
  sortable's `dragging` instead.
- Sortable lists aren't needed, since notes go in the book's order.
- The data table's grid edits a row type's own fields, and editions come and go as the page runs. So
  the table of pages has a field in each cell.
