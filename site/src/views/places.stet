// The table of where each chapter begins in each edition.
import fields
import extra/data_table
import extra/data_table/clipboard_text
import widgets/toasts

import ../rules/edition { Edition }
import ../rules/guide { Guide }
import ../state/desk
import ../state/store
import ../wording

pub data Row { chapter: Int, name: Text }
pub Row is fields.Fields

// What's been typed in a field and not yet entered, with the edition as it then was.
data Draft { index: Int, edition: Edition, chapter: Int, text: Text }

var draft: Draft? = none

// A draft that Ctrl+Z has taken back, which can be put back while the guide is as it then was.
var withdrawn: (Draft, Guide)? = none

// A field sends no change when the page is closed or printed.
task enter_on_leaving {
  loop {
    await Window.wait_for(["pagehide", "visibilitychange", "beforeprint"])
    enter_draft()
  }
}

pub view PlaceTable() {
  live columns = columns_for(desk.guide.editions)
  live rows = rows_for(desk.guide)
  live table = data_table.table(@rows, row => "{row.chapter}", @columns, is_paged: false)

  <data_table.Table
    id="places"
    table={@table}
    label="Where each chapter begins"
    cards={false}
    class="places pin-first"
  >
    view cell(row, field) {
      if field.to_int() is some(index) and desk.guide.editions.get(index) is some(edition) {
        <PlaceField index={index} edition={edition} chapter={row.chapter}/>
      } else {
        {row.name}
      }
    }
  </data_table.Table>
}

fn rows_for(guide: Guide) -> List<Row> {
  List.filled_by(guide.chapter_count() + 1, index => {
    chapter = index + 1
    title = guide.chapter_titles.get(index) else return Row { chapter, name: "The book ends" }
    Row { chapter, name: wording.chapter_name(chapter, title.text) }
  })
}

// An edition's column has its index for a field.
fn columns_for(editions: [Edition]) -> List<data_table.Column> {
  var columns: List<data_table.Column> = [
    data_table.column("name", "Chapter", sortable: false, width: 170),
  ]
  for index, edition in editions {
    name = wording.edition_name(edition.name.text)
    columns.push(data_table.column("{index}", name, width: 112, numeric: true, has_data: false))
  }

  columns
}

// What's typed counts once it's entered, so that half a number never reaches a handout.
view PlaceField(index: Int, edition: Edition, chapter: Int) {
  place = edition.start_of(chapter)
  is_end = chapter == edition.places.size
  is_out_of_order = edition.is_out_of_order_at(chapter)
  row_name = if is_end { "end" } else { "chapter {chapter}" }

  <input
    id="place-{index}-{chapter}"
    class.gap={place is none}
    aria-label="{wording.edition_name(edition.name.text)}, {row_name}"
    aria-invalid={is_out_of_order}
    data-tip={if is_out_of_order { "This is out of order with its neighbour." } else { none }}
    inputmode={if edition.medium == :print { "numeric" } else { "text" }}
    placeholder={if edition.medium == :print { "page" } else { "h:mm:ss" }}
    autocomplete="off"
    value={typed_in(index, chapter) else place.map(known => edition.medium.write(known)) else ""}
    on.input={@draft = Draft { index, edition, chapter, text: value }}
    on.change={enter_draft()}
    on.blur={enter_draft()}
    on.keydown.enter={
      _ = edition.medium.read_place(value) catch _ { return }
      if not is_end { Window.focus("place-{index}-{chapter + 1}") }
    }
    on.paste={paste(index, chapter, event)}
  />
}

fn typed_in(index: Int, chapter: Int) -> Text? {
  if @draft?.index == index and @draft?.chapter == chapter { @draft?.text } else { none }
}

// These two return false if the change that's due is in the guide's history, and not a draft.
pub fn undo_draft() -> Bool {
  typed = copy (@draft else return false)

  // A new place goes into the history, from where it can be put back after she has left its box.
  if typed.is_new_place() {
    enter_draft()
    return false
  }

  @withdrawn = (typed, store.saved)
  @draft = none
  true
}

pub fn redo_draft() -> Bool {
  // Nothing comes after what she's typing now.
  if @draft is not none { return true }
  (typed, guide) = copy (@withdrawn else return false)
  if guide != store.saved { return false }
  @draft = typed
  @withdrawn = none
  true
}

fn Draft.is_new_place(self) -> Bool {
  place = @edition.medium.read_place(@text) catch _ { return false }
  place != @edition.start_of(@chapter)
}

pub fn enter_draft() {
  @withdrawn = none
  Draft { index, edition, chapter, text } = @draft.take() else return
  if store.saved.editions.get(index) != edition {
    return refuse("“{text}” wasn’t entered, since its edition was changed in another tab.")
  }

  enter(index, chapter, [text])
}

fn paste(index: Int, chapter: Int, pasted: TextEvent) {
  rows = clipboard_text.read(pasted.text)
  if rows.size < 2 { return }
  pasted.prevent_default()
  if rows.any(row => row.size != 1) { return refuse("Paste one column at a time.") }
  enter(index, chapter, rows.map(row => row[0]))
}

// Fills an edition's column from this chapter down, with all of the entries or with none.
fn enter(index: Int, chapter: Int, entries: [Text]) {
  edition = copy store.saved.editions[index]
  room = edition.places.size - (chapter - 1)
  if entries.size > room {
    return refuse("That’s {entries.size} rows, with room for only {room}.")
  }

  places = entries.map(entry => edition.medium.read_place(entry)) catch error {
    return refuse("“{error.typed}” wasn’t entered. {edition.medium.hint}")
  }

  @draft = none
  store.change(guide => {
    for offset, place in places { guide.set_start(index, chapter + offset, place) }
  })
}

fn refuse(reason: Str) { toasts.show(reason, kind: :warning, duration: 8s) }
