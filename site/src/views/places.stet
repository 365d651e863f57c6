// The table of where each chapter begins in each edition.
import fields
import extra/data_table
import extra/data_table/clipboard_text

import ../rules/edition { Edition }
import ../rules/guide { Guide }
import ../state/desk
import ../state/drafts { PlaceDraft }
import ../wording

pub data Row { chapter: Int, name: Text }
pub Row is fields.Fields

pub view PlaceTable() {
  live columns = columns_for(desk.guide.editions)
  live rows = rows_for(desk.guide)
  live table = data_table.table(@rows, row => "{row.chapter}", @columns, is_paged: false)

  <data_table.Table
    id="places"
    table={@table}
    label="Where each chapter begins"
    cards={false}
    class="places pin-first"
  >
    view cell(row, field) {
      if field.to_int() is some(index) and desk.guide.editions.get(index) is some(edition) {
        <PlaceField index={index} edition={edition} chapter={row.chapter}/>
      } else {
        {row.name}
      }
    }
  </data_table.Table>
}

fn rows_for(guide: Guide) -> List<Row> {
  List.filled_by(guide.chapter_count() + 1, index => {
    chapter = index + 1
    title = guide.chapter_titles.get(index) else return Row { chapter, name: "The book ends" }
    Row { chapter, name: wording.chapter_name(chapter, title.text) }
  })
}

// An edition's column has its index for a field.
fn columns_for(editions: [Edition]) -> List<data_table.Column> {
  var columns: List<data_table.Column> = [
    data_table.column("name", "Chapter", sortable: false, width: 170),
  ]
  for index, edition in editions {
    name = wording.edition_name(edition.name.text)
    columns.push(data_table.column("{index}", name, width: 112, numeric: true, has_data: false))
  }

  columns
}

// What's typed counts once it's entered, so that half a number never reaches a handout.
view PlaceField(index: Int, edition: Edition, chapter: Int) {
  place = edition.start_of(chapter)
  is_end = chapter == edition.places.size
  is_out_of_order = edition.is_out_of_order_at(chapter)
  entered = place.map(known => edition.medium.write(known)) else ""
  row_name = if is_end { "end" } else { "chapter {chapter}" }

  <input
    id="place-{index}-{chapter}"
    class.gap={place is none}
    aria-label="{wording.edition_name(edition.name.text)}, {row_name}"
    aria-invalid={is_out_of_order}
    data-tip={if is_out_of_order { "This is out of order with its neighbour." } else { none }}
    inputmode={if edition.medium == :print { "numeric" } else { "text" }}
    placeholder={if edition.medium == :print { "page" } else { "h:mm:ss" }}
    autocomplete="off"
    value={drafts.place_typed_in(index, chapter) else entered}
    on.input={drafts.type_place(PlaceDraft { index, edition, chapter, text: value })}
    on.change={drafts.enter_place()}
    on.blur={drafts.enter_place()}
    on.keydown.enter={
      _ = edition.medium.read_place(value) catch _ { return }
      if not is_end { Window.focus("place-{index}-{chapter + 1}") }
    }
    on.paste={paste(index, chapter, event)}
  />
}

fn paste(index: Int, chapter: Int, pasted: TextEvent) {
  rows = clipboard_text.read(pasted.text)
  if rows.size < 2 { return }
  pasted.prevent_default()
  if rows.any(row => row.size != 1) { return drafts.refuse("Paste one column at a time.") }
  drafts.enter_places(index, chapter, rows.map(row => row[0]))
}
