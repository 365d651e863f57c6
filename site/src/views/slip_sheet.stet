// A slip as it's printed. Like a handout, it can't reach the guide.
import locale

import ../rules/edition { Medium }
import ../rules/slip { Row, Slip }
import ../wording
import ./sheet { AmountOrGap, CoverLines, PlaceOrGap, Sheet }

pub view SlipSheet(slip: Slip, is_large_type: Bool) {
  edition = wording.edition_name(slip.edition.text)

  <Sheet is_large_type={is_large_type} aria-label="Reading slip for {edition}">
    <div class="slip" class.large={is_large_type}>
      <header><CoverLines cover={slip.cover}/></header>
      <section class="copy">
        <h3>"Reading slip"</h3>
        <p class="edition-name">{edition}</p>
        <p class="instruction">
          "Each stop is where the next chapter begins. For the last meeting, read to the end of the book."
        </p>
      </section>
      <table>
        <thead>
          <tr>
            for heading in ["Meeting", "Chapters", "Start", "Stop", "Amount"] {
              <th scope="col">{heading}</th>
            }
          </tr>
        </thead>
        <tbody>
          for row in slip.rows { <MeetingRow row={row} medium={slip.medium}/> }
        </tbody>
      </table>
    </div>
  </Sheet>
}

view MeetingRow(row: Row, medium: Medium) {
  <tr>
    <th scope="row">
      <b>"{row.number}"</b>
      if row.date is some(date) { " " <span class="date">{locale.date(date)}</span> }
    </th>
    <td>
      "{row.first_chapter}"
      if row.last_chapter > row.first_chapter { " to {row.last_chapter}" }
    </td>
    <td class="start"><PlaceOrGap medium={medium} place={row.start}/></td>
    <td class="stop"><PlaceOrGap medium={medium} place={row.stop}/></td>
    <td><AmountOrGap medium={medium} amount={row.amount}/></td>
  </tr>
}
