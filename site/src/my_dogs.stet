// A handler's own dogs in a session, and when to fetch each.
import ../../src/sheet { Booking, Row, Sheet }
import ./words

pub fn in_sheet(sheet: Sheet) -> List<(Row, Booking)> {
  var mine = List<(Row, Booking)>()
  for row in sheet.rows {
    if row.booking is some(booking) and booking.is_mine { mine.push((row, booking)) }
  }

  mine
}

pub view MyDogsPanel(sheet: Sheet) {
  <section class="card stack my-dogs">
    <hgroup>
      <h2>"When to fetch your dogs"</h2>
      <p>{certainty(sheet)}</p>
    </hgroup>
    <ul class="list">
      for (row, booking) in in_sheet(sheet) key booking.dog_id {
        <li>
          <b class="fetch-time">{words.clock(row.fetch_at)}</b>
          <div>
            {words.dog_and_kennel(booking)}
            <small>"Portrait at {words.clock(row.starts)}"</small>
          </div>
        </li>
      }
    </ul>
  </section>
}

fn certainty(sheet: Sheet) -> Str {
  if sheet.stage is :open {
    "These times may change until the order is locked."
  } else {
    "The order is locked."
  }
}
