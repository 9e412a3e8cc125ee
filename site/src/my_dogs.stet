// A handler's own dogs in a session, and when to fetch each.
import ../../share/booking { Booking }
import ../../src/session { Stage }
import ../../src/sheet { Row, Sheet }
import ./session_parts { is_past }
import ./words

pub fn in_sheet(sheet: Sheet) -> List<(Row, Booking)> {
  var mine = List<(Row, Booking)>()
  for row in sheet.rows {
    if row.booking is some(booking) and booking.is_mine { mine.push((row, booking)) }
  }

  mine
}

pub fn still_to_come(sheet: Sheet) -> List<(Row, Booking)> {
  if is_past(sheet) { return [] }
  in_sheet(sheet).filter(((row, _)) => row.turn is not :done)
}

pub fn names_set_aside(sheet: Sheet) -> List<Text> {
  sheet.set_aside.filter(booking => booking.is_mine).map(booking => Text(booking.profile.name))
}

pub view MyDogsPanel(sheet: Sheet) {
  <section class="card stack my-dogs">
    <hgroup>
      <h2>"When to fetch your dogs"</h2>
      <p>{certainty(sheet.stage)}</p>
    </hgroup>
    <ul class="list">
      for (row, booking) in still_to_come(sheet) key booking.dog_id {
        <li>
          <b class="fetch-time">
            if row.turn is :current { "Posing" } else { {words.clock(row.fetch_at)} }
          </b>
          <div>
            {booking.profile.name_and_kennel()}
            <small>"Portrait at {words.clock(row.starts)}"</small>
          </div>
        </li>
      }
    </ul>
  </section>
}

table certainty(stage: Stage) -> Str {
  :open        => "These times may change until the order is locked."
  :shooting(_) => "These times follow the photographer's calls."
  else         => "The order is locked."
}
