// The running order, with a line for each slot.
import icons { Icon }
import ../../src/sheet { Booking, Row, Sheet }
import ./dog_forms { DogButtons }
import ./session_parts { color_of }
import ./words

pub view RunningOrder(sheet: Sheet) {
  live free_slots = sheet.details.slot_count - sheet.rows.size

  if sheet.rows.is_empty() {
    <p class="empty"><Icon name={icons.paw_print}/>"No dogs are booked."</p>
  }
  <ol class="order">
    // A line goes by its dog, so that an open form stays with that dog when the order changes.
    for row in sheet.rows key (row.booking?.dog_id else "empty-{row.slot}") {
      if row.booking is some(booking) {
        <DogLine sheet={sheet} row={row} booking={booking}/>
      } else {
        <li class="gap turn-{row.turn.name}">
          <When sheet={sheet} row={row}/>
          <p class="what">"Empty slot, while {fetching_during(sheet, row)}"</p>
        </li>
      }
    }
  </ol>
  if @free_slots > 0 and sheet.stage is :open and not sheet.rows.is_empty() {
    <p class="free muted">"{words.slots(@free_slots)} left at the end"</p>
  }
}

// An empty slot is always followed by a dog.
pub fn fetching_during(sheet: Sheet, row: Row) -> Text {
  next = sheet.rows[row.slot + 1].booking else panic("two empty slots in a row")
  "{next.handler} fetches {next.profile.name}"
}

view When(sheet: Sheet, row: Row) {
  <span class="when">
    match row.turn {
      :done => "Done"
      :current => "Now"
      _ if sheet.stage is :finished => "Not called"
      else => "{words.clock(row.starts)}"
    }
  </span>
}

view DogLine(sheet: Sheet, row: Row, booking: Booking) {
  live is_on = sheet.status is not :over | :canceled

  <li
    class="handler-{color_of(booking)} turn-{row.turn.name}"
    class.mine={booking.is_mine}
    tabindex="-1"
  >
    <When sheet={sheet} row={row}/>
    <div class="what">
      <h3>{booking.profile.name}</h3>
      <p class="facts">
        <span class="handler">
          if booking.is_mine { "{booking.handler} (you)" } else { {booking.handler} }
        </span>
        if not booking.profile.kennel.is_blank() { <span>"Kennel {booking.profile.kennel}"</span> }
        if @is_on and row.turn is :next { <span class="fetching">"Fetch now"</span> }
        if @is_on and row.turn is :later { <span>"Fetch at {words.clock(row.fetch_at)}"</span> }
      </p>
      if not booking.profile.note.is_blank() { <p class="note">{booking.profile.note}</p> }
    </div>
    <DogButtons session_id={sheet.id} booking={booking}/>
  </li>
}
