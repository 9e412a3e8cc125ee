// The running order, with a line for each slot.
import icons { Icon }
import ../../share/booking { Booking }
import ../../src/sheet { Row, Sheet }
import ./aside_buttons
import ./dog_forms { DogButtons }
import ./session_parts { color_of, is_past }
import ./words

pub view RunningOrder(sheet: Sheet) {
  live free_slots = sheet.details.slot_count - sheet.rows.size

  if sheet.rows.is_empty() {
    <p class="empty"><Icon name={icons.paw_print}/>"No dogs are booked."</p>
  }
  <ol class="order">
    // A line goes by its dog, so that an open form stays with that dog when the order changes.
    for row in sheet.rows key (row.booking?.dog_id else "empty-{row.slot}") {
      if row.booking is some(booking) {
        <DogLine sheet={sheet} row={row} booking={booking}/>
      } else {
        <li class="gap turn-{row.turn.name}">
          <When sheet={sheet} row={row}/>
          <p class="what">
            if fetching_during(sheet, row) is some(errand) {
              "Empty slot, while {errand}"
            } else {
              "Empty slot"
            }
          </p>
        </li>
      }
    }
  </ol>
  if @free_slots > 0 and sheet.stage is :open and not sheet.rows.is_empty() {
    <p class="free muted">"{words.slots(@free_slots)} left at the end"</p>
  }
}

pub view SetAside(sheet: Sheet) {
  <h2>"Set aside"</h2>
  <ul class="order set-aside">
    for booking in sheet.set_aside key booking.dog_id {
      <li class="handler-{color_of(booking)}" class.mine={booking.is_mine}>
        <About booking={booking} row={none}/>
        if aside_buttons.are_offered(sheet) {
          <aside_buttons.PutBackButton sheet={sheet} booking={booking}/>
        }
      </li>
    }
  </ul>
}

// Once dogs have been set aside, an empty slot may have no dog after it.
pub fn fetching_during(sheet: Sheet, row: Row) -> Text? {
  next = try sheet.rows.get(row.slot + 1)?.booking
  "{next.handler} fetches {next.profile.name}"
}

view When(sheet: Sheet, row: Row) {
  <span class="when">
    match row.turn {
      :done => "Done"
      :current => "Now"
      _ if sheet.stage is :finished => "Not called"
      else => "{words.clock(row.starts)}"
    }
  </span>
}

view DogLine(sheet: Sheet, row: Row, booking: Booking) {
  <li
    class="handler-{color_of(booking)} turn-{row.turn.name}"
    class.mine={booking.is_mine}
    tabindex="-1"
  >
    <When sheet={sheet} row={row}/>
    <About booking={booking} row={if is_past(sheet) { none } else { row }}/>
    if aside_buttons.are_offered(sheet) and row.turn is not :done {
      <aside_buttons.DogMenu sheet={sheet} booking={booking}/>
    } else {
      <DogButtons session_id={sheet.id} booking={booking}/>
    }
  </li>
}

// Given a row, this also says when to fetch the dog.
view About(booking: Booking, row: Row?) {
  <div class="what">
    <h3>{booking.profile.name}</h3>
    <p class="facts">
      <span class="handler">
        if booking.is_mine { "{booking.handler} (you)" } else { {booking.handler} }
      </span>
      if not booking.profile.kennel.is_blank() { <span>"Kennel {booking.profile.kennel}"</span> }
      if row?.turn == :next { <span class="fetching">"Fetch now"</span> }
      if row is some(due) and due.turn is :later {
        <span>"Fetch at {words.clock(due.fetch_at)}"</span>
      }
    </p>
    if not booking.profile.note.is_blank() { <p class="note">{booking.profile.note}</p> }
  </div>
}
