// Small ways of showing a session, which several screens use.
import ../../share/booking { Booking }
import ../../src/sheet { Sheet, Status }

// Nobody fetches a dog for such a session, and Past sessions lists it.
pub fn is_past(sheet: Sheet) -> Bool { sheet.status is :over | :canceled }

// Colors repeat in a session with many handlers, so the running order always gives a name too.
pub fn color_of(booking: Booking) -> Int { booking.handler_number % 8 }

// A block for each slot, in its handler's color. It only repeats what the text beside it says.
pub view SlotStrip(sheet: Sheet) {
  <div class="strip" aria-hidden="true">
    for row in sheet.rows {
      if row.booking is some(booking) {
        <span
          class="booked handler-{color_of(booking)}"
          class.done={row.turn is :done}
          title="{booking.profile.name}, with {booking.handler}"
        ></span>
      } else {
        <span class="gap" title="Empty slot"></span>
      }
    }
    for _ in sheet.rows.size..sheet.details.slot_count { <span title="Free slot"></span> }
  </div>
}

pub table label_of(status: Status) -> Str {
  :open      => "Open"
  :full      => "Full"
  :closed    => "Bookings closed"
  :locked    => "Order locked"
  :under_way => "Under way"
  :over      => "Over"
  :canceled  => "Canceled"
}

table tone_of(status: Status) -> Literal {
  :open            => "success"
  :full or :closed => "warning"
  :under_way       => "primary"
  :canceled        => "danger"
  :locked or :over => ""
}

pub view StatusBadge(status: Status) {
  <span class="badge {tone_of(status)}">{label_of(status)}</span>
}
