// How whoever is in charge sets a dog aside, and puts it back.
import calls { Seen }
import icons { Icon }
import widgets/menus
import ../../share/booking { Booking }
import ../../src/aside { Step }
import ../../src/sheet { Sheet }

pub fn are_offered(sheet: Sheet) -> Bool { sheet.is_in_charge and sheet.status is :under_way }

fn take_step(sheet: Sheet, step: Step, booking: Booking) {
  // allow(unchecked-edit): The order is meant to change as they watch, and the server still checks.
  await Server.aside.make(Seen.of(sheet.version), step, booking.dog_id)
}

fn not_done(sheet: Sheet) -> List<Booking> {
  sheet.rows.filter(row => row.turn is not :done).filter_map(row => row.booking)
}

// For the dog that's on and the next to come. It's a menu so that a double tap can't also set aside
// the dog that moves up.
pub view NearestMenu(sheet: Sheet) {
  live posing = sheet.rows.first_where(row => row.turn is :current)?.booking
  live next = not_done(sheet).first_where(booking => booking != @posing).map(it => copy it)

  if not_done(sheet).is_empty() { return }
  <menus.Menu>
    view label() { <Icon name={icons.circle_pause}/>"Set aside…" }
    if @posing is some(booking) {
      <Choices sheet={sheet} booking={booking} key={booking.dog_id}/>
    }
    if @next is some(booking) {
      <Choices
        sheet={sheet}
        booking={booking}
        offers_all={booking.handler_number != @posing?.handler_number}
        key={booking.dog_id}
      />
    }
  </menus.Menu>
}

pub view DogMenu(sheet: Sheet, booking: Booking) {
  <div class="dog-buttons">
    <menus.Menu class="ghost icon" aria-label="Set aside {booking.profile.name}…">
      view label() { <Icon name={icons.circle_pause}/> }
      <Choices sheet={sheet} booking={booking}/>
    </menus.Menu>
  </div>
}

view Choices(sheet: Sheet, booking: Booking, offers_all: Bool = true) {
  live dogs_left = not_done(sheet).count(other => other.handler_number == booking.handler_number)

  <menus.MenuItem on.click={await take_step(sheet, :set_aside, booking)}>
    "Set aside {booking.profile.name}"
  </menus.MenuItem>
  if offers_all and @dogs_left > 1 {
    <menus.MenuItem on.click={await take_step(sheet, :set_aside_all, booking)}>
      "Set aside all of {booking.handler}'s dogs"
    </menus.MenuItem>
  }
}

// This is offered even if there's no room, so that the server can say why.
pub view PutBackButton(sheet: Sheet, booking: Booking) {
  <div class="dog-buttons">
    <button
      class="small"
      aria-label="Put back {booking.profile.name}"
      on.click={await take_step(sheet, :put_back, booking)}
    >
      "Put back"
    </button>
  </div>
}
