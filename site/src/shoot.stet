// The top of the screen during a shoot. The photographer calls each slot, and each handler is told
// what to do now.
import calls { Seen }
import icons { Icon }
import locale
import widgets/dialog
import ../../src/sheet { Row, Sheet }
import ../../src/stages
import ./aside_buttons
import ./my_dogs
import ./running_order { fetching_during }
import ./session_parts { is_past }
import ./words

pub view Controls(sheet: Sheet, current: Row) {
  live following = sheet.rows.get(current.slot + 1).map(row => copy row)

  fn make(move: stages.Move) {
    // allow(unchecked-edit): The slot is meant to change as they watch, and the server still checks.
    seen = Seen.of(sheet.version)

    // The server says when to ask, since this device's clock may be wrong.
    await Server.stages.make(seen, move) catch error {
      if error.code != "unconfirmed" { fail error }
      if await dialog.confirm(
        "Cut the empty slot short?",
        error.message,
        accept: "Call now",
        decline: "Wait",
      ) {
        await Server.stages.make(seen, move, true)
      }
    }
  }

  <section class="card controls">
    <div class="on-camera">
      <p class="eyebrow">"Slot {current.slot + 1} of {sheet.rows.size}"</p>
      if current.booking is some(booking) {
        <h2>{booking.profile.name}</h2>
        <p>"with {booking.handler}"</p>
        if not booking.profile.note.is_blank() { <p class="note muted">{booking.profile.note}</p> }
      } else {
        <h2>"Empty slot"</h2>
        if fetching_during(sheet, current) is some(errand) {
          <p>"while {errand}"</p>
        } else {
          <p>"with no dog left to come"</p>
        }
      }
    </div>
    <Countdown until={current.starts + 1m * sheet.details.slot_minutes}/>
    <div class="calls">
      <button class="primary" on.click={await make(:next)}>{call_for(@following)}</button>
      <p class="up-next muted">
        if @following?.booking is some(next) { "Next: {next.profile.name}, with {next.handler}" }
      </p>
      <div class="row undo">
        <button class="ghost small" aria-describedby="undoes" on.click={await make(:back)}>
          <Icon name={icons.undo_2}/>"Go back"
        </button>
        <Undoes sheet={sheet}/>
      </div>
      <div class="row">
        <aside_buttons.NearestMenu sheet={sheet}/>
        <EndButton sheet={sheet}/>
      </div>
    </div>
  </section>
}

// Goes beside a button that goes back.
pub view Undoes(sheet: Sheet) {
  if sheet.back_undoes is some(step) { <p id="undoes" class="muted">"Undoes {step}"</p> }
}

// For a photographer who isn't in charge of this shoot, but may end it.
pub view OverduePanel(sheet: Sheet) {
  <section class="card stack panel">
    <hgroup>
      <h2>"Has this shoot been left?"</h2>
      <p>"By the latest call, its last dog's slot is over. No other can start until it ends."</p>
    </hgroup>
    <EndButton sheet={sheet}/>
  </section>
}

view EndButton(sheet: Sheet) {
  fn end_shoot() {
    // allow(unchecked-edit): The server refuses this if a slot is called while they're being asked.
    seen = Seen.of(sheet.version)
    detail = "Nobody else will be cued, and any dog that hasn't been called misses its portrait."
    if await dialog.confirm(
      "End {sheet.details.title} now?",
      detail,
      accept: "End it",
      decline: "Keep going",
      is_destructive: true,
    ) {
      await Server.stages.make(seen, :end)
    }
  }

  <button on.click={await end_shoot()}>"End the shoot now"</button>
}

fn call_for(following: Row?) -> Str {
  row = following else return "Finish the shoot"
  if row.booking is none { "Start the empty slot" } else { "Next dog, please" }
}

view Countdown(until: Moment) {
  var now = Clock.now()
  live seconds = (until - @now).ms().ceil_div(1000)

  task tick {
    restart on until

    loop {
      @now = Clock.now()
      await sleep(1s)
    }
  }

  <p class="countdown" class.late={@seconds < 0} role="timer">
    <b>
      "{@seconds.abs() / 60}" <small>" min "</small>
      "{(@seconds.abs() % 60).zero_pad(2)}" <small>" sec"</small>
    </b>
    if @seconds < 0 { " over" } else { " left" }
  </p>
}

data Advice { headline: Text, detail: Text, is_urgent: Bool = false }

pub view Cue(sheet: Sheet) {
  <div class="cue-place" role="status">
    if advice_for(sheet) is some(advice) { <Banner advice={advice}/> }
    if advice_for_set_aside(sheet) is some(advice) { <Banner advice={advice}/> }
  </div>
}

view Banner(advice: Advice) {
  <div class="cue" class.urgent={advice.is_urgent}>
    <Icon name={icons.paw_print}/>
    <div><h2>{advice.headline}</h2><p>{advice.detail}</p></div>
  </div>
}

fn advice_for_set_aside(sheet: Sheet) -> Advice? {
  names = my_dogs.names_set_aside(sheet)
  if sheet.status is not :under_way or names.is_empty() { return none }
  Advice {
    headline: "{locale.list(names)} {if names.size == 1 { "is" } else { "are" }} set aside",
    detail: "Tell the photographer when you're ready.",
  }
}

fn advice_for(sheet: Sheet) -> Advice? {
  if is_past(sheet) or my_dogs.in_sheet(sheet).is_empty() { return none }
  to_come = my_dogs.still_to_come(sheet)
  has_set_aside = not my_dogs.names_set_aside(sheet).is_empty()
  if to_come.is_empty() and has_set_aside { return none }
  (row, booking) = to_come.first() else return Advice {
    headline: "Your dogs are all done",
    detail: "Thank you for bringing them.",
  }

  match row.turn {
    :current => Advice {
      headline: "You're on, with {booking.profile.name}",
      detail: if to_come.get(1) is some((_, after)) {
        "Next you'll fetch {after.profile.name_and_kennel()}."
      } else if has_set_aside {
        "This is your last dog for now."
      } else {
        "This is your last dog in this session."
      },
    }
    :next => Advice {
      headline: "Fetch {booking.profile.name_and_kennel()} now",
      detail: "The portrait is next, at about {words.clock(row.starts)}.",
      is_urgent: true,
    }
    else => {
      :shooting(call) = sheet.stage else return none
      Advice {
        headline: "Fetch {booking.profile.name_and_kennel()} in {words.slots(row.slot - 1 - call.slot)}",
        detail: "That's at about {words.clock(row.fetch_at)}, if the shoot keeps to time.",
      }
    }
  }
}
