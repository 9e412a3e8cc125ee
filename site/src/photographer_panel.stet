// What the photographer can do before and after the shoot.
import calls
import icons { Icon }
import widgets/dialog
import ../../src/sheet { Row, Sheet }
import ../../src/stages
import ./shoot { Undoes }

pub view PhotographerPanel(sheet: Sheet) {
  live decision = calls.deciding_on(sheet.version)

  <section class="card stack panel">
    <hgroup>
      <h2>"Behind the camera"</h2>
      <p>{advice(sheet)}</p>
    </hgroup>
    if sheet.moves.has(:lock) {
      <button class="primary" on.click={await Server.stages.make(@decision.seen, :lock)}>
        <Icon name={icons.lock}/>"Lock the order"
      </button>
    }
    if sheet.status is :locked {
      <button
        class="primary"
        disabled={not sheet.moves.has(:next)}
        on.click={await Server.stages.make(@decision.seen, :next)}
      >
        <Icon name={icons.play}/>"Start the shoot"
      </button>
    }
    <div class="row">
      if sheet.shoot_in_the_way is some(other_id) {
        <a class="button" href="/sessions/{other_id}">"Go to that shoot"</a>
      }
      if sheet.stage is :open {
        <a class="button" href="/sessions/{sheet.id}/edit">"Edit details"</a>
      }
      if sheet.moves.has(:unlock) {
        <button on.click={await Server.stages.make(@decision.seen, :unlock)}>"Unlock"</button>
      }
      if sheet.moves.has(:back) {
        <button
          aria-describedby="undoes"
          on.click={await Server.stages.make(@decision.seen, :back)}
        >
          if sheet.rows.all(row => row.turn is :done) and sheet.rows.last()?.booking is not none {
            "Back to the last dog"
          } else {
            "Go back to the shoot"
          }
        </button>
        <Undoes sheet={sheet}/>
      }
      if sheet.moves.has(:cancel) {
        <button
          class="ghost"
          on.click={
            detail = "Its handlers will be told by mail. This can't be undone."
            if await dialog.confirm(
              "Cancel {sheet.details.title}?",
              detail,
              accept: "Cancel it",
              decline: "Keep it",
              is_destructive: true,
            ) {
              await Server.stages.make(@decision.seen, :cancel)
            }
          }
        >
          "Cancel session"
        </button>
      }
    </div>
  </section>
}

fn advice(sheet: Sheet) -> Text {
  if sheet.stage is :finished { return "That's a wrap. Thank you!" }
  if sheet.status is :over {
    return "This session is over. To hold it after all, give it a new time."
  }

  if sheet.moves.has(:next) { return advice_to_start(sheet.rows[0]) }
  if sheet.why_not_start is some(reason) { return reason }
  if sheet.dog_count == 0 { return "Once a dog is booked, you can lock the order." }
  "Lock the order before you start, and each handler is mailed their fetch times."
}

// The first dog is cued by the clock, so a shoot that starts early or late has no cue.
fn advice_to_start(first: Row) -> Text {
  booking = first.booking else panic("an order begins with a dog")
  start = "Start when {booking.profile.name} is in front of you."
  if first.turn is :next { return start }
  "{start} You may have to ask {booking.handler}, who isn't being cued now."
}
