// What whoever runs a shoot is told about a step, before they take it or undo it.
import ./account
import ./order { Slot }
import ./session { Dog, Session }
import ./state { State }

// Says who would be hurried by cutting an empty slot short.
pub fn haste_warning(db: State, dog: Dog, time_left: Duration) -> Text {
  handler = account.name_of(db, dog.handler_id)
  "{handler} still has {in_words(time_left)} to fetch {dog.profile.name}."
}

fn in_words(left: Duration) -> Text {
  seconds = left.ms().ceil_div(1000)
  if seconds < 60 { return seconds.with_noun("second", "seconds") }
  ((seconds + 30) / 60).with_noun("minute", "minutes")
}

// Names the step that going back would undo, as in "putting back Moss".
pub fn latest_step(db: State, saved: Session) -> Text? {
  if saved.stage is :finished { return "the end of the shoot" }
  :shooting(call) = saved.stage else return none
  slots = saved.running_order()
  if saved.earlier_calls.last() is some(earlier) and earlier.slot == call.slot {
    return change_in_words(db, saved.order_at(earlier), slots)
  }

  if call.slot == 0 { return "the start of the shoot" }
  dog = slots[call.slot] else return "the start of the empty slot"
  "the call for {dog.profile.name}"
}

fn change_in_words(db: State, was: [Slot], now: [Slot]) -> Text {
  if only_in(now, was) is [dog] { return "putting back {dog.profile.name}" }
  gone = only_in(was, now)
  if gone is [dog] { return "setting aside {dog.profile.name}" }
  "setting aside {gone.size} of {account.name_of(db, gone[0].handler_id)}'s dogs"
}

fn only_in(slots: [Slot], others: [Slot]) -> List<Dog> {
  slots.filter(slot => not others.has(slot)).filter_map(slot => slot)
}
