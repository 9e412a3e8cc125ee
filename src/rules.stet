// How a saved session may change, whichever mutation changes it. `State.rules` applies these. They
// share no code with access.stet, so that one slip can't change both.
import server/saved_state { Tx }
import ./order { Slot }
import ./roles { Role }
import ./session { Details, Dog, Session }

// A new session is the poster's own, and begins open and with no dogs.
pub fn is_posted_properly(tx: Tx, was: Session?, now: Session) -> Bool {
  if was is some(earlier) { return now.photographer_id == earlier.photographer_id }
  tx.role >= Role.photographer.rank()
    and now.photographer_id == tx.user_id
    and now.dogs.is_empty()
    and now.stage is :open
}

pub fn adds_only_own_dogs(tx: Tx, was: Session, now: Session) -> Bool {
  now.dogs.all(dog => dog.handler_id == tx.user_id or places_of(now, dog) <= places_of(was, dog))
}

fn places_of(session: Session, dog: Dog) -> Size { session.dogs.count(other => other == dog) }

pub fn bumps_nobody(tx: Tx, was: Session, now: Session) -> Bool {
  is_in_charge(tx, was) or of_others(now.dogs, tx.user_id) == of_others(was.dogs, tx.user_id)
}

fn of_others(dogs: [Dog], user_id: Str) -> List<Dog> {
  dogs.filter(dog => dog.handler_id != user_id)
}

// This lets a mutation show that editing or removing the caller's own dog bumps nobody.
pub proof fn own_dog_is_left_out(dogs: [Dog], at: Size, user_id: Str) {
  require at < dogs.size
  claim if dogs[at].handler_id == user_id {
    of_others(dogs, user_id) == of_others(dogs[..at], user_id) + of_others(dogs[at + 1..], user_id)
  }

  prove dogs == dogs[..at] + [dogs[at]] + dogs[at + 1..]
}

// Whatever is now ahead of a booking was ahead of it before. So no dog overtakes another, and a new
// one comes last, whoever makes the change.
pub fn keeps_booking_order(was: Session, now: Session) -> Bool {
  (earlier, later) = (bookings_in(was), bookings_in(now))
  earlier.all(booking => {
    (some(was_at), some(now_at)) =
      (earlier.find_last_where(it => it == booking), later.find(booking)) else return true
    later[..now_at].all(ahead => earlier[..was_at].has(ahead))
  })
}

// This lets a mutation show that taking one dog out leaves the others in order.
pub proof fn taking_out_keeps_order(was: Session, now: Session, at: Size) {
  require at < was.dogs.size and now.dogs == was.dogs[..at] + was.dogs[at + 1..]
  claim keeps_booking_order(was, now)

  prove bookings_in(now) == bookings_in(was)[..at] + bookings_in(was)[at + 1..]
}

// This lets a mutation show that editing a dog leaves them all in order.
pub proof fn editing_keeps_order(was: Session, now: Session) {
  require bookings_in(now) == bookings_in(was)
  claim keeps_booking_order(was, now)
}

// Whoever is in charge of an open session gives one dog another handler, and changes nothing else.
pub fn is_hand_over(tx: Tx, was: Session, now: Session) -> Bool {
  is_in_charge(tx, was)
    and was.stage is :open
    and now.details == was.details
    and now == Session { ..was, dogs: now.dogs, revision: now.revision }
    and differ_in_one_handler(was.dogs, now.dogs)
}

fn differ_in_one_handler(was: [Dog], now: [Dog]) -> Bool {
  if now.size != was.size { return false }
  for at, dog in was {
    if now[at] != dog {
      handed = Dog { ..dog, handler_id: now[at].handler_id, hand_overs: now[at].hand_overs }
      return now[at] == handed
        and handed.handler_id != dog.handler_id
        and handed.hand_overs > dog.hand_overs
        and now[at + 1..] == was[at + 1..]
    }
  }

  false
}

// A dog has left one handler's bookings, and joined another's.
pub fn changes_hands(was: Session, now: Session) -> Bool {
  (earlier, later) = (bookings_in(was), bookings_in(now))
  earlier.any(lost => {
    not later.has(lost) and later.any(gained => gained.0 == lost.0 and not earlier.has(gained))
  })
}

// A booking is still the same one after its dog has been edited.
fn bookings_in(session: Session) -> List<(Text, Text)> {
  session.dogs.map(dog => (dog.id, dog.handler_id))
}

pub fn respects_lock(was: Session, now: Session) -> Bool {
  was.stage is :open or (now.dogs == was.dogs and now.details == was.details)
}

// The photographer may take a dog out, but only on purpose. Shortening a session bumps nobody, and
// the order that's locked is the one that was shown.
pub fn changes_dogs_alone(was: Session, now: Session) -> Bool {
  now.dogs == was.dogs or (now.details == was.details and now.stage == was.stage)
}

// This is what stops a lock or a call from a screen that's out of date.
pub fn raises_revision(was: Session, now: Session) -> Bool {
  now == was or now.revision > was.revision
}

pub fn locks_before_starting(was: Session, now: Session) -> Bool {
  was.stage is not :open or now.stage is :open | :locked | :canceled
}

pub fn stays_canceled(was: Session, now: Session) -> Bool {
  was.stage is not :canceled or now.stage is :canceled
}

// To reopen or cancel a shoot, its photographer first has to go back to the locked order.
pub fn respects_shoot(was: Session, now: Session) -> Bool {
  was.stage is not :shooting(_) | :finished or now.stage is not :open | :canceled
}

// An empty slot is a handler's time to fetch their next dog. Nothing may jump over it either, so a
// shoot starts at its first slot, moves on by one, and resumes no later than where it stopped.
pub fn respects_empty_slots(tx: Tx, was: Session, now: Session) -> Bool {
  :shooting(call) = now.stage else return true
  match was.stage {
    :shooting(current) if call.slot <= current.slot => true
    :shooting(current) =>
      call.slot == current.slot + 1 and (call.is_confirmed or not is_in_empty_slot(was, tx.now))
    :finished => call.slot <= (was.earlier_calls.last()?.slot else call.slot)
    else => call.slot == 0
  }
}

// The latest call was for an empty slot, whose full length hasn't passed.
pub fn is_in_empty_slot(session: Session, at: Moment) -> Bool {
  session.stage is :shooting(current)
    and session.running_order().get(current.slot) is some(none)
    and at < current.at + 1m * session.details.slot_minutes
}

// Apart from going back, an order changes only within a slot of a shoot that's under way, so never
// by a call.
pub fn respects_shoots_order(tx: Tx, was: Session, now: Session) -> Bool {
  if now.latest_call()?.order == was.latest_call()?.order or goes_back(was, now) { return true }
  (:shooting(call), :shooting(new_call)) = (was.stage, now.stage) else return false
  new_call.slot == call.slot
    and not was.has_lapsed(tx.now)
    and keeps_slots(was.running_order(), now.running_order(), call.slot)
}

// The slots that are done stay as they are, and so does an empty one that has been called. The dogs
// that are posing and being fetched keep theirs, or have none.
pub fn keeps_slots(was: [Slot], now: [Slot], current: Size) -> Bool {
  current < min(was.size, now.size)
    and now[..current] == was[..current]
    and (now[current] == was[current] or (now[current] is none and not now.has(was[current])))
    and match was.get(current + 1) {
      some(some(next)) => now.get(current + 1) == was.get(current + 1) or not now.has(next)
      else => true
    }
}

fn goes_back(was: Session, now: Session) -> Bool {
  match was.earlier_calls.last() {
    some(call) => now.stage == :shooting(call) and now.earlier_calls + [call] == was.earlier_calls
    none => now.latest_call()?.order is none
  }
}

pub fn is_in_time(tx: Tx, was: Session, now: Session) -> Bool {
  is_in_charge(tx, was)
    or tx.now < was.details.starts
    or now == was
    or ends_overdue_shoot(tx, was, now)
}

// Anyone else can only end a shoot that's overdue, or change bookings, which other rules limit.
pub fn respects_who_runs_it(tx: Tx, was: Session, now: Session) -> Bool {
  is_in_charge(tx, was)
    or ends_overdue_shoot(tx, was, now)
    or (now.details == was.details
      and now.stage == was.stage
      and now.earlier_calls == was.earlier_calls)
}

// The one step that another photographer may take. It keeps the latest call, so that whoever is in
// charge can go back to it, and changes nothing else.
fn ends_overdue_shoot(tx: Tx, was: Session, now: Session) -> Bool {
  :shooting(call) = was.stage else return false
  slots_left = was.slots_used() - call.slot
  earlier_calls = was.earlier_calls + [call]
  tx.role >= Role.photographer.rank()
    and tx.now >= call.at + 1m * was.details.slot_minutes * slots_left
    and now == Session { ..was, stage: :finished, earlier_calls, revision: now.revision }
}

// This shares nothing with `State.clash` either, which is the search that the mutations use.
pub spec fn are_apart(one: Session, other: Session) -> Bool {
  one.stage is :canceled
    or other.stage is :canceled
    or leaves_time_for(one.details, other.details)
    or leaves_time_for(other.details, one.details)
}

// The earlier session's last slot is over by the time that the later one's first dog is fetched.
pub spec fn leaves_time_for(earlier: Details, later: Details) -> Bool {
  minutes_needed = earlier.slot_count * earlier.slot_minutes + later.slot_minutes
  later.starts.micros() - earlier.starts.micros() >= minutes_needed * 60_000_000
}

fn is_in_charge(tx: Tx, session: Session) -> Bool {
  is_theirs = session.photographer_id == tx.user_id and tx.role >= Role.photographer.rank()
  is_theirs or tx.role >= Role.coordinator.rank()
}
