// Carrying on when a dog or a handler doesn't come: setting dogs aside, and putting them back.
import calls { Seen }
import server/backend { Tx, User }
import ./access
import ./order
import ./rules
import ./session { Call, Dog, Session, Stage }
import ./stages { Version }
import ./state { State }

// Each step names a dog. `set_aside_all` is for all of its handler's dogs that aren't done.
pub type Step = set_aside | set_aside_all | put_back

export mutation make(
  user: User,
  edit db: State,
  edit tx: Tx,
  seen: Seen<Version>,
  step: Step,
  dog_id: Text,
) {
  spec found = (old db).sessions.row(seen.value.id)

  claim if succeeds {
    found is some(was)
      and access.is_in_charge(user, was)
      and seen.value.revision == was.revision
      and was.is_under_way(old tx.now)
  }

  // Just the dogs that were meant gain or lose their slots.
  claim if succeeds
      and found is some(was)
      and db.sessions.row(seen.value.id) is some(now)
      and was.dogs.first_where(it => it.id == dog_id) is some(named)
      and was.running_order() returns before
      and now.running_order() returns after {
    every other in was.dogs {
      after.has(other) == should_have_slot(other, step, named, before, call_in(was).slot)
    }
  }

  claim if succeeds and found is some(was) and db.sessions.row(seen.value.id) is some(now) {
    stages.goes_back_to(now, was)
  }

  id = seen.value.id
  saved = access.session_to_run(db, user, id)
  seen.check_unchanged(Version { id, revision: saved.revision })
  if not saved.is_under_way(tx.now) { fail calls.invalid("The shoot isn't under way.") }
  dog = saved.dogs.first_where(it => it.id == dog_id)
    else fail calls.not_found("That dog isn't in this session.")
  db.save(id, with_only(saved, present_after(saved, step, dog), tx.now))
  prove if db.sessions.row(id) is some(changed)
      and saved.running_order() returns before
      and changed.running_order() returns after {
    rules.keeps_slots(before, after, call_in(saved).slot)
  }

  prove if saved.is_valid() and db.sessions.row(id) is some(changed) { changed.is_valid() }
}

// The dogs that have a slot once the step is taken, in the order they were booked.
fn present_after(saved: Session, step: Step, named: Dog) -> List<Dog> {
  proved require saved.stage is :shooting(_)
  claim if succeeds and saved.running_order() returns before {
    every dog in saved.dogs {
      result.has(dog) == should_have_slot(dog, step, named, before, call_in(saved).slot)
    }
  }

  claim if succeeds {
    every place, slot in saved.running_order() {
      if place < call_in(saved).slot and slot is some(dog) {
        result.has(dog) == saved.dogs.has(dog)
      }
    }
  }

  slots = saved.running_order()
  if step is :put_back {
    if slots.has(named) { fail calls.invalid("{named.profile.name} isn't set aside.") }
    return saved.dogs.filter(dog => slots.has(dog) or dog == named)
  }

  done = slots[..call_in(saved).slot]
  leaving = saved.dogs.filter(dog => {
    slots.has(dog)
      and not done.has(dog)
      and if step is :set_aside { dog == named } else { dog.handler_id == named.handler_id }
  })

  if leaving.is_empty() {
    already = if slots.has(named) { "done" } else { "set aside" }
    fail calls.invalid("{named.profile.name} is already {already}.")
  }

  saved.dogs.filter(dog => slots.has(dog) and not leaving.has(dog))
}

fn with_only(saved: Session, present: [Dog], now: Moment) -> Session {
  proved require saved.stage is :shooting(_)
  proved require every place, slot in saved.running_order() {
    if place < call_in(saved).slot and slot is some(dog) { present.has(dog) }
  }

  proved require every dog: Dog {
    present.count(it => it == dog) <= saved.dogs.count(it => it == dog)
  }

  claim if succeeds
      and saved.running_order() returns before
      and result.running_order() returns after {
    after == order.rearranged(before, call_in(saved).slot, present)
      and rules.keeps_slots(before, after, call_in(saved).slot)
  }

  claim if succeeds and saved.is_valid() { result.is_valid() }

  (call, was) = (call_in(saved), saved.running_order())
  slots = order.rearranged(was, call.slot, present)
  prove rules.keeps_slots(was, slots, call.slot)
  if slots.size > saved.details.slot_count {
    fail calls.invalid(
      "There's no room. That would take {slots.size} slots, and this session has {saved.details.slot_count}."
    )
  }

  // If the dog that's on is set aside, its slot starts afresh as an empty one.
  at = if slots[call.slot] == was[call.slot] { call.at } else { now }
  stage = Stage.shooting(Call { ..call, at, order: session.as_saved(slots, saved.dogs) })
  Session { ..saved, stage, earlier_calls: saved.calls_made() }
}

fn call_in(saved: Session) -> Call {
  :shooting(call) = saved.stage else panic("the shoot is under way")
  call
}

spec fn should_have_slot(
  dog: Dog,
  step: Step,
  named: Dog,
  before: [order.Slot],
  current: Size,
) -> Bool {
  is_done = before[..min(current, before.size)].has(dog)
  match step {
    :set_aside if dog == named => is_done
    :set_aside_all if dog.handler_id == named.handler_id => is_done
    :put_back if dog == named => true
    else => before.has(dog)
  }
}
