// A portrait session, as it's saved. A form shows the message that follows each `where`.
import time
import ../share/booking { DogVersion }
import ../share/dog_profile { Note, Profile }
import ./order { Slot }
import ./rules

pub type Title = Text
  where not it.is_blank() and it.char_count() <= 80, "Enter a title of up to 80 characters."

pub type Place = Text
  where not it.is_blank() and it.char_count() <= 80, "Say where, in up to 80 characters."

pub type SlotMinutes = Int where 2 <= it <= 30, "Choose from 2 to 30 minutes."
pub type SlotCount = Int where 1 <= it <= 48, "Choose from 1 to 48 slots."

pub type SlotNumber = Int where 0 <= it < 48

// What the photographer fills in.
pub data Details {
  title: Title,
  place: Place,
  starts: Moment,
  slot_minutes: SlotMinutes = 10,
  slot_count: SlotCount = 12,
  note: Note = "",
}

pub fn Details.slot_length(self) -> Duration { 1m * @slot_minutes }
fn Details.length(self) -> Duration { @slot_length() * @slot_count }
pub fn Details.ends(self) -> Moment { @starts + @length() }

// A session really begins a slot before it starts, when its first dog is fetched.
pub fn Details.overlaps(self, other: Details) -> Bool {
  claim result == not (rules.leaves_time_for(self, other) or rules.leaves_time_for(other, self))

  @starts - other.starts < other.length() + @slot_length()
    and other.starts - @starts < @length() + other.slot_length()
}

// This is the most slots of the longest length, with the first fetch.
pub const longest_session: Duration = 30m * 49

// Counting its hand-overs tells that a dog's handler has changed, even if it has changed back.
pub data Dog { key id: Text, handler_id: Text, profile: Profile, hand_overs: Int = 0 }

pub fn Dog.version(self) -> DogVersion {
  DogVersion { id: @id, profile: @profile, hand_overs: @hand_overs }
}

// The slot that the photographer last called, counting from 0, and when they did. A call has to be
// confirmed if it cuts an empty slot short. Setting a dog aside or putting it back saves the same
// slot's call again with a new order, so that going back undoes every kind of step alike.
pub data Call {
  slot: SlotNumber,
  at: Moment,
  is_confirmed: Bool = false,
  order: SavedOrder? = none,  // none while it's still the locked order
}

// For each slot, its dog's position among the session's dogs, which can't change during a shoot.
pub type SavedOrder = List<Size?> where it.size <= 48

pub fn as_saved(slots: [Slot], dogs: [Dog]) -> SavedOrder {
  claim result.all(position => (position else -1) < dogs.size) and slots_for(result, dogs) == slots

  slots.map(slot => slot.map(dog => dogs.find(dog) else panic("the dog is booked")))
}

fn as_slots(positions: SavedOrder, dogs: [Dog]) -> List<Slot> {
  claim result == slots_for(positions, dogs)

  positions.map(position => position.map(at => copy dogs[at]))
}

pub type Stage = open | locked | shooting(Call) | finished | canceled

// The dogs are kept in the order they were booked, and the running order is worked out from that,
// until a shoot changes it.
pub data Session {
  photographer_id: Text,
  details: Details,
  dogs: List<Dog> = [],
  stage: Stage = :open,
  // oldest first, so that going back can restore their times and order
  earlier_calls: List<Call> = [],
  revision: Int = 0,
} where order.fits(dogs, details.slot_count)

// Each handler once, in the order of their first booking.
pub fn Session.handler_ids(self) -> List<Text> {
  var ids = List<Text>()
  for dog in @dogs {
    if not ids.has(dog.handler_id) { ids.push(dog.handler_id) }
  }

  ids
}

// ## A shoot's history
// It's a stack of calls. While a shoot is under way the top one is in its stage, and the rest are
// in `earlier_calls`. Each step adds a call, and finishing moves the top one to join the rest. So
// going back from any of those puts the last of `earlier_calls` in the stage again.

// The call that a shoot is on, or was on when it finished.
pub fn Session.latest_call(self) -> Call? {
  match @stage {
    :shooting(call) => call
    :finished => @earlier_calls.last()
    else => none
  }
}

// What `earlier_calls` becomes when a shoot takes its next step, or starts.
pub fn Session.calls_made(self) -> List<Call> {
  :shooting(call) = @stage else return []
  @earlier_calls + [call]
}

// How far a finished shoot got. One that was saved before calls were kept went through every slot.
pub fn Session.slots_shot(self) -> Int {
  last = @latest_call() else return order.slots_needed(@dogs)
  last.slot + 1
}

// ## The order and its times

pub fn Session.running_order(self) -> List<Slot> { @order_at(@latest_call()) }

pub fn Session.order_at(self, call: Call?) -> List<Slot> {
  claim every slot in result {
    if slot is some(dog) { @dogs.has(dog) }
  }

  changed = call?.order else return order.running_order(@dogs)
  as_slots(changed, @dogs)
}

// How many slots the running order takes.
pub fn Session.slots_used(self) -> Int {
  changed = @latest_call()?.order else return order.slots_needed(@dogs)
  changed.size
}

// A dog is set aside just when it has no slot.
pub fn Session.set_aside(self) -> List<Dog> {
  changed = @latest_call()?.order else return []
  order.left_out(@dogs, as_slots(changed, @dogs))
}

// Shoots seldom keep to time, so once one is under way its slots count from the latest call.
pub fn Session.slot_start(self, slot: Int) -> Moment {
  if @stage is :shooting(call) and slot >= call.slot { return @start_after(call, slot) }
  @details.starts + @details.slot_length() * slot
}

fn Session.start_after(self, call: Call, slot: Int) -> Moment {
  call.at + @details.slot_length() * (slot - call.slot)
}

// It takes a slot to walk to the kennels and back.
pub fn Session.fetch_time(self, slot: Int) -> Moment { @slot_start(slot) - @details.slot_length() }

// A photographer may forget to finish, or work from a printout, so time ends a session too. A
// finished shoot can be resumed for as long as it could have gone on.
pub fn Session.lapses(self) -> Moment {
  call = @latest_call() else return @details.ends() + overrun
  @start_after(call, @details.slot_count) + overrun
}

pub fn Session.has_lapsed(self, now: Moment) -> Bool { now > @lapses() }

pub fn Session.is_under_way(self, now: Moment) -> Bool {
  @stage is :shooting(_) and not @has_lapsed(now)
}

// By the latest call, the last dog's slot is over, but the shoot hasn't been finished.
pub fn Session.is_overdue(self, now: Moment) -> Bool {
  @stage is :shooting(call) and now >= @start_after(call, @slots_used())
}

pub fn Session.is_over(self, now: Moment) -> Bool { @stage is :finished or @has_lapsed(now) }

pub const overrun: Duration = 3h

// ## What's proved

// The order is sound, and so is each that going back would restore. `State.rules` proves that every
// mutation keeps this true.
pub spec fn Session.is_valid(self) -> Bool {
  (@stage is :shooting(_) | :finished or @earlier_calls.is_empty())
    and is_sound(@latest_call()?.order, @dogs, @details.slot_count)
    and every call in @earlier_calls { is_sound(call.order, @dogs, @details.slot_count) }
}

spec fn is_sound(saved: SavedOrder?, dogs: [Dog], slot_count: Int) -> Bool {
  positions = saved else return true
  positions.all(position => (position else -1) < dogs.size)
    and order.is_sound(slots_for(positions, dogs), dogs, slot_count)
}

spec fn slots_for(positions: [Size?], dogs: [Dog]) -> [Slot] {
  positions.map(position => if position is some(at) and at < dogs.size {
    some(dogs[at])
  } else {
    none
  })
}

// However the order has changed, no handler has two slots in a row and it fits the session. Each
// dog has exactly one slot or is set aside, and never both.
pub proof fn the_order_is_always_sound(session: Session, dog: Dog) {
  require session.is_valid()

  claim if session.running_order() returns slots {
    order.is_sound(slots, session.dogs, session.details.slot_count)
      and slots.size == session.slots_used()
  }

  claim if session.running_order() returns slots and session.set_aside() returns aside {
    aside.has(dog) == (session.dogs.has(dog) and order.slots_of(slots, dog) == 0)
  }

  order.any_order_fits(session.dogs, order.running_order(session.dogs))
}

// The harm that the order is there to prevent: nobody is due at the kennels before their earlier
// dog's portrait has ended. During a shoot, this is about the slots from the latest call on.
pub proof fn nobody_fetches_while_posing(session: Session, earlier: SlotNumber, later: SlotNumber) {
  spec slots = session.running_order()

  require earlier < later < slots.size
  require session.latest_call()?.order is none or session.is_valid()
  require if session.stage is :shooting(call) { call.slot <= earlier }

  // Sums of times are clamped some 18,000 years away, and a start has to be within a year.
  require time.min_millis <= session.details.starts.ms() <= time.max_millis
  require if session.stage is :shooting(call) { time.min_millis <= call.at.ms() <= time.max_millis }

  claim if slots[earlier] is some(first)
      and slots[later] is some(second)
      and first.handler_id == second.handler_id {
    session.slot_start(earlier + 1) <= session.fetch_time(later)
  }
}

// The claims about the screens and the mail take their times from `slot_start` and `fetch_time`, so
// this says what those are: whole slots from the latest call, or else from the session's start.
pub proof fn times_go_by_whole_slots(session: Session, slot: SlotNumber) {
  spec from = match session.stage {
    :shooting(call) if call.slot <= slot => call
    else => Call { slot: 0, at: session.details.starts }
  }

  spec slot_micros = session.details.slot_minutes * 60_000_000

  require time.min_millis <= from.at.ms() <= time.max_millis

  claim session.slot_start(slot).micros() == from.at.micros() + (slot - from.slot) * slot_micros
  claim session.fetch_time(slot).micros() == session.slot_start(slot).micros() - slot_micros
}
