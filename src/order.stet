// Puts a session's dogs in order, so that no handler has two slots in a row.
import ./session { Dog, SlotCount }

// A slot is none if it's left empty, to give a handler time to fetch their next dog.
pub type Slot = Dog?

fn count_for(dogs: [Dog], handler_id: Str) -> Size {
  dogs.count(dog => dog.handler_id == handler_id)
}

// Every dog takes a slot, and a handler's dogs also need a slot between each and the next. The
// proofs below show that this is exactly when the dogs can be put in order.
pub fn fits(dogs: [Dog], slot_count: Int) -> Bool {
  dogs.size <= slot_count and dogs.all(dog => 2 * count_for(dogs, dog.handler_id) - 1 <= slot_count)
}

// A handler who is `resting` has just had a slot, so they can't have the first of these.
pub fn slots_needed(dogs: [Dog], resting: Text? = none) -> Int {
  claim fits(dogs, result) and can_finish(dogs, resting, result)
  claim result == dogs.size or any dog in dogs {
    result == 2 * count_for(dogs, dog.handler_id) - Int(resting != dog.handler_id)
  }

  var needed: Int = dogs.size
  for dog in dogs {
    needed = max(needed, 2 * count_for(dogs, dog.handler_id) - Int(resting != dog.handler_id))
  }

  needed
}

// How many more dogs this handler could bring, if nobody else booked any.
pub fn room_for(dogs: [Dog], handler_id: Str, slot_count: SlotCount) -> Int {
  min(slot_count - dogs.size, (slot_count + 1) / 2 - count_for(dogs, handler_id))
}

// The dogs are given in the order they were booked, and keep it as far as the handlers allow.
// `after` is the handler who has the slot before these, if anyone does.
pub fn running_order(dogs: [Dog], after: Text? = none) -> List<Slot> {
  claim is_order_of(result, dogs) and may_follow(result, after)
  claim result.size <= slots_needed(dogs, after)

  claim every dog: Dog { slots_of(result, dog) == dogs.count(it => it == dog) }

  // A locked order isn't saved, so a release that changed this claim would reshuffle it.
  claim result == by_booking(dogs, after, slots_needed(dogs, after))

  var waiting: List<Dog> = dogs, order = List<Slot>(), slots_left = slots_needed(dogs, after)
  var resting = after
  while not waiting.is_empty() {
    invariant order.size + slots_left == slots_needed(dogs, after)
    invariant can_finish(waiting, resting, slots_left)
    invariant alternates(order) and may_follow(order, after)
    invariant if order.is_empty() { resting == after }
    invariant if order.last() is some(some(last)) { resting == last.handler_id }
    invariant is_permutation(dogs_in(order) + waiting, dogs)
    invariant every dog: Dog {
      slots_of(order, dog) + waiting.count(it => it == dog) == dogs.count(it => it == dog)
    }

    invariant order + by_booking(waiting, resting, slots_left)
      == by_booking(dogs, after, slots_needed(dogs, after))

    next = choose_next(waiting, resting, slots_left)
    prove next == first_that_may_go(waiting, resting, slots_left)
    if next is some(at) {
      dog = waiting.remove(at)
      resting = dog.handler_id
      order.push(dog)
    } else {
      resting = none
      order.push(none)
    }

    slots_left -= 1
  }

  order
}

// The order of a shoot that's at slot `current`, once `present` are the dogs that aren't set aside.
// They're given in the order they were booked.
pub fn rearranged(order: [Slot], current: Size, present: [Dog]) -> List<Slot> {
  require current < order.size
  claim result.size > current and result[..current] == order[..current]
  claim result[current]
    == if order[current] is some(posing) and present.has(posing) { order[current] } else { none }
  claim if order.get(current + 1) is some(some(next)) and present.has(next) {
    result.get(current + 1) == order.get(current + 1)
  }

  // The rest follow by the same rule as a locked order.
  spec staying = slots_that_stay(order, current, present)
  claim result
    == staying + running_order(left_out(present, staying), staying[staying.size - 1]?.handler_id)

  claim if alternates(order) { alternates(result) }
  claim every dog: Dog {
    result.has(dog) == (present.has(dog) or order[..current].has(dog))
  }

  claim every dog: Dog {
    slots_of(result, dog) <= max(slots_of(order, dog), present.count(it => it == dog))
  }

  kept = slots_that_stay(order, current, present)
  waiting = left_out(present, kept)
  later = running_order(waiting, kept[kept.size - 1]?.handler_id)
  prove every dog: Dog {
    slots_of(kept + later, dog) == slots_of(kept, dog) + slots_of(later, dog)
  }

  prove every dog: Dog { kept.has(dog) == (slots_of(kept, dog) > 0) }
  prove every dog: Dog { later.has(dog) == waiting.has(dog) }
  kept + later
}

pub fn left_out(dogs: [Dog], slots: [Slot]) -> List<Dog> { dogs.filter(dog => not slots.has(dog)) }

// These are the slots that have been called, and the next if its dog is being fetched.
fn slots_that_stay(order: [Slot], current: Size, present: [Dog]) -> List<Slot> {
  claim every dog: Dog { slots_of(result, dog) <= slots_of(order, dog) }
  claim every dog: Dog {
    if result.has(dog) { present.has(dog) or order[..current].has(dog) }
  }

  var kept: List<Slot> = order[..current + 1]
  if order[current] is some(posing) and not present.has(posing) { kept[current] = none }
  if order.get(current + 1) is some(some(next)) and present.has(next) { kept.push(next) }
  kept
}

// A handler who needs every other slot from here to the end has to go now. Otherwise it's the first
// dog whose handler didn't have the last slot.
fn choose_next(waiting: [Dog], resting: Text?, slots_left: Int) -> Size? {
  proved require can_finish(waiting, resting, slots_left) and not waiting.is_empty()
  claim match result {
    some(at) => may_go(waiting, at, resting, slots_left)
    none => can_finish(waiting, none, slots_left - 1)
  }

  claim every at in 0..(result else waiting.size) { not may_go(waiting, at, resting, slots_left) }

  urgent = waiting.find_where(dog => 2 * count_for(waiting, dog.handler_id) > slots_left)
  if urgent is not none { return urgent }
  waiting.find_where(dog => resting != dog.handler_id)
}

// ## What's proved

// The handler who is resting can't use the next slot, so they need one more than the others.
spec fn can_finish(waiting: [Dog], resting: Text?, slots_left: Int) -> Bool {
  waiting.size <= slots_left and every handler_id: Text {
    2 * waiting.count(dog => dog.handler_id == handler_id) - Int(resting != handler_id)
      <= slots_left
  }
}

// A dog may have the next slot if its handler isn't resting, and the others still fit after it.
spec fn may_go(waiting: [Dog], at: Int, resting: Text?, slots_left: Int) -> Bool {
  0 <= at < waiting.size
    and resting != waiting[at].handler_id
    and can_finish(waiting[..at] + waiting[at + 1..], waiting[at].handler_id, slots_left - 1)
}

spec fn first_that_may_go(waiting: [Dog], resting: Text?, slots_left: Int) -> Size? {
  claim if result is some(at) { may_go(waiting, at, resting, slots_left) }
  claim every at in 0..(result else waiting.size) { not may_go(waiting, at, resting, slots_left) }

  range_list(0, waiting.size).find_where(at => may_go(waiting, at, resting, slots_left))
}

// Each slot goes to the earliest booking that may have it, and is empty if there's none.
spec fn by_booking(waiting: [Dog], resting: Text?, slots_left: Int) -> [Slot] {
  if waiting.is_empty() or slots_left <= 0 { return [] }
  match first_that_may_go(waiting, resting, slots_left) {
    some(at) => [some(waiting[at])]
      + by_booking(waiting[..at] + waiting[at + 1..], waiting[at].handler_id, slots_left - 1)
    none => [none] + by_booking(waiting, none, slots_left - 1)
  }
}

spec fn alternates(order: [Slot]) -> Bool {
  every at in 1..order.size {
    if order[at - 1] is some(first) and order[at] is some(second) {
      first.handler_id != second.handler_id
    }
  }
}

spec fn may_follow(order: [Slot], after: Text?) -> Bool {
  if order.first() is some(some(first)) { after != first.handler_id } else { true }
}

spec fn dogs_in(order: [Slot]) -> [Dog] { order.filter_map(slot => slot) }

// No handler has two slots in a row, each dog has one slot, and no other dog has any.
spec fn is_order_of(order: [Slot], dogs: [Dog]) -> Bool {
  alternates(order) and is_permutation(dogs_in(order), dogs)
}

pub spec fn slots_of(order: [Slot], dog: Dog) -> Int { order.count(slot => slot == dog) }

// No handler has two slots in a row, they fit the session, and no booking has more than one.
pub spec fn is_sound(order: [Slot], booked: [Dog], slot_count: Int) -> Bool {
  alternates(order)
    and order.size <= slot_count
    and every dog: Dog { slots_of(order, dog) <= booked.count(it => it == dog) }
}

// However else the dogs are put in order, it takes as many slots and leaves as many empty.
pub proof fn no_order_is_better(dogs: [Dog], after: Text?, other: [Slot]) {
  require is_order_of(other, dogs) and may_follow(other, after) and other.size <= Size.max_items()
  claim running_order(dogs, after).size <= other.size
  claim running_order(dogs, after).count(slot => slot is none) <= other.count(slot => slot is none)

  any_order_fits(dogs, other)
  if after is some(handler_id) { every_other_slot_at_most(other, handler_id) }
  slots_add_up(other)
  slots_add_up(running_order(dogs, after))
}

// Dogs that fit are all given a slot within the session.
pub proof fn order_stays_within(dogs: [Dog], slot_count: Int) {
  require fits(dogs, slot_count)
  claim running_order(dogs).size <= slot_count
}

// Dogs are never said not to fit when there's some way to put them in order.
pub proof fn any_order_fits(dogs: [Dog], order: [Slot]) {
  require is_order_of(order, dogs)
  claim fits(dogs, order.size)

  prove every dog in dogs { 2 * count_for(dogs, dog.handler_id) - 1 <= order.size } by {
    every_other_slot_at_most(order, dog.handler_id)
  }
}

// Setting dogs aside never makes an order longer, so it always fits.
pub proof fn setting_aside_fits(order: [Slot], current: Size, present: [Dog]) {
  require alternates(order) and current < order.size <= Size.max_items()
  require every dog: Dog { present.count(it => it == dog) <= slots_of(order, dog) }
  claim if rearranged(order, current, present) returns changed { changed.size <= order.size }

  kept = slots_that_stay(order, current, present)
  (rest, waiting) = (order[kept.size..], left_out(present, kept))
  after = kept[kept.size - 1]?.handler_id
  prove order == order[..kept.size] + rest
  prove every dog in waiting { not order[..kept.size].has(dog) }
  prove every dog: Dog { waiting.count(it => it == dog) <= slots_of(rest, dog) }
  some_dogs_are_no_more(waiting, rest)
  prove alternates(rest) and may_follow(rest, after)
  prove every handler_id: Text {
    2 * waiting.count(dog => dog.handler_id == handler_id) - Int(after != handler_id) <= rest.size
  } by {
    every_other_slot_at_most(rest, handler_id)
  }
}

// A handler is told that there's room exactly when their next dog would be accepted.
pub proof fn room_is_real(dogs: [Dog], dog: Dog, slot_count: SlotCount) {
  require fits(dogs, slot_count)
  claim (room_for(dogs, dog.handler_id, slot_count) > 0) == fits(dogs + [dog], slot_count)
}

// The number that a handler is told is exact: that many more of their dogs fit, and no more do.
pub proof fn room_is_exact(dogs: [Dog], more: [Dog], handler_id: Text, slot_count: SlotCount) {
  require fits(dogs, slot_count) and more.all(dog => dog.handler_id == handler_id)
  require dogs.size + more.size <= Size.max_items()
  claim (more.size <= room_for(dogs, handler_id, slot_count)) == fits(dogs + more, slot_count)
}

proof fn every_other_slot_at_most(order: [Slot], handler_id: Text) {
  require alternates(order)
  claim 2 * dogs_in(order).count(dog => dog.handler_id == handler_id)
    <= order.size + Int(order.last() is some(some(last)) and last.handler_id == handler_id)

  // A handler who doesn't have the first slot has one fewer to choose from.
  claim if order.size > 0 and may_follow(order, handler_id) {
    2 * dogs_in(order).count(dog => dog.handler_id == handler_id)
      < order.size + Int(order.last() is some(some(last)) and last.handler_id == handler_id)
  }

  if order.size > 0 {
    every_other_slot_at_most(order[..order.size - 1], handler_id)
  }
}

// Dogs that all have slots are no more than the slots, overall or for any handler.
proof fn some_dogs_are_no_more(dogs: [Dog], order: [Slot]) {
  require every dog: Dog { dogs.count(it => it == dog) <= slots_of(order, dog) }
  claim dogs.size <= order.size
  claim every handler_id: Text {
    dogs.count(dog => dog.handler_id == handler_id)
      <= dogs_in(order).count(dog => dog.handler_id == handler_id)
  }

  if order.is_empty() {
    prove if dogs.first() is some(first) { dogs.count(it => it == first) > slots_of(order, first) }
  } else if order[0] is some(first) and dogs.find(first) is some(at) {
    prove dogs == dogs[..at] + [first] + dogs[at + 1..] and order == [order[0]] + order[1..]
    some_dogs_are_no_more(dogs[..at] + dogs[at + 1..], order[1..])
  } else {
    prove order == [order[0]] + order[1..]
    some_dogs_are_no_more(dogs, order[1..])
  }
}

proof fn slots_add_up(order: [Slot]) {
  claim dogs_in(order).size + order.count(slot => slot is none) == order.size
}
