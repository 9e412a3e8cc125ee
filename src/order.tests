import ../share/dog_profile { Profile }

// Each word is a dog, and its first letter is its handler. They're in the order of booking.
pub fn dogs(names: Str) -> List<Dog> {
  names.words()
    .list()
    .map(name => Dog { id: name, handler_id: name[..1], profile: Profile { name } })
}

fn ordered(names: Str) -> Text {
  running_order(dogs(names)).map(slot => slot?.id else "-").join(" ")
}

test "dogs keep the order they were booked in, as far as the handlers allow" {
  expect ordered("") == ""
  expect ordered("a1 b1 c1") == "a1 b1 c1"
  expect ordered("a1 a2 b1 b2") == "a1 b1 a2 b2"
  expect ordered("a1 a2 b1 c1 d1") == "a1 b1 a2 c1 d1"
}

test "a handler with many dogs goes ahead of earlier bookings, if that saves an empty slot" {
  expect ordered("b1 c1 a1 a2 a3") == "a1 b1 a2 c1 a3"
  expect ordered("b1 c1 d1 a1 a2") == "b1 c1 a1 d1 a2"
}

test "a slot is left empty only when no other handler has a dog for it" {
  expect ordered("a1 a2 a3") == "a1 - a2 - a3"
  expect ordered("b1 a1 a2 a3") == "a1 b1 a2 - a3"
}

// Tries every order, and knows nothing of how `fits` counts.
fn can_be_placed(handlers: [Text], previous: Str, slots: Int) -> Bool {
  if handlers.is_empty() { return true }
  if handlers.size > slots { return false }
  for at, handler in handlers {
    if handler != previous
        and can_be_placed(handlers[..at] + handlers[at + 1..], handler, slots - 1) {
      return true
    }
  }

  can_be_placed(handlers, "", slots - 1)
}

pub type Handler = a | b | c | d

test "a search of every order finds none that's shorter" (booked: List<Handler>) {
  names = booked[..min(booked.size, 7)].map(handler => "{handler.name}").join(" ")
  handlers = dogs(names).map(dog => dog.handler_id)
  length = running_order(dogs(names)).size
  expect can_be_placed(handlers, "", length) and fits(dogs(names), length)
  if length > 0 {
    expect not can_be_placed(handlers, "", length - 1) and not fits(dogs(names), length - 1)
  }
}

// Of the shortest orders, the one that gives each slot to the earliest booking that it can.
pub fn searched_order(booked: [Dog], after: Str = "") -> List<Slot> {
  var slots = booked.size
  while not can_be_placed(booked.map(dog => dog.handler_id), after, slots) { slots += 1 }

  var waiting: List<Dog> = booked, found = List<Slot>(), previous = Text(after)
  for slots_after in reverse 0..slots {
    if first_to_place(waiting.map(dog => dog.handler_id), previous, slots_after) is some(at) {
      previous = waiting[at].handler_id
      found.push(waiting.remove(at))
    } else {
      previous = ""
      found.push(none)
    }
  }

  found
}

fn first_to_place(handlers: [Text], previous: Str, slots_after: Int) -> Int? {
  for at, handler in handlers {
    others = handlers[..at] + handlers[at + 1..]
    if handler != previous and can_be_placed(others, handler, slots_after) { return at }
  }

  none
}

pub type Bookings = List<Handler> where it.size <= 8

// Gives each dog a name of its own, as in a0, b1 and a2.
pub fn dogs_of(booked: [Handler]) -> List<Dog> {
  dogs(List.filled_by(booked.size, at => "{booked[at].name}{at}").join(" "))
}

test "a search that favors earlier bookings finds the same order" (booked: Bookings) {
  expect running_order(dogs_of(booked)) == searched_order(dogs_of(booked))
}

test "it finds the same order after a slot that stays" (booked: Bookings, after: Handler) {
  expect running_order(dogs_of(booked), Text(after.name))
    == searched_order(dogs_of(booked), after.name)
}

fn reordered(order: Str, current: Size, present: Str) -> Text {
  slots = dogs(order).map(dog => if dog.id == "-" { none } else { some(copy dog) })
  rearranged(slots, current, dogs(present)).map(slot => slot?.id else "-").join(" ")
}

test "the dog that's being fetched keeps its slot, even if that costs an empty one" {
  expect reordered("c1 b1 a1 b2 a2", 0, "c1 b1 a1 a2") == "c1 b1 a1 - a2"
  expect reordered("a1 c1", 0, "a1 b1 c1") == "a1 c1 b1"
}

test "a next slot that's empty, or whose dog is set aside, is free to change" {
  expect reordered("a1 - a2", 0, "a1 a2 b1") == "a1 b1 a2"
  expect reordered("a1 b1 a2 b2 c1", 0, "a1 a2 c1") == "a1 c1 a2"
  expect reordered("a1 b1 a2", 0, "a1 a2") == "a1 - a2"
  expect reordered("a1 - a2", 0, "a1") == "a1"
}

test "a dog that's set aside while it's on leaves its slot empty" {
  expect reordered("a1 - a2", 0, "a2") == "- a2"
  expect reordered("a1 - a2 - a3", 2, "a1 a3") == "a1 - - a3"
  expect reordered("a1", 0, "") == "-"
}
