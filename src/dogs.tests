import calls { ExportCall }
import tasks
import server/backend
import server/saved_state
import server/scenarios { TestClient, anonymous, kill, start, wait }
import ../share/booking { Booking }
import ./account { joined, signed_in }
import ./main { march, play }
import ./people { disable, id_of, invited }
import ./sessions { order_of, portraits, posted, sheet_of }

pub fn reserving(handler: TestClient, id: Str, name: Str, kennel: Str = "") -> ExportCall<Text> {
  starts = sheet_of(handler, id).details.starts
  Server.dogs.reserve(id, Seen.of(starts), Profile { name, kennel })
}

// Reserves a place for each word in `names`.
pub fn book(handler: TestClient, id: Str, names: Str) {
  for name in names.words() { _ = handler.send(reserving(handler, id, name)) }
}

pub fn booking_of(person: TestClient, id: Str, name: Str) -> Booking {
  shown = sheet_of(person, id)
  bookings = shown.rows.filter_map(row => row.booking) + shown.set_aside
  bookings.first_where(it => it.profile.name == name) else panic("not booked")
}

pub fn remove_dog(person: TestClient, id: Str, name: Str) {
  person.send(Server.dogs.remove(id, seen_dog(person, id, name)))
}

pub fn seen_dog(person: TestClient, id: Str, name: Str) -> Seen<DogVersion> {
  Seen.of(booking_of(person, id, name).version())
}

// For dogs that share a name.
pub fn seen_in_kennel(person: TestClient, id: Str, kennel: Str) -> Seen<DogVersion> {
  bookings = sheet_of(person, id).rows.filter_map(row => row.booking)
  booking = bookings.first_where(it => it.profile.kennel == kennel) else panic("not booked")
  Seen.of(booking.version())
}

// `to` is the name that the new handler was invited by.
pub fn handing(person: TestClient, id: Str, name: Str, to: Str) -> ExportCall<()> {
  Server.dogs.hand_over(id, seen_dog(person, id, name), id_of(signed_in("coordinator"), to))
}

pub fn hand(person: TestClient, id: Str, name: Str, to: Str) {
  person.send(handing(person, id, name, to))
}

pub fn rename_dog(person: TestClient, id: Str, name: Str, new_name: Str) {
  booking = booking_of(person, id, name)
  change = Edit.of(booking.profile, Profile { name: new_name })
  _ = person.send(Server.dogs.change(id, booking.dog_id, change))
}

test "a handler can bring a dog for every other slot, and others fill the gaps" with scenarios {
  play(() => {
    ((_, id), ann, bo) = (posted(portraits(slots: 6)), joined("ann"), joined("bo"))
    expect sheet_of(ann, id).my_room == 3
    book(ann, id, "Rex Pip Ivy")
    expect order_of(ann, id) == "Rex - Pip - Ivy"
    expect sheet_of(ann, id).my_room == 0 and sheet_of(bo, id).my_room == 3
    expect book(ann, id, "Ted") fails e and e.message.contains("no room for another of your dogs")

    book(bo, id, "Moss Fig Ash")
    expect order_of(ann, id) == "Rex Moss Pip Fig Ivy Ash"
    expect book(joined("cy"), id, "Ted") fails e and e.message == "This session is full."
    remove_dog(ann, id, "Rex")
    expect order_of(ann, id) == "Moss Pip Fig Ivy Ash"
  })
}

test "a dog isn't booked twice, but two dogs may share a name" with scenarios {
  play(() => {
    ((_, id), ann, bo) = (posted(), joined("ann"), joined("bo"))
    _ = ann.send(reserving(ann, id, "Bella", "B4"))
    expect bo.send(reserving(bo, id, " BELLA", "b4")) fails e
      and e.message.contains("already booked")
    book(bo, id, "Bella Moss")
    expect rename_dog(bo, id, "Moss", "bella") fails e and e.message.contains("already booked")
  })
}

test "a dog isn't booked twice under a name that only differs in how it was typed" with scenarios {
  play(() => {
    ((_, id), ann, bo) = (posted(), joined("ann"), joined("bo"))
    _ = ann.send(reserving(ann, id, "Big O'Malley", "B4"))
    for name in ["Big  O'Malley", "Big\u{a0}O'Malley", "Big O'Malley\u{200b}", "Big O’Malley"] {
      expect bo.send(reserving(bo, id, name, "B4")) fails e and e.message.contains("already booked")
    }
  })
}

test "a dog isn't booked twice with another style of apostrophe, and is shown as it was typed"
    with scenarios {
  play(() => {
    ((_, id), ann, bo) = (posted(), joined("ann"), joined("bo"))
    (plain, styled) = each(
      ("Rock 'n' Roll", "Rock ‘n’ Roll"),
      ("'Enry", "‘Enry"),
      ("D'Art", "D\u{2bc}Art"),
      ("D'Or", "D\u{b4}Or"),
      ("L'il", "L`il"),
    )
    _ = ann.send(reserving(ann, id, plain, "B4"))
    expect bo.send(reserving(bo, id, styled, "B4")) fails e and e.message.contains("already booked")

    moss_id = bo.send(reserving(bo, id, "Moss"))
    swap = Edit.of(Profile { name: "Moss" }, Profile { name: styled, kennel: "B4" })
    expect bo.send(Server.dogs.change(id, moss_id, swap)) fails e
      and e.message.contains("already booked")

    _ = bo.send(reserving(bo, id, styled, "C1"))
    _ = ann.send(reserving(ann, id, "Lil", "B4"))
    expect order_of(ann, id) == "{plain} Moss Lil {styled}"
  })
}

test "a dog that an earlier release booked twice keeps both bookings, whose notes can be edited" {
  (plain, curled) = (Profile { name: "'Enry" }, Profile { name: "‘Enry" })
  anns = Dog { id: "a", handler_id: "ann", profile: plain }
  dogs: List<Dog> = [anns, Dog { id: "b", handler_id: "bo", profile: curled }]
  var db = State {}, tx = saved_state.fake_tx("bo", march(1, "09:00"))
  db.sessions.put("s", Session { photographer_id: "pat", details: portraits(), dogs })

  (bo, noted) = (backend.fake_user("bo"), Profile { ..curled, note: "Shy" })
  expect change(bo, edit db, edit tx, "s", "b", Edit.of(curled, plain)) fails _
  _ = change(bo, edit db, edit tx, "s", "b", Edit.of(curled, noted))
  expect db.sessions.get("s")?.dogs.map(dog => dog.profile) == [plain, noted]
}

test "the sheet offers each person just what the server allows them" with scenarios {
  play(() => {
    ((pat, id), ann) = (posted(), joined("ann"))
    for (person, may_change, may_remove) in [
      (copy ann, true, true),
      (joined("bo"), false, false),
      (invited("quinn", :photographer).0, false, false),
      (pat, false, true),
      (signed_in("coordinator"), false, true),
    ] {
      if order_of(ann, id) == "" { book(ann, id, "Rex") }
      booking = booking_of(person, id, "Rex")
      expect booking.may_change == may_change and booking.may_remove == may_remove
      expect may_change != (rename_dog(person, id, "Rex", "Rex") fails e and e.kind is :forbidden)
      expect may_remove != (remove_dog(person, id, "Rex") fails e and e.kind is :forbidden)
    }

    expect anonymous().send(reserving(ann, id, "Ted")) fails e and e.kind is :signed_out
  })
}

test "a place isn't given up from a screen that shows the dog it used to have" with scenarios {
  play(() => {
    ((pat, id), ann) = (posted(), joined("ann"))
    book(ann, id, "Rex")
    seen = seen_dog(pat, id, "Rex")
    rename_dog(ann, id, "Rex", "Pip")
    expect pat.send(Server.dogs.remove(id, seen)) fails e and e.code == "changed_elsewhere"
  })
}

test "bookings close at the start time, but the photographer can still take a dog out"
    with scenarios {
  play(() => {
    ((pat, id), ann) = (posted(portraits(starts: march(1, "10:00"))), joined("ann"))
    book(ann, id, "Rex")
    wait(1h)
    expect book(ann, id, "Pip") fails e and e.message.contains("Bookings closed")
    expect rename_dog(ann, id, "Rex", "Pip") fails e and e.message.contains("Bookings closed")
    expect remove_dog(ann, id, "Rex") fails e and e.message.contains("Bookings closed")
    remove_dog(pat, id, "Rex")
  })
}

test "a handler who has been disabled can't touch their dog, which keeps its place" with scenarios {
  play(() => {
    ((pat, id), ann) = (posted(), joined("ann"))
    book(ann, id, "Rex")
    seen = seen_dog(ann, id, "Rex")
    disable(pat, "ann")
    expect ann.send(Server.dogs.remove(id, seen)) fails e and e.kind is :signed_out
    expect order_of(pat, id) == "Rex"
  })
}

test "five handlers race for three slots, and exactly three get one" with scenarios {
  play(() => {
    (pat, id) = posted(portraits(slots: 3))
    handlers = ["ann", "bo", "cy", "di", "ed"].map(name => joined(name))
    requests = [0, 1, 2, 3, 4].map(i => reserving(pat, id, "Dog{i}"))
    simulate(only: [], () => {
      replies = tasks.map_index(5, i => handlers[i].post_call(requests[i]))
      expect replies.count(reply => reply.status() == 200) == 3
      expect sheet_of(pat, id).dog_count == 3
    })
  })
}

test "a dog is booked once, even if it's sent again after the server is killed" with scenarios {
  play(() => {
    ((_, id), ann) = (posted(), joined("ann"))
    (same_call, request) = (ann.with_header("idempotency-key", "k1"), reserving(ann, id, "Rex"))
    dog_id = same_call.send(request)
    kill()
    start([])
    expect same_call.send(request) == dog_id and order_of(ann, id) == "Rex"
  })
}
