import server/scenarios { TestClient, anonymous, wait }
import ./account { joined, signed_in }
import ./dogs { book, reserving }
import ./main { march, play }
import ./people { give_role, invited }

// Ten-minute slots, from ten o'clock on Saturday unless a test says otherwise.
pub fn portraits(slots: Int = 6, starts: Moment = march(6, "10:00")) -> Details {
  Details { title: "Portraits", place: "The yard", starts, slot_minutes: 10, slot_count: slots }
}

// Returns Pat the photographer, and the id of a session that they've posted.
pub fn posted(details: Details = portraits()) -> (TestClient, Text) {
  (pat, _) = invited("pat", :photographer)
  id = pat.send(Server.sessions.post(details))
  (pat, id)
}

pub fn sheet_of(person: TestClient, id: Str) -> Sheet { person.send(Server.sessions.get(id)) }

// The dogs' names in running order, with a dash for an empty slot.
pub fn order_of(person: TestClient, id: Str) -> Text {
  sheet_of(person, id).rows.map(row => Text(row.booking?.profile.name else "-")).join(" ")
}

// A handler's own dogs, each with its fetch time.
pub fn fetches_of(handler: TestClient, id: Str) -> Text {
  sheet_of(handler, id).rows
    .filter(row => row.booking?.is_mine == true)
    .map(row => "{row.booking?.profile.name else "-"} at {"{row.fetch_at}"[11..16]}")
    .join(", ")
}

pub fn change_to(person: TestClient, id: Str, details: Details) {
  _ = person.send(Server.sessions.change(id, Edit.of(sheet_of(person, id).details, details)))
}

test "only a photographer can post a session, and a visitor sees none" with scenarios {
  play(() => {
    ((pat, _), ann) = (invited("pat", :photographer), joined("ann"))
    expect ann.send(Server.sessions.post(portraits())) fails e and e.kind is :forbidden
    _ = pat.send(Server.sessions.post(portraits()))
    expect ann.send(Server.sessions.upcoming()).map(it => it.photographer) == ["pat"]
    expect anonymous().send(Server.sessions.upcoming()) fails e and e.kind is :signed_out
  })
}

test "a session can't start in the past, or years from now" with scenarios {
  play(() => {
    (pat, _) = invited("pat", :photographer)
    expect pat.send(Server.sessions.post(portraits(starts: march(1, "08:59")))) fails e
      and e.message == "That time has already passed."
    expect pat.send(Server.sessions.post(portraits(starts: march(1, "10:00") + 24h * 400))) fails e
      and e.message == "Choose a day within a year."
    _ = pat.send(Server.sessions.post(portraits(starts: march(1, "10:00") + 24h * 365)))
  })
}

test "only its photographer or a coordinator changes a session" with scenarios {
  play(() => {
    (coordinator, (pat, id)) = (signed_in("coordinator"), posted())
    for other in [joined("ann"), invited("quinn", :photographer).0] {
      expect change_to(other, id, portraits(slots: 9)) fails e and e.kind is :forbidden
    }

    change_to(pat, id, portraits(slots: 9))
    give_role(coordinator, "pat", :handler)
    expect change_to(pat, id, portraits(slots: 7)) fails e and e.kind is :forbidden
    change_to(coordinator, id, portraits(slots: 7))
  })
}

test "a session is never shortened so far that a dog or an empty slot is lost" with scenarios {
  play(() => {
    (pat, id) = posted(portraits(slots: 8))
    book(joined("ann"), id, "Rex Pip Ivy")
    expect change_to(pat, id, portraits(slots: 4)) fails e
      and e.message == "The dogs that are booked need 5 slots."
    change_to(pat, id, portraits(slots: 5))
    expect order_of(pat, id) == "Rex - Pip - Ivy"
  })
}

test "a dog isn't booked from a screen that shows the session's old time" with scenarios {
  play(() => {
    (pat, id) = posted()
    request = reserving(pat, id, "Rex")
    change_to(pat, id, portraits(starts: march(7, "10:00")))
    expect joined("ann").send(request) fails e and e.message.contains("This session has moved")
    expect change_to(pat, id, portraits(starts: march(1, "08:00"))) fails e
      and e.message == "That time has already passed."
  })
}

test "there's always a slot between one session's end and the next one's start" with scenarios {
  play(() => {
    (pat, id) = posted(portraits(slots: 6, starts: march(6, "10:00")))
    for clock in ["08:51", "10:00", "11:09"] {
      expect pat.send(Server.sessions.post(portraits(starts: march(6, clock)))) fails e
        and e.message.contains("clashes with “Portraits”")
    }

    for clock in ["08:50", "11:10"] {
      _ = pat.send(Server.sessions.post(portraits(starts: march(6, clock))))
    }

    expect change_to(pat, id, portraits(slots: 7)) fails e and e.message.contains("clashes")

    all_day = Details { ..portraits(slots: 48, starts: march(8, "10:00")), slot_minutes: 30 }
    _ = pat.send(Server.sessions.post(all_day))
    expect pat.send(Server.sessions.post(Details { ..all_day, starts: march(9, "10:29") })) fails _
    _ = pat.send(Server.sessions.post(Details { ..all_day, starts: march(9, "10:30") }))
  })
}

test "a session whose start has passed can be changed without moving it" with scenarios {
  play(() => {
    (pat, id) = posted(portraits(starts: march(1, "09:05")))
    wait(10m)
    change_to(pat, id, portraits(slots: 9, starts: march(1, "09:05")))
    expect sheet_of(pat, id).details.slot_count == 9
  })
}
