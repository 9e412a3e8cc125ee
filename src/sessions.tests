import test_tabs { css }
import time
import server/scenarios { TestClient, anonymous, wait }
import ./account { joined }
import ./main { play }
import ./people { invited }

// A time in March 2027, in UTC. A scene starts just after 09:00 on Monday the 1st.
pub fn march(day: Int, clock: Str) -> Moment {
  time.parse("2027-03-{day.zero_pad(2)}T{clock}:00Z") else panic("not a time")
}

// Ten-minute slots, from ten o'clock on Saturday unless a test says otherwise.
pub fn portraits(slots: Int = 6, starts: Moment = march(6, "10:00")) -> Details {
  Details { title: "Portraits", place: "The yard", starts, slot_minutes: 10, slot_count: slots }
}

// Returns Pat the photographer, and the id of a session that they've posted.
pub fn posted(details: Details = portraits()) -> (TestClient, Text) {
  (pat, _) = invited("pat", :photographer)
  id = pat.send(Server.sessions.post(details))
  (pat, id)
}

pub fn sheet_of(person: TestClient, id: Str) -> Sheet { person.send(Server.sessions.get(id)) }

// The dogs' names in running order, with a dash for an empty slot.
pub fn order_of(person: TestClient, id: Str) -> Text {
  sheet_of(person, id).rows.map(row => Text(row.booking?.profile.name else "-")).join(" ")
}

test "only a photographer can post a session, and a visitor sees none" with scenarios {
  play(() => {
    ((pat, _), ann) = (invited("pat", :photographer), joined("ann"))
    expect ann.send(Server.sessions.post(portraits())) fails e and e.kind is :forbidden
    _ = pat.send(Server.sessions.post(portraits()))
    expect ann.send(Server.sessions.upcoming()).map(it => it.photographer) == ["pat"]
    expect anonymous().send(Server.sessions.upcoming()) fails e and e.kind is :signed_out
  })
}

test "a session can't start in the past, or years from now" with scenarios {
  play(() => {
    (pat, _) = invited("pat", :photographer)
    expect pat.send(Server.sessions.post(portraits(starts: march(1, "08:59")))) fails e
      and e.message == "That time has already passed."
    expect pat.send(Server.sessions.post(portraits(starts: march(1, "10:00") + 24h * 400))) fails e
      and e.message == "Choose a day within a year."
  })
}

test "sessions are listed soonest first, until they're over" with scenarios, test_tabs {
  play(() => {
    (pat, _) = invited("pat", :photographer)
    for (title, day) in [("Seniors", 9), ("Puppies", 2), ("Hounds", 6)] {
      _ = pat.send(Server.sessions.post(Details {
        ..portraits(starts: march(day, "10:00")),
        title,
      }))
    }

    wait(48h)
    expect pat.open_tab("/").texts(css("li h2")) == ["Hounds", "Seniors"]
  })
}
