// The people and the session that many scenes start from, at each of its stages. It's Pat's
// session, with ten-minute slots from 10:00 today.
import calls { Seen }
import server/scenarios { TestClient }
import ../../share/dog_profile { Profile }
import ../account { joined }
import ../aside { take_step }
import ../dogs { book }
import ../main { march, wait_until }
import ../sessions { portraits, posted }
import ../stages { call_at, make_move }

pub data Cast {
  pat: TestClient,
  ann: TestClient,
  bo: TestClient,
  cy: TestClient,
  di: TestClient,
  id: Text,
}

const usual_dogs = "Rex Pip Moss Fig Ivy"

// Only Moss has a kennel and a note.
pub fn moss() -> Profile { Profile { name: "Moss", kennel: "B4", note: "Loves cheese" } }

// Rex and Pip are Ann's, Moss and Fig are Bo's, and any other dog is Cy's. Di has none.
pub fn booked(bookings: Str = usual_dogs, slots: Int = 6) -> Cast {
  starts = march(1, "10:00")
  (pat, id) = posted(portraits(slots: slots, starts: starts))
  (ann, bo, cy, di) = (joined("ann"), joined("bo"), joined("cy"), joined("di"))
  for name in bookings.words() {
    match name {
      "Rex" | "Pip" => book(ann, id, name)
      "Moss" => _ = bo.send(Server.dogs.reserve(id, Seen.of(starts), moss()))
      "Fig" => book(bo, id, name)
      else => book(cy, id, name)
    }
  }

  Cast { pat, ann, bo, cy, di, id }
}

pub fn locked(bookings: Str = usual_dogs, slots: Int = 6) -> Cast {
  cast = booked(bookings, slots)
  make_move(cast.pat, cast.id, :lock)
  cast
}

pub fn started(bookings: Str = usual_dogs, slots: Int = 6) -> Cast {
  cast = locked(bookings, slots)
  call_at(cast.pat, cast.id, "10:00")
  cast
}

// At 10:02, Pat has set aside all of Bo's dogs.
pub fn without_bo(bookings: Str = usual_dogs, slots: Int = 6) -> Cast {
  cast = started(bookings, slots)
  wait_until(march(1, "10:02"))
  take_step(cast.pat, cast.id, :set_aside_all, "Moss")
  cast
}
