import calls { ExportCall }
import tasks
import server/scenarios { TestClient, kill, start, wait }
import ./account { joined, signed_in }
import ./dogs { book, remove_dog, rename_dog, reserving }
import ./main { march, play, wait_until }
import ./order
import ./people { invited }
import ./sessions { change_to, order_of, portraits, posted, sheet_of }
import ./sheet { Sheet }

with scenarios

pub fn making(
  person: TestClient,
  id: Str,
  move: Move,
  is_confirmed: Bool = false,
) -> ExportCall<()> {
  Server.stages.make(Seen.of(sheet_of(person, id).version), move, is_confirmed)
}

pub fn make_move(person: TestClient, id: Str, move: Move) { person.send(making(person, id, move)) }

// Calls the next slot, even if that cuts an empty one short.
pub fn hurry(person: TestClient, id: Str) {
  person.send(making(person, id, :next, is_confirmed: true))
}

// Calls the next slot at that time today.
pub fn call_at(pat: TestClient, id: Str, clock: Str) {
  wait_until(march(1, clock))
  make_move(pat, id, :next)
}

test "nobody alters a locked session, even after a restart, until it's unlocked" {
  play(() => {
    ((pat, id), ann) = (posted(), joined("ann"))
    book(ann, id, "Rex Pip")
    make_move(pat, id, :lock)
    kill()
    start([])
    expect book(ann, id, "Ivy") fails e and e.message.contains("locked")
    expect rename_dog(ann, id, "Rex", "Ivy") fails e and e.message.contains("locked")
    expect remove_dog(ann, id, "Rex") fails e and e.message.contains("locked")
    expect remove_dog(pat, id, "Rex") fails e and e.message.contains("locked")
    expect change_to(pat, id, portraits(slots: 9)) fails e and e.message.contains("locked")
    expect order_of(ann, id) == "Rex - Pip"

    make_move(pat, id, :unlock)
    remove_dog(ann, id, "Rex")
  })
}

test "only its photographer or a coordinator makes a move" {
  play(() => {
    ((_, id), ann, (quinn, _)) = (posted(), joined("ann"), invited("quinn", :photographer))
    book(ann, id, "Rex")
    for other in [ann, quinn] {
      expect sheet_of(other, id).moves == []
      for move in Move.all {
        expect make_move(other, id, move) fails e and e.kind is :forbidden
      }
    }

    make_move(signed_in("coordinator"), id, :lock)
  })
}

test "a move that the sheet doesn't offer is refused" {
  play(() => {
    (pat, id) = posted()
    expect_moves(pat, id, [:cancel])
    book(joined("ann"), id, "Rex")
    expect_moves(pat, id, [:lock, :cancel])
    make_move(pat, id, :lock)
    expect_moves(pat, id, [:unlock, :cancel])
    make_move(pat, id, :cancel)
    expect_moves(pat, id, [])
  })
}

fn expect_moves(pat: TestClient, id: Str, offered: List<Move>) {
  expect sheet_of(pat, id).moves == offered
  for move in Move.all.filter(it => not offered.has(it)) {
    expect make_move(pat, id, move) fails e and e.kind is :invalid
  }
}

test "when a booking and a lock race, only one of them happens" {
  play(() => {
    ((pat, id), ann) = (posted(), joined("ann"))
    book(ann, id, "Rex")
    (locking, booking) = (making(pat, id, :lock), reserving(ann, id, "Pip"))
    simulate(only: [], () => {
      _ = tasks.map_index(2, i => if i == 0 {
        pat.post_call(locking)
      } else {
        ann.post_call(booking)
      })

      expect order_of(pat, id)
        == if sheet_of(pat, id).stage is :locked { "Rex" } else { "Rex - Pip" }
    })
  })
}

test "a canceled session takes no bookings, and frees its time for another" {
  play(() => {
    (pat, id) = posted()
    make_move(pat, id, :cancel)
    expect book(joined("ann"), id, "Rex") fails e and e.message.contains("canceled")
    _ = pat.send(Server.sessions.post(portraits()))
  })
}

test "a shoot goes through every slot, can go back, and is never unlocked or canceled" {
  play(() => {
    ((pat, id), ann) = (posted(portraits(starts: march(1, "10:30"))), joined("ann"))
    book(ann, id, "Rex Pip")
    make_move(pat, id, :lock)
    expect_moves(pat, id, [:unlock, :cancel])
    wait(30m)
    expect_moves(pat, id, [:unlock, :next, :cancel])

    for turns in ["current next later", "done current next", "done done current"] {
      hurry(pat, id)
      expect turns_of(ann, id) == turns
      expect_moves(pat, id, [:next, :back, :end])
      expect remove_dog(ann, id, "Pip") fails e and e.message.contains("locked")
    }

    make_move(pat, id, :next)
    expect turns_of(ann, id) == "done done done" and sheet_of(ann, id).status is :over
    expect_moves(pat, id, [:back])
    make_move(pat, id, :back)
    expect turns_of(ann, id) == "done done current"
    for _ in 0..3 { make_move(pat, id, :back) }
    expect sheet_of(ann, id).stage is :locked
  })
}

fn turns_of(person: TestClient, id: Str) -> Text {
  sheet_of(person, id).rows.map(row => Text(row.turn.name)).join(" ")
}

test "two devices that both call the next dog don't skip one" {
  play(() => {
    (pat, id) = posted(portraits(starts: march(1, "09:30")))
    book(joined("ann"), id, "Rex Pip")
    make_move(pat, id, :lock)
    calling = making(pat, id, :next)
    pat.send(calling)
    expect signed_in("coordinator").send(calling) fails e and e.code == "changed_elsewhere"
    expect turns_of(pat, id) == "current next later"
  })
}

test "a session can't be started or resumed long after its time" {
  play(() => {
    (pat, id) = posted(portraits(starts: march(1, "09:30")))
    book(joined("ann"), id, "Rex Pip")
    make_move(pat, id, :lock)
    calls_made = each(0, 1, 4)
    for _ in 0..calls_made { hurry(pat, id) }
    wait(5h)
    expect_moves(pat, id, if calls_made == 0 { [:unlock, :cancel] } else { [] })
    expect sheet_of(pat, id).rows.all(row => row.turn is :done | :later)
  })
}

test "the largest session fills up, and is shot to its end" {
  play(() => {
    (pat, id) = posted(portraits(slots: 48, starts: march(1, "09:30")))
    for name in ["ann", "bo"] {
      handler = joined(name)
      for number in 1..=24 { book(handler, id, "{name}{number}") }
    }

    expect order_of(pat, id).ends_with("ann23 bo23 ann24 bo24")
      and sheet_of(pat, id).rows.size == 48
    make_move(pat, id, :lock)
    for _ in 0..=48 { make_move(pat, id, :next) }
    expect sheet_of(pat, id).stage is :finished
  })
}

test "going back undoes each call, with its times, even after a restart" {
  play(() => {
    ((pat, id), ann) = (posted(portraits(starts: march(1, "09:30"))), joined("ann"))
    book(ann, id, "Rex Pip")
    make_move(pat, id, :lock)
    make_move(pat, id, :next)
    var shown = List<Sheet>()
    for _ in 0..3 {
      wait(8m)
      shown.push(sheet_of(ann, id))
      hurry(pat, id)
    }

    expect sheet_of(ann, id).stage is :finished
    kill()
    start([])
    for earlier in reverse shown {
      make_move(pat, id, :back)
      expect sheet_of(ann, id).rows == earlier.rows
    }

    expect march(1, "09:10") <= sheet_of(ann, id).rows[1].starts < march(1, "09:11")
  })
}

test "going back is refused if the times that it restored would end the shoot" {
  play(() => {
    (pat, id) = posted(portraits(starts: march(1, "09:30")))
    book(joined("ann"), id, "Rex Pip")
    for move in [Move.lock, :next] { make_move(pat, id, move) }
    wait(3h + 59m)
    make_move(pat, id, :next)
    expect_moves(pat, id, [:next, :back, :end])
    wait(2m)
    expect_moves(pat, id, [:next, :end])
  })
}

test "a shoot that ran hours late can go back after it's finished, until its own time is up" {
  play(() => {
    (pat, id) = posted(portraits(starts: march(1, "10:00")))
    book(joined("ann"), id, "Rex Pip")
    make_move(pat, id, :lock)

    // By the plan it's over at 14:00. The last dog is called at 14:10, which makes that 17:50.
    wait(4h + 50m)
    for _ in 0..4 {
      make_move(pat, id, :next)
      wait(10m)
    }

    make_move(pat, id, :back)
    expect turns_of(pat, id) == "done done current"
    make_move(pat, id, :next)
    wait(3h + 19m)
    expect_moves(pat, id, [:back])
    wait(2m)
    expect_moves(pat, id, [])
  })
}

test "a shoot that was saved without its earlier calls can still go back" {
  stage = Stage.shooting(Call { slot: 2, at: march(6, "10:20") })
  saved = Session { photographer_id: "pat", details: portraits(), dogs: order.dogs("a1 a2"), stage }
  expect after_move(saved, :back, march(6, "10:25")).stage
    == :shooting(Call { slot: 1, at: march(6, "10:25") })
}

test "a session can be started from an hour before it, and locked until three hours after" {
  open = Session { photographer_id: "pat", details: portraits(), dogs: order.dogs("a1") }
  locked = Session { ..open, stage: :locked }
  expect refusal(State {}, "s", locked, :next, march(6, "08:59")) is not none
  expect refusal(State {}, "s", locked, :next, march(6, "09:00")) is none
  expect refusal(State {}, "s", open, :lock, march(6, "14:00")) is none
  expect refusal(State {}, "s", open, :lock, march(6, "14:01")) == "This session is over."
}

test "an empty slot is protected until the very end of its length" {
  var db = State {}
  db.names.put("a", "Ann")
  stage = Stage.shooting(Call { slot: 1, at: march(6, "10:10") })
  saved = Session { photographer_id: "pat", details: portraits(), dogs: order.dogs("a1 a2"), stage }
  for (left, words) in [
    (10m, "10 minutes"),
    (90s, "2 minutes"),
    (89s, "1 minute"),
    (59s, "59 seconds"),
    (1ms, "1 second"),
  ] {
    (dog, time_left) = hurried_dog(saved, march(6, "10:20") - left) else panic("nobody is hurried")
    expect shoot_words.haste_warning(db, dog, time_left) == "Ann still has {words} to fetch a2."
  }

  expect hurried_dog(saved, march(6, "10:20")) is none
}

test "a shoot that was finished without its earlier calls went through every slot" {
  saved = Session {
    photographer_id: "pat",
    details: portraits(),
    dogs: order.dogs("a1 a2"),
    stage: :finished,
  }

  expect saved.slots_shot() == 3
  expect after_move(saved, :back, march(6, "10:25")).stage
    == :shooting(Call { slot: 2, at: march(6, "10:25") })
}
