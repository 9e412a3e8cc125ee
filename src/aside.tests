import calls { ExportCall }
import tasks
import server/scenarios { TestClient, checkpoint, kill, start, wait }
import ./account { signed_in }
import ./dogs { booking_of }
import ./main { march, play, wait_until }
import ./news { mails_to }
import ./people { invited }
import ./scenes/cast { Cast, locked, started, without_bo }
import ./sessions { order_of, sheet_of }
import ./stages { call_at, make_move, making }

with scenarios

fn stepping(person: TestClient, id: Str, step: Step, name: Str) -> ExportCall<()> {
  Server.aside.make(
    Seen.of(sheet_of(person, id).version),
    step,
    booking_of(person, id, name).dog_id,
  )
}

pub fn take_step(person: TestClient, id: Str, step: Step, name: Str) {
  person.send(stepping(person, id, step, name))
}

fn aside_of(person: TestClient, id: Str) -> Text {
  sheet_of(person, id).set_aside.map(booking => Text(booking.profile.name)).join(" ")
}

// The slots from the current one on, each with the minute in which it starts.
fn times_of(person: TestClient, id: Str) -> Text {
  sheet_of(person, id).rows
    .filter(row => row.turn is not :done)
    .map(row => "{"{row.starts}"[11..16]} {row.booking?.profile.name else "-"}")
    .join(", ")
}

test "the others close up when a handler's dogs are set aside, and nobody is mailed" {
  play(() => {
    Cast { pat, id, .. } = started()
    wait_until(march(1, "10:02"))
    since = checkpoint()
    take_step(pat, id, :set_aside_all, "Fig")
    expect times_of(pat, id) == "10:00 Rex, 10:10 Ivy, 10:20 Pip"
      and aside_of(pat, id) == "Moss Fig"
    shown = sheet_of(pat, id)
    kill()
    start([])
    expect sheet_of(pat, id) == shown
    for name in ["ann", "bo", "cy", "pat"] { expect mails_to(name, since) == [] }
  })
}

test "setting aside all of a handler's dogs leaves those that are done" {
  play(() => {
    Cast { pat, id, .. } = started()
    call_at(pat, id, "10:10")
    take_step(pat, id, :set_aside_all, "Pip")
    expect order_of(pat, id) == "Rex Moss Ivy Fig" and aside_of(pat, id) == "Pip"
  })
}

test "the dog that's being fetched keeps its slot, though another order would be shorter" {
  play(() => {
    Cast { pat, id, .. } = started("Ivy Moss Rex Fig Pip")
    take_step(pat, id, :set_aside, "Fig")
    expect order_of(pat, id) == "Ivy Moss Rex - Pip"
  })
}

// Pat has called Ivy at 10:10, and put back Moss at 10:12.
fn with_moss_back(slots: Int) -> Cast {
  cast = without_bo(slots: slots)
  call_at(cast.pat, cast.id, "10:10")
  wait_until(march(1, "10:12"))
  take_step(cast.pat, cast.id, :put_back, "Moss")
  cast
}

test "a dog isn't put back if the order would then need more slots than the session has" {
  play(() => {
    Cast { pat, id, .. } = with_moss_back(5)
    expect take_step(pat, id, :put_back, "Fig") fails e
      and e.message == "There's no room. That would take 6 slots, and this session has 5."
    expect order_of(pat, id) == "Rex Ivy Pip Moss" and aside_of(pat, id) == "Fig"
  })
}

test "dogs are put back after the one being fetched, and going back undoes each step in turn" {
  play(() => {
    Cast { pat, id, .. } = with_moss_back(6)
    take_step(pat, id, :put_back, "Fig")
    kill()
    start([])
    for (times, aside) in [
      ("10:10 Ivy, 10:20 Pip, 10:30 Moss, 10:40 -, 10:50 Fig", ""),
      ("10:10 Ivy, 10:20 Pip, 10:30 Moss", "Fig"),
      ("10:10 Ivy, 10:20 Pip", "Moss Fig"),
      ("10:00 Rex, 10:10 Ivy, 10:20 Pip", "Moss Fig"),
      ("10:00 Rex, 10:10 Moss, 10:20 Pip, 10:30 Fig, 10:40 Ivy", ""),
    ] {
      expect times_of(pat, id) == times and aside_of(pat, id) == aside
      expect sheet_of(pat, id).status is :under_way
      make_move(pat, id, :back)
    }

    expect sheet_of(pat, id).stage is :locked and order_of(pat, id) == "Rex Moss Pip Fig Ivy"
  })
}

test "a first slot that started afresh isn't undone if its old time would end the shoot" {
  play(() => {
    Cast { pat, id, .. } = started()
    wait_until(march(1, "13:59"))
    take_step(pat, id, :set_aside, "Rex")
    expect sheet_of(pat, id).moves == [:next, :back, :end]
    wait(2m)
    expect make_move(pat, id, :back) fails e and e.message.contains("too long ago")
  })
}

test "only whoever is in charge takes a step, and not for a dog that's done" {
  play(() => {
    Cast { pat, bo, id, .. } = without_bo()
    call_at(pat, id, "10:10")
    shown = sheet_of(pat, id)
    expect take_step(pat, id, :set_aside, "Rex") fails e and e.message == "Rex is already done."
    expect take_step(pat, id, :put_back, "Pip") fails e and e.message == "Pip isn't set aside."
    for step in [Step.set_aside, :set_aside_all] {
      expect take_step(pat, id, step, "Fig") fails e and e.message == "Fig is already set aside."
    }

    expect pat.send(Server.aside.make(Seen.of(shown.version), :put_back, "stray")) fails e
      and e.kind is :not_found
    for other in [copy bo, invited("quin", :photographer).0] {
      for (step, name) in [(Step.put_back, "Moss"), (:set_aside, "Pip"), (:set_aside_all, "Pip")] {
        expect take_step(other, id, step, name) fails e and e.kind is :forbidden
      }
    }

    expect sheet_of(pat, id) == shown
    take_step(signed_in("coordinator"), id, :put_back, "Moss")
  })
}

fn expect_not_under_way(pat: TestClient, id: Str) {
  for (step, name) in [(Step.put_back, "Moss"), (:set_aside, "Pip"), (:set_aside_all, "Pip")] {
    expect take_step(pat, id, step, name) fails e and e.message == "The shoot isn't under way."
  }
}

test "no step is taken before a shoot starts, or once it's ended or over" {
  play(() => {
    Cast { pat, id, .. } = locked()
    expect_not_under_way(pat, id)
    call_at(pat, id, "10:00")
    take_step(pat, id, :set_aside_all, "Moss")
    call_at(pat, id, "10:10")
    if each(true, false) { make_move(pat, id, :end) } else { wait(4h) }
    expect_not_under_way(pat, id)
    expect order_of(pat, id) == "Rex Ivy Pip" and aside_of(pat, id) == "Moss Fig"
  })
}

test "a step or a call from an out-of-date screen is refused" {
  play(() => {
    Cast { pat, id, .. } = without_bo()
    late = [
      stepping(pat, id, :set_aside, "Pip"),
      stepping(pat, id, :put_back, "Moss"),
      making(pat, id, :next),
    ]

    take_step(pat, id, :put_back, "Fig")
    for request in late {
      expect pat.send(request) fails e and e.code == "changed_elsewhere"
    }
  })
}

test "when two steps and a call race, only one of them happens" {
  play(() => {
    Cast { pat, id, .. } = without_bo()
    requests = [
      stepping(pat, id, :set_aside, "Ivy"),
      stepping(pat, id, :put_back, "Moss"),
      making(pat, id, :next),
    ]

    outcomes = [
      "10:00 Rex, 10:10 -, 10:20 Pip",
      "10:00 Rex, 10:10 Ivy, 10:20 Pip, 10:30 Moss",
      "10:02 Ivy, 10:12 Pip",
    ]

    simulate(only: [], () => {
      statuses = tasks.map_index(3, i => pat.post_call(requests[i]).status())
      winner = statuses.find(200) else panic("all were refused")
      expect statuses.count(status => status == 200) == 1 and times_of(pat, id) == outcomes[winner]
    })
  })
}
