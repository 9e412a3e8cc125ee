// Handing a dog over to another handler.
import calls { Edit }
import tasks
import server/scenarios { TestClient, checkpoint, kill, start }
import ../../share/dog_profile { Profile }
import ../account { signed_in }
import ../aside { take_step }
import ../dogs { booking_of, hand, handing, remove_dog, rename_dog, seen_dog }
import ../main { march, play, wait_until }
import ../news { mails_to }
import ../people { disable, invited, withdraw_invitation }
import ../sessions { change_to, fetches_of, order_of, portraits }
import ../stages { Move, call_at, make_move, making }
import ./cast { Cast, booked, moss }

with scenarios

test "a dog that's handed over keeps its place and details, even after a restart" {
  play(() => {
    Cast { pat, bo, cy, id, .. } = booked()
    hand(pat, id, "Moss", "cy")
    for _ in 0..2 {
      expect order_of(pat, id) == "Rex Moss Pip Fig Ivy"
      expect booking_of(cy, id, "Moss").profile == moss()
      expect fetches_of(cy, id) == "Moss at 10:00, Ivy at 10:30"
      expect fetches_of(bo, id) == "Fig at 10:20"
      kill()
      start([])
    }
  })
}

test "the running order follows a hand-over, and is as it was once the dog is handed back" {
  play(() => {
    Cast { pat, id, .. } = booked()
    hand(pat, id, "Rex", "cy")
    expect order_of(pat, id) == "Rex Pip Moss Ivy Fig"
    hand(pat, id, "Rex", "ann")
    expect order_of(pat, id) == "Rex Moss Pip Fig Ivy"
  })
}

test "a hand-over can close an empty slot" {
  play(() => {
    Cast { pat, di, id, .. } = booked("Rex Pip")
    expect order_of(pat, id) == "Rex - Pip"
    hand(pat, id, "Pip", "di")
    expect order_of(pat, id) == "Rex Pip" and fetches_of(di, id) == "Pip at 10:00"
  })
}

test "the dog is then its new handler's in every way, and the old one has no say" {
  play(() => {
    Cast { pat, bo, cy, id, .. } = booked()
    dog_id = booking_of(bo, id, "Moss").dog_id
    editing = Server.dogs.change(id, dog_id, Edit.of(moss(), Profile { ..moss(), kennel: "C1" }))
    removing = Server.dogs.remove(id, seen_dog(bo, id, "Moss"))
    hand(pat, id, "Moss", "cy")
    expect bo.send(removing) fails e and e.kind is :forbidden
    for other in [bo, copy pat] { expect other.send(editing) fails e and e.kind is :forbidden }
    expect cy.send(editing).kennel == "C1"

    since = checkpoint()
    make_move(pat, id, :lock)
    expect mails_to("cy", since).count(it => it.contains("10:00  Fetch Moss")) == 1
    expect mails_to("bo", since).filter(it => it.contains("Fetch")).map(it => it.contains("Moss"))
      == [false]

    call_at(pat, id, "10:00")
    take_step(pat, id, :set_aside_all, "Ivy")
    expect order_of(pat, id) == "Rex Fig Pip"
  })
}

test "only whoever is in charge is offered a hand-over, or allowed one" {
  play(() => {
    Cast { pat, bo, di, id, .. } = booked()
    for other in [bo, di, invited("quin", :photographer).0] {
      expect not booking_of(other, id, "Moss").may_hand_over
      expect hand(other, id, "Moss", "di") fails e and e.kind is :forbidden
    }

    for (person, to) in [(pat, "di"), (signed_in("coordinator"), "cy")] {
      expect booking_of(person, id, "Moss").may_hand_over
      hand(person, id, "Moss", to)
    }
  })
}

test "a dog is handed over only while its session is open" {
  play(() => {
    Cast { pat, id, .. } = booked()
    for move in [Move.lock, :next, :end, :back, :back, :unlock, :cancel] {
      make_move(pat, id, move)
      expect booking_of(pat, id, "Moss").may_hand_over == (move is :unlock)
      if move is :unlock {
        hand(pat, id, "Moss", "di")
      } else {
        expect hand(pat, id, "Moss", "cy") fails e and e.kind is :forbidden
      }
    }
  })
}

test "a dog isn't handed to its own handler, to someone who is disabled, or to nobody" {
  play(() => {
    Cast { pat, id, .. } = booked()
    disable(pat, "di")
    expect hand(pat, id, "Fig", "bo") fails e and e.message == "Fig is already bo's to bring."
    expect hand(pat, id, "Fig", "di") fails e and e.message.contains("disabled")
    for nobody in ["", "no-such-id"] {
      expect pat.send(Server.dogs.hand_over(id, seen_dog(pat, id, "Fig"), nobody)) fails e
        and e.kind is :invalid
    }
  })
}

test "a dog isn't handed to someone who would have no slot to fetch it" {
  play(() => {
    Cast { pat, id, .. } = booked()
    hand(pat, id, "Moss", "ann")
    expect hand(pat, id, "Fig", "ann") fails e
      and e.message == "There's no room for another of ann's dogs, with a slot to fetch each one."
    expect order_of(pat, id) == "Rex Fig Pip Ivy Moss"
    change_to(pat, id, portraits(slots: 7, starts: march(1, "10:00")))
    hand(pat, id, "Fig", "ann")
    expect order_of(pat, id) == "Rex Ivy Pip - Moss - Fig"
  })
}

test "after the start time, the photographer takes over a disabled handler's dog" {
  play(() => {
    Cast { pat, id, .. } = booked()
    disable(pat, "bo")
    wait_until(march(1, "10:05"))
    hand(pat, id, "Moss", "pat")
    expect order_of(pat, id) == "Rex Moss Pip Fig Ivy" and fetches_of(pat, id) == "Moss at 10:00"
  })
}

test "someone who is only invited can be handed a dog, and isn't offered once that's withdrawn" {
  play(() => {
    Cast { pat, id, .. } = booked()
    pat.send(Server.people.invite("Ed", "ed@example.com", :handler))
    hand(pat, id, "Moss", "ed")
    expect booking_of(pat, id, "Moss").handler == "Ed"
      and order_of(pat, id) == "Rex Moss Pip Fig Ivy"
    hand(pat, id, "Moss", "di")
    withdraw_invitation(pat, "ed")
    expect not pat.send(Server.dogs.candidates(id, "")).any(person => person.label == "Ed")
  })
}

test "a hand-over is refused if the dog or its handler has changed, but not if another has" {
  play(() => {
    Cast { pat, ann, bo, di, id, .. } = booked()
    [of_moss, of_fig, of_ivy, of_rex] = ["Moss", "Fig", "Ivy", "Rex"].map(
      name => handing(pat, id, name, "pat")
    ) else panic("four dogs")
    to_cy = handing(pat, id, "Moss", "cy")

    // Even a handler with the same name is another person.
    _ = di.send(Server.account.rename(Edit.of("di", "bo")))
    hand(signed_in("coordinator"), id, "Moss", "di")
    rename_dog(bo, id, "Fig", "Ash")
    remove_dog(ann, id, "Rex")
    for late in [to_cy, of_moss, of_fig] {
      expect pat.send(late) fails e and e.code == "changed_elsewhere"
    }

    expect pat.send(of_rex) fails e and e.kind is :not_found
    expect booking_of(di, id, "Moss").is_mine
    pat.send(of_ivy)

    // The handler has still changed since, even once the dog is handed back.
    hand(pat, id, "Moss", "bo")
    expect pat.send(to_cy) fails e and e.code == "changed_elsewhere"
  })
}

test "when two hand-overs of a dog and a lock race, only one of them happens" {
  play(() => {
    (Cast { pat, id, .. }, coordinator) = (booked("Moss"), signed_in("coordinator"))
    people = [copy pat, copy coordinator, copy pat]
    requests = [
      handing(pat, id, "Moss", "cy"),
      handing(coordinator, id, "Moss", "di"),
      making(pat, id, :lock),
    ]
    simulate(only: [], () => {
      statuses = tasks.map_index(3, i => people[i].post_call(requests[i]).status())
      winner = statuses.find(200) else panic("all were refused")
      expect statuses.count(status => status == 200) == 1
      expect booking_of(pat, id, "Moss").handler == ["cy", "di", "bo"][winner]
    })
  })
}

test "an invited namesake keeps an address in the list, until their invitation is withdrawn" {
  play(() => {
    Cast { pat, id, .. } = booked("Rex")
    pat.send(Server.people.invite("Jo O'Neil", "jo1@example.com", :handler))
    pat.send(Server.people.invite("jo O‘Neil", "jo2@example.com", :handler))
    expect jos_for_rex(pat, id) == ["Jo O'Neil (jo1@example.com)", "jo O‘Neil (jo2@example.com)"]
    disable(pat, "jo2")
    expect jos_for_rex(pat, id) == ["Jo O'Neil (jo1@example.com)"]
    withdraw_invitation(pat, "jo2")
    expect jos_for_rex(pat, id) == ["Jo O'Neil"]
  })
}

fn jos_for_rex(pat: TestClient, id: Str) -> List<Text> {
  candidates = pat.send(Server.dogs.candidates(id, booking_of(pat, id, "Rex").dog_id))
  candidates.map(person => person.label).filter(label => label.contains("Neil"))
}
