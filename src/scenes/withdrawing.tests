// Withdrawing the invitation of someone who has been handed a dog.
import tasks
import test_tabs { css }
import server/scenarios { TestClient }
import ../account { signed_in }
import ../aside { take_step }
import ../dogs { book, booking_of, hand, handing, remove_dog }
import ../main { march, play, wait_until }
import ../people { accepts, disable, id_of, send_invitation, withdraw_invitation }
import ../session { Details }
import ../sessions { change_to, fetches_of, order_of, portraits }
import ../stages { call_at, make_move }
import ./cast { Cast, booked }

with scenarios, test_tabs

const refusal = "Gus is down to bring Rex to “Portraits”. Hand that dog over or take it out first."

test "a mistyped invitation is withdrawn only once its dog is handed on, so one person has both" {
  play(() => {
    Cast { pat, id, .. } = booked("Rex Pip")
    pat.send(Server.people.invite("Gus", "gsu@example.com", :handler))
    hand(pat, id, "Rex", "gsu")
    office = pat.open_tab("/people")
    office.click("Change gsu@example.com")
    office.click("Withdraw the invitation")
    expect office.has_text(css("body"), refusal) and office.is_visible("gsu@example.com")

    code = send_invitation(pat, "Gus")
    hand(pat, id, "Rex", "gus")
    withdraw_invitation(pat, "gsu")
    hand(pat, id, "Pip", "gus")
    expect order_of(pat, id) == "Rex - Pip" and accepts(code)
    expect fetches_of(signed_in("gus"), id) == "Rex at 09:50, Pip at 10:10"
  })
}

test "withdrawing is refused until the session is finished or canceled, but disabling isn't" {
  play(() => {
    (Cast { pat, id, .. }, kit) = (booked("Rex Pip"), signed_in("coordinator"))
    code = send_invitation(pat, "Gus")
    hand(pat, id, "Rex", "gus")
    make_move(pat, id, :lock)
    expect_refused([copy pat, copy kit])
    disable(pat, "gus")
    expect not accepts(code)
    if each(true, false) {
      call_at(pat, id, "10:00")
      expect_refused([copy pat, copy kit])
      take_step(pat, id, :set_aside, "Rex")
      expect_refused([copy pat, copy kit])
      make_move(pat, id, :end)
    } else {
      make_move(pat, id, :cancel)
    }

    withdraw_invitation(pat, "gus")
    expect booking_of(pat, id, "Rex").handler == "Gus"
    expect not pat.send(Server.people.list()).any(person => person.name == "Gus")
  })
}

fn expect_refused(people: [TestClient]) {
  for person in people {
    expect withdraw_invitation(person, "gus") fails e and e.message == refusal
  }
}

test "a session that's never shot stops a withdrawal until it's over, and so does a later one" {
  play(() => {
    Cast { pat, ann, id, .. } = booked("Rex")
    _ = send_invitation(pat, "Gus")
    hand(pat, id, "Rex", "gus")
    wait_until(march(1, "13:59"))
    expect_refused([copy pat])

    later = pat.send(Server.sessions.post(Details { ..portraits(), title: "Puppies" }))
    book(ann, later, "Pip")
    hand(pat, later, "Pip", "gus")
    wait_until(march(1, "14:01"))
    expect withdraw_invitation(pat, "gus") fails e and e.message.contains("Pip to “Puppies”")
    remove_dog(pat, later, "Pip")
    withdraw_invitation(pat, "gus")

    // README.md gives this as a limit: the dog has to be handed over if its session is revived.
    change_to(pat, id, portraits(starts: march(7, "10:00")))
    expect booking_of(pat, id, "Rex").handler == "Gus"
    hand(pat, id, "Rex", "ann")
  })
}

test "when a hand-over races the withdrawal of its new handler, only one of them happens" {
  play(() => {
    (Cast { pat, id, .. }, kit) = (booked("Rex"), signed_in("coordinator"))
    _ = send_invitation(pat, "Gus")
    people = [copy pat, copy kit]
    requests = [handing(pat, id, "Rex", "gus"), Server.people.withdraw(id_of(kit, "gus"))]
    simulate(only: [], () => {
      statuses = tasks.map_index(2, i => people[i].post_call(requests[i]).status())
      expect statuses.count(status => status == 200) == 1
      expect booking_of(pat, id, "Rex").handler == if statuses[0] == 200 { "Gus" } else { "ann" }
    })
  })
}
