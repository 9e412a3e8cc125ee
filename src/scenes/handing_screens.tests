// Handing a dog over from its line, and what everyone then sees.
import calls { Edit }
import test_tabs { BrowserTab, css }
import server/scenarios { checkpoint, wait }
import ../account { signed_in }
import ../dogs { booking_of, hand, seen_dog }
import ../main { play }
import ../news { mails_to }
import ../people { disable, invited }
import ../stages { make_move }
import ./cast { Cast, booked }
import ./screens { lines, open_session }

with scenarios, test_tabs

fn handlers(tab: BrowserTab) -> Text { tab.texts(css(".order .handler")).join(", ") }

fn choose(tab: BrowserTab, dog: Str, handler: Str) {
  tab.click("Hand over {dog}")
  tab.click(css("[role=option]", text: handler))
}

fn offered(tab: BrowserTab) -> List<Text> { tab.texts(css("[role=option]")) }

test "the photographer hands a dog over from its line, once, and every screen follows" {
  play(() => {
    Cast { pat, bo, cy, id, .. } = booked()
    (camera, bos, cys) = (open_session(pat, id), open_session(bo, id), cy.open_tab("/"))
    since = checkpoint()
    choose(camera, "Moss", "cy")
    expect camera.is_visible("bo is down to bring Moss from kennel B4.")
    camera.set_network(each(:ok, :lost_reply(1)))
    camera.click("Hand over")
    wait(45s)
    expect camera.count(css("dialog")) == 0 and handlers(camera) == "ann, cy, ann, bo, cy"
    expect lines(camera)
      == ["10:00 AM Rex", "10:10 AM Moss", "10:20 AM Pip", "10:30 AM Fig", "10:40 AM Ivy"]
    expect camera.is_visible("Kennel B4") and camera.is_visible("Loves cheese")
    expect not camera.is_visible("Edit Moss")
    expect bos.texts(css(".my-dogs .fetch-time")) == ["10:20 AM"]
    expect not bos.is_visible("Edit Moss") and not bos.is_visible("Take out Moss")
    expect cys.texts(css(".fetches li")) == ["Fetch Moss at 10:00 AM", "Fetch Ivy at 10:30 AM"]
    expect mails_to("cy", since).size == 1
  })
}

test "the photographer's own hand-overs don't stop their next step, and each form starts empty" {
  play(() => {
    Cast { pat, id, .. } = booked()
    camera = open_session(pat, id)
    for (to, shown) in [("cy", "cy, ann, bo, cy, bo"), ("ann", "ann, bo, ann, bo, cy")] {
      choose(camera, "Rex", to)
      camera.click("Hand over")
      expect handlers(camera) == shown
    }

    camera.click("Hand over Rex")
    expect camera.value("New handler") == ""
    camera.click("Cancel")
    camera.click("Take out Rex")
    camera.click("Take out")
    camera.click("Lock the order")
    expect handlers(camera) == "ann, bo, cy, bo" and camera.is_visible("Unlock")
  })
}

test "the choice is everyone who isn't disabled but the dog's handler, and typing narrows it" {
  play(() => {
    Cast { pat, id, .. } = booked()
    disable(pat, "cy")
    camera = open_session(pat, id)
    camera.click("Hand over Moss")
    expect offered(camera) == ["ann", "Coordinator", "di", "pat"]
    camera.type("New handler", "DI")
    expect offered(camera) == ["di", "Coordinator"]
    camera.press("enter")
    expect camera.value("New handler") == "di"
    camera.type("New handler", "bo")
    camera.click("Hand over")
    expect camera.is_visible("Choose someone from the list.")
    camera.click("Cancel")
    expect handlers(camera) == "ann, bo, ann, bo, cy"
  })
}

test "people who share a name are told apart by their addresses" {
  play(() => {
    Cast { pat, di, id, .. } = booked()
    _ = di.send(Server.account.rename(Edit.of("di", "Cy ")))
    camera = open_session(pat, id)
    camera.click("Hand over Moss")
    camera.type("New handler", "cy")
    expect offered(camera) == ["cy (cy@example.com)", "Cy (di@example.com)"]
    camera.click(css("[role=option]", text: "Cy (di@example.com)"))
    camera.click("Hand over")
    expect booking_of(di, id, "Moss").is_mine

    // That goes for a namesake of the dog's own handler too.
    camera.click("Hand over Moss")
    expect offered(camera) == ["ann", "bo", "Coordinator", "cy (cy@example.com)", "pat"]
  })
}

test "nobody else has the button or the list of people, and a lock takes the button away" {
  play(() => {
    Cast { pat, bo, id, .. } = booked()
    listing = Server.dogs.candidates(id, booking_of(bo, id, "Moss").dog_id)
    for other in [bo, invited("quin", :photographer).0] {
      expect not open_session(other, id).is_visible("Hand over Moss")
      expect other.send(listing) fails e and e.kind is :forbidden
    }

    camera = open_session(pat, id)
    choose(camera, "Moss", "di")
    make_move(signed_in("coordinator"), id, :lock)
    wait(3s)
    expect camera.count(css("dialog")) == 0 and not camera.is_visible("Hand over Moss")
    camera.click("Unlock")
    expect camera.is_visible("Hand over Moss")
  })
}

test "the photographer is told if the new handler has no room, and can choose another" {
  play(() => {
    Cast { pat, id, .. } = booked()
    hand(pat, id, "Fig", "ann")
    camera = open_session(pat, id)
    choose(camera, "Moss", "ann")
    camera.click("Hand over")
    expect camera.has_text(css("dialog"), "There's no room for another of ann's dogs")
    camera.type("New handler", "pat")
    camera.click(css("[role=option]", text: "pat"))
    camera.click("Hand over")
    expect booking_of(pat, id, "Moss").is_mine and camera.is_visible("Edit Moss")
  })
}

test "a hand-over from a screen that's behind the coordinator's is refused" {
  play(() => {
    Cast { pat, di, id, .. } = booked()
    (camera, office) = (open_session(pat, id), open_session(signed_in("coordinator"), id))
    choose(camera, "Moss", "cy")
    choose(office, "Moss", "di")

    // Pat's is either on its way already, or sent once the screen has caught up.
    if each(true, false) {
      camera.set_network(:late_request(5s))
      camera.click("Hand over")
      office.click("Hand over")
    } else {
      office.click("Hand over")
      wait(3s)
      camera.click("Hand over")
    }

    wait(30s)
    expect booking_of(di, id, "Moss").is_mine
    expect camera.has_text(css("dialog"), "di is down to bring Moss")
    expect camera.has_text(css("dialog"), "changed")

    // Now that Pat has been shown it, pressing again goes through.
    camera.click("Hand over")
    expect handlers(camera) == "ann, cy, ann, bo, cy"
  })
}

test "the old handler's edit is refused, even from a form that was already open" {
  play(() => {
    Cast { pat, bo, id, .. } = booked()
    phone = open_session(bo, id)
    phone.click("Edit Moss")
    phone.type("Kennel", "C1")
    hand(pat, id, "Moss", "cy")
    wait(3s)
    phone.click("Save")
    expect phone.is_visible("Only this dog's handler can do that.")
    expect booking_of(pat, id, "Moss").profile.kennel == "B4"
  })
}

test "a dog isn't taken out by someone who hasn't seen that it has a new handler" {
  play(() => {
    Cast { pat, di, id, .. } = booked()
    (camera, late) = (open_session(pat, id), Server.dogs.remove(id, seen_dog(pat, id, "Moss")))
    camera.click("Take out Moss")
    hand(signed_in("coordinator"), id, "Moss", "di")
    expect pat.send(late) fails e and e.code == "changed_elsewhere"
    wait(3s)
    camera.click("Take out")
    expect booking_of(di, id, "Moss").is_mine and camera.has_text(css("body"), "changed")

    // Its new handler can, once they've been shown it.
    phone = open_session(di, id)
    phone.click("Take out Moss")
    phone.click("Take out")
    expect handlers(phone) == "ann, bo, ann, cy"
  })
}
