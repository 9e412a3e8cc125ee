import test_tabs { css }
import server/scenarios { wait }
import ../../share/dog_profile { Profile }
import ../account { joined }
import ../dogs { book, booking_of }
import ../main { play }
import ../sessions { order_of, portraits, posted }
import ./cast { Cast, booked }
import ./screens { lines, open_session, reserve }

with scenarios, test_tabs

test "a handler sees the order and their fetch times change as others book" {
  play(() => {
    (_, id) = posted(portraits(slots: 6))
    tab = open_session(joined("ann"), id)
    expect tab.is_visible("No dogs are booked.") and tab.is_visible("10:00 AM – 11:00 AM")
    reserve(tab, "Rex", "B4")
    reserve(tab, "Pip")
    expect lines(tab)
      == ["10:00 AM Rex", "10:10 AM Empty slot, while ann fetches Pip", "10:20 AM Pip"]
    expect tab.is_visible("2 dogs in 6 slots of 10 minutes, with 1 empty slot")
    expect tab.is_visible("You can bring up to 1 more dog.")
      and tab.is_visible("3 slots left at the end")

    book(joined("bo"), id, "Moss")
    wait(5s)
    expect lines(tab) == ["10:00 AM Rex", "10:10 AM Moss", "10:20 AM Pip"]
    expect tab.texts(css(".order .facts span")) == [
      "ann (you)", "Kennel B4", "Fetch at 9:50 AM", "bo", "Fetch at 10:00 AM", "ann (you)",
      "Fetch at 10:10 AM",
    ]

    reserve(tab, "Ivy")
    expect tab.has_text(css(".reserve"), "the slots that are left are for other handlers")
    expect not tab.is_visible("Reserve a place")
  })
}

test "a handler edits and takes out their own dog, and has no buttons for another's" {
  play(() => {
    ((_, id), ann) = (posted(portraits(slots: 2)), joined("ann"))
    book(ann, id, "Rex")
    book(joined("bo"), id, "Moss")
    tab = open_session(ann, id)
    expect tab.is_visible("This session is full.")
    expect not tab.is_visible("Edit Moss") and not tab.is_visible("Take out Moss")

    tab.click("Edit Rex")
    tab.type("Dog's name", " ")
    tab.click("Save")
    expect tab.is_visible("Enter a name of up to 40 characters.")
    tab.type("Dog's name", "Pip")
    tab.type("Anything to know?", "Deaf")
    tab.click("Save")
    expect lines(tab) == ["10:00 AM Pip", "10:10 AM Moss"] and tab.is_visible("Deaf")

    tab.click("Take out Pip")
    tab.click("Take out")
    expect lines(tab) == ["10:00 AM Moss"]
  })
}

test "of two handlers who both see the last place, the slower is told that it has gone" {
  play(() => {
    (pat, id) = posted(portraits(slots: 1))
    (ann, bo) = (open_session(joined("ann"), id), open_session(joined("bo"), id))
    bo.set_network(:late_request(2s))
    reserve(bo, "Moss")
    reserve(ann, "Rex")
    wait(5s)
    expect order_of(pat, id) == "Rex" and lines(bo) == ["10:00 AM Rex"]
    expect bo.is_visible("This session is full.") and not bo.is_visible("Moss has a place.")
  })
}

test "a dog is booked once, whatever the network does" {
  play(() => {
    (pat, id) = posted()
    tab = open_session(joined("ann"), id)
    tab.set_network(each(:lost_request(1), :lost_reply(1), :repeat(5s)))
    reserve(tab, "Rex")
    wait(45s)
    expect order_of(pat, id) == "Rex" and tab.value("Dog's name") == ""
  })
}

test "a session whose order reaches its end isn't full while it has an empty slot" {
  play(() => {
    ((_, id), ann) = (posted(portraits(slots: 3)), joined("ann"))
    book(ann, id, "Rex Pip")
    expect ann.open_tab("/").texts(css(".badge")) == ["Open"]
    expect open_session(ann, id).has_text(css(".reserve"), "are for other handlers")
    expect open_session(joined("bo"), id).is_visible("You can bring up to 1 more dog.")
  })
}

test "a dog's name, kennel and note are limited in characters, and the form says so" {
  play(() => {
    Cast { ann, id, .. } = booked("")
    tab = open_session(ann, id)
    tab.type("Anything to know?", "n".repeat(301))
    reserve(tab, "é".repeat(41), "k".repeat(21))
    expect order_of(ann, id) == ""
    expect tab.is_visible("Enter a name of up to 40 characters.")
    expect tab.is_visible("Keep the kennel to 20 characters.")
    expect tab.is_visible("Keep the note to 300 characters.")

    profile = Profile { name: "é".repeat(40), kennel: "k".repeat(20), note: "n".repeat(300) }
    tab.type("Anything to know?", profile.note)
    reserve(tab, profile.name, profile.kennel)
    expect booking_of(ann, id, profile.name).profile == profile
  })
}
