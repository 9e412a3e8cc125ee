import test_tabs { css }
import server/scenarios { wait }
import ../account { joined }
import ../dogs { book }
import ../main { play }
import ../sessions { order_of, posted, sheet_of }
import ../stages { make_move }
import ./screens { open_session }

with scenarios, test_tabs

test "a handler's times become final when the order is locked, and their buttons go" {
  play(() => {
    ((pat, id), ann) = (posted(), joined("ann"))
    book(joined("bo"), id, "Moss Fig")
    book(ann, id, "Rex Pip")
    (camera, phone) = (open_session(pat, id), open_session(ann, id))
    expect phone.texts(css(".my-dogs .fetch-time")) == ["10:00 AM", "10:20 AM"]
    expect phone.texts(css(".my-dogs small")) == ["Portrait at 10:10 AM", "Portrait at 10:30 AM"]
    expect phone.has_text(css(".my-dogs"), "may change") and not phone.is_visible("Lock the order")

    camera.click("Lock the order")
    wait(5s)
    expect phone.is_visible("The order is locked.")
    expect ["Reserve a place", "Edit Rex", "Take out Rex"].all(it => not phone.is_visible(it))
    camera.click("Unlock")
    wait(5s)
    expect phone.is_visible("Reserve a place")
  })
}

test "the photographer is stopped once if a dog was booked while they were looking away" {
  play(() => {
    ((pat, id), ann) = (posted(), joined("ann"))
    book(ann, id, "Rex")
    tab = open_session(pat, id)
    book(ann, id, "Pip")
    wait(5s)
    tab.click("Lock the order")
    expect tab.has_text(css("body"), "has changed since") and sheet_of(pat, id).stage is :open
    tab.click("Lock the order")
    expect sheet_of(pat, id).stage is :locked
  })
}

test "a handler who is editing a dog as the order is locked is told why it isn't saved" {
  play(() => {
    ((pat, id), ann) = (posted(), joined("ann"))
    book(ann, id, "Rex")
    tab = open_session(ann, id)
    tab.click("Edit Rex")
    make_move(pat, id, :lock)
    wait(5s)
    tab.type("Dog's name", "Pip")
    tab.click("Save")
    expect tab.has_text(css("dialog"), "has locked the running order")
      and order_of(pat, id) == "Rex"
  })
}

test "canceling a session asks first" {
  play(() => {
    (pat, id) = posted()
    tab = open_session(pat, id)
    tab.click("Cancel session")
    tab.click("Keep it")
    expect sheet_of(pat, id).stage is :open
    tab.click("Cancel session")
    tab.click("Cancel it")
    expect tab.is_visible("This session has been canceled.")
  })
}
