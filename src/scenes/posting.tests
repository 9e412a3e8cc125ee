import test_tabs { css, open_blank_tab }
import server/scenarios
import ../account { joined, sign_in_by_form }
import ../dogs { book }
import ../main { march, play }
import ../people { invited }
import ../sessions { posted, sheet_of }
import ./screens { open_session }

with scenarios, test_tabs

test "a photographer posts a session in their own time zone, and is told of mistakes" {
  play(() => {
    (pat, _) = invited("pat", :photographer)
    tab = open_blank_tab()
    tab.set_time_zone("America/Chicago")
    tab.visit("/")
    sign_in_by_form(tab, "pat", "a-password")
    tab.click("Post a session")
    tab.type("Title", "Seniors")
    tab.type("Where", "The barn")
    tab.type("First portrait", "2027-02-06T10:00")
    tab.type("Number of slots", "49")
    tab.click("Post session")
    expect tab.is_visible("Choose from 1 to 48 slots.")
    tab.type("Number of slots", "9")
    tab.type("Minutes a slot", "5")
    expect tab.is_visible(
      "There's room for 9 dogs, and one handler can bring up to 5. It ends at 10:45 AM."
    )
    tab.click("Post session")
    expect tab.is_visible("That time has already passed.")

    tab.type("First portrait", "2027-03-06T10:00")
    tab.click("Post session")
    expect tab.texts(css(".session-heading .facts span"))
      == ["Saturday, March 6, 2027", "10:00 AM – 10:45 AM", "The barn", "pat"]
    expect pat.send(Server.sessions.upcoming())[0].details.starts == march(6, "16:00")
  })
}

test "a photographer shortens a session as far as its dogs allow" {
  play(() => {
    (pat, id) = posted()
    tab = open_session(pat, id)
    tab.click("Edit details")
    tab.type("Number of slots", "2")
    book(joined("ann"), id, "Rex Pip")
    tab.click("Save")
    expect tab.is_visible("The dogs that are booked need 3 slots.")
    tab.type("Number of slots", "3")
    tab.click("Save")
    expect tab.address() == "/sessions/{id}" and sheet_of(pat, id).details.slot_count == 3
  })
}

test "a handler is offered no way to post or change a session" {
  play(() => {
    (_, id) = posted()
    tab = joined("ann").open_tab("/")
    expect not tab.is_visible("Post a session")
    tab.visit("/sessions/{id}")
    expect not tab.is_visible("Edit details")
    tab.visit(each("/sessions/new", "/sessions/{id}/edit"))
    expect tab.count(css("form")) == 0 and tab.has_text(css("main"), "photographer can")
  })
}
