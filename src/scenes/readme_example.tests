// The example in README.md, step by step.
import test_tabs { BrowserTab, css, open_tab }
import server/scenarios { checkpoint, wait }
import ../account { mailed_code, sign_in_by_form }
import ../main { march, play, wait_until }
import ../news { mails_to }
import ./screens { cue, lines, reserve }

with scenarios, test_tabs

// Returns the handler's own browser, once they've signed in.
fn invite_by_form(office: BrowserTab, name: Str, mailbox: Str) -> BrowserTab {
  since = checkpoint()
  office.type("Their name", name)
  office.type("Their email", "{mailbox}@example.com")
  office.click("Invite")
  phone = open_tab("/reset#{mailed_code(mailbox, since)}", browser: mailbox)
  phone.type("Password", "a-long-password")
  phone.click("Set password")
  phone.click("Sign in with it")
  sign_in_by_form(phone, mailbox, "a-long-password")
  phone
}

test "the example in README.md gives the order, the mail and the cues that it shows" {
  play(() => {
    wait_until(march(1, "09:30"))
    office = open_tab("/")
    sign_in_by_form(office, "coordinator", "a-password")
    office.click("People")
    (ann, bo) = (invite_by_form(office, "Ann", "ann"), invite_by_form(office, "Bo", "bo"))

    office.click("Sessions")
    office.click("Post a session")
    office.type("Title", "Portraits")
    office.type("Where", "The yard")
    office.type("First portrait", "2027-03-01T10:00")
    office.type("Number of slots", "6")
    office.type("Minutes a slot", "10")
    office.click("Post session")
    wait(3s)

    ann.click("Portraits")
    for name in ["Rex", "Pip", "Ivy"] { reserve(ann, name) }
    bo.click("Portraits")
    reserve(bo, "Moss")
    wait(3s)
    office.reload()  // Otherwise the first press of the lock is stopped, to show the new bookings.
    expect lines(office) == [
      "10:00 AM Rex",
      "10:10 AM Moss",
      "10:20 AM Pip",
      "10:30 AM Empty slot, while Ann fetches Ivy",
      "10:40 AM Ivy",
    ]
    expect ann.texts(css(".my-dogs .fetch-time")) == ["9:50 AM", "10:10 AM", "10:30 AM"]
    expect bo.texts(css(".my-dogs .fetch-time")) == ["10:00 AM"]

    since = checkpoint()
    office.click("Lock the order")
    expect mails_to("ann", since).map(it => it.lines()[3..6].join(", "))
      == ["09:50  Fetch Rex, 10:10  Fetch Pip, 10:30  Fetch Ivy"]

    wait_until(march(1, "10:00"))
    office.click("Start the shoot")
    wait(3s)
    expect cue(ann).starts_with("You're on, with Rex") and cue(bo).starts_with("Fetch Moss now")
  })
}
