import test_tabs { css }
import server/scenarios { TestClient, wait }
import ../account { joined }
import ../dogs { book }
import ../main { march, play }
import ../people { invited }
import ../session { Details }
import ../sessions { portraits, posted }
import ../stages { make_move }

with scenarios, test_tabs

fn post_on(pat: TestClient, day: Int, title: Str, slots: Int = 6) -> Text {
  pat.send(Server.sessions.post(Details {
    ..portraits(slots: slots, starts: march(day, "10:00")),
    title,
  }))
}

test "each card says how full its session is, and when to fetch the reader's dogs" {
  play(() => {
    ((pat, _), ann, bo) = (invited("pat", :photographer), joined("ann"), joined("bo"))
    tab = ann.open_tab("/")
    expect tab.has_text(css(".empty"), "No sessions are coming up.")
    (seniors, puppies) =
      (post_on(pat, 9, "Seniors", slots: 1), post_on(pat, 2, "Puppies", slots: 8))
    book(bo, seniors, "Ash")
    book(bo, puppies, "Moss")
    book(ann, puppies, "Rex Pip Ivy")
    wait(5s)

    expect tab.texts(css(".session-card h2")) == ["Puppies", "Seniors"]
    expect tab.texts(css(".date-tile b")) == ["Mar 2", "Mar 9"]
    expect tab.texts(css(".badge")) == ["Open", "Full"]
    expect tab.texts(css(".summary"))
      == ["4 dogs in 8 slots. You can bring up to 1 more dog.", "1 dog in 1 slot."]
    expect tab.texts(css(".fetches li"))
      == ["Fetch Rex at 9:50 AM", "Fetch Pip at 10:10 AM", "Fetch Ivy at 10:30 AM"]

    tab.click("Puppies")
    blocks = [1, 2, 3, 4, 5, 6, 7, 8].map(
      n => tab.attribute(css(".strip span:nth-child({n})"), "class") else ""
    )
    expect blocks.join(", ")
      == "booked handler-1, booked handler-0, booked handler-1, gap, booked handler-1, , , "
    expect tab.count(css(".strip span")) == 8
  })
}

test "a session that nobody runs stays listed until three hours after its end" {
  play(() => {
    (pat, _) = posted(portraits(starts: march(1, "10:00")))
    wait(4h + 59m)
    expect pat.send(Server.sessions.upcoming()).map(it => it.status.name) == ["closed"]
    wait(2m)
    expect pat.send(Server.sessions.upcoming()).is_empty()
  })
}

test "a canceled session is listed only for those who had dogs in it, with nothing to fetch" {
  play(() => {
    ((pat, id), ann) = (posted(), joined("ann"))
    book(ann, id, "Rex")
    make_move(pat, id, :cancel)
    tab = ann.open_tab("/")
    expect tab.texts(css(".badge")) == ["Canceled"] and not tab.has_text(css("main"), "Fetch Rex")
    tab.click("Portraits")
    expect tab.is_visible("Rex") and not tab.has_text(css("main"), "etch")
    expect joined("bo").send(Server.sessions.upcoming()).is_empty()
  })
}

test "past sessions are listed latest first, and can be searched for a dog" {
  play(() => {
    ((pat, _), ann) = (invited("pat", :photographer), joined("ann"))
    book(ann, post_on(pat, 1, "Puppies"), "Rex Pip")
    book(ann, post_on(pat, 2, "Seniors"), "Ash")
    make_move(pat, post_on(pat, 3, "Hounds"), :cancel)
    _ = post_on(pat, 9, "Terriers")
    wait(30h)
    tab = ann.open_tab("/past")
    expect tab.texts(css(".row-link")) == ["Hounds", "Seniors", "Puppies"]
    expect tab.texts(css("td .badge")) == ["Canceled", "Over", "Over"]
    tab.type(css("input[type=search]"), "pip")
    wait(1s)
    expect tab.texts(css("tbody td")) == ["Puppies", "Mar 1, 2027", "pat", "Rex, Pip", "Over"]
  })
}

test "a session that runs past midnight says so" {
  play(() => {
    (pat, _) = posted(portraits(starts: march(6, "23:30")))
    expect pat.open_tab("/").is_visible("11:30 PM – 12:30 AM the next day")
  })
}

test "a shoot stays listed for as long as it's under way, however late it runs" {
  play(() => {
    all_day = Details { ..portraits(slots: 48, starts: march(1, "10:00")), slot_minutes: 30 }
    (pat, id) = posted(all_day)
    book(joined("ann"), id, "Rex")
    make_move(pat, id, :lock)
    wait(3h)
    make_move(pat, id, :next)
    wait(26h + 59m)
    expect pat.send(Server.sessions.upcoming()).map(it => it.status.name) == ["under_way"]
    expect pat.send(Server.sessions.past()).is_empty()
    wait(2m)
    expect pat.send(Server.sessions.upcoming()).is_empty()
    expect pat.send(Server.sessions.past()).map(it => it.id) == [id]
  })
}
