// An empty slot is a handler's time to fetch their next dog.
import test_tabs { css }
import server/scenarios { wait }
import ../account { signed_in }
import ../main { march, play, wait_until }
import ../sessions { sheet_of }
import ../stages { call_at, hurry, make_move }
import ./cast { Cast, locked, started }
import ./screens { cue, lines, open_session }

with scenarios, test_tabs

test "two quick presses don't give a handler two dogs in a row" {
  play(() => {
    Cast { pat, ann, id, .. } = locked("Rex Pip")
    make_move(pat, id, :next)
    (camera, phone) = (open_session(pat, id), ann.open_tab("/"))
    camera.click("Start the empty slot")
    wait(1s)
    camera.click("Next dog, please")
    wait(3s)
    expect cue(phone).starts_with("Fetch Pip now")
  })
}

// The order is Rex, an empty slot and Pip. Pat starts at 10:00, and calls the empty slot at 10:10.
fn in_empty_slot() -> Cast {
  cast = started("Rex Pip")
  call_at(cast.pat, cast.id, "10:10")
  cast
}

test "cutting an empty slot short asks first, naming the handler, the dog and the time left" {
  play(() => {
    Cast { pat, ann, id, .. } = in_empty_slot()
    wait_until(march(1, "10:13"))
    (camera, phone) = (open_session(pat, id), ann.open_tab("/"))
    shown = sheet_of(pat, id)
    camera.click("Next dog, please")
    expect camera.has_text(css("dialog"), "ann still has 7 minutes to fetch Pip.")
    expect camera.is_focused("Wait")  // so that one more press of Enter doesn't confirm it
    camera.click("Wait")
    wait(3s)
    expect sheet_of(pat, id) == shown
    expect cue(phone) == "Fetch Pip now / The portrait is next, at about 10:20 AM."

    camera.click("Next dog, please")
    camera.click("Call now")
    wait(3s)
    expect cue(phone).starts_with("You're on, with Pip")
    expect march(1, "10:13") <= sheet_of(pat, id).rows[2].starts < march(1, "10:14")
  })
}

test "an unconfirmed call is refused until the empty slot's time is up" {
  play(() => {
    Cast { pat, id, .. } = in_empty_slot()
    due = sheet_of(pat, id).rows[2].starts
    wait_until(due - 1s)
    expect make_move(pat, id, :next) fails e and e.code == "unconfirmed"
    wait_until(due)
    make_move(pat, id, :next)
    expect sheet_of(pat, id).rows[2].turn is :current
  })
}

test "going back to an empty slot protects what's left of it again" {
  play(() => {
    Cast { pat, id, .. } = in_empty_slot()
    if each(false, true) { hurry(pat, id) } else { make_move(pat, id, :end) }
    wait(4m)
    make_move(pat, id, :back)
    expect make_move(pat, id, :next) fails e and e.message.contains("6 minutes")
  })
}

test "a confirmation doesn't count for a slot that someone else has called meanwhile" {
  play(() => {
    Cast { pat, id, .. } = in_empty_slot()
    camera = open_session(pat, id)
    camera.click("Next dog, please")
    hurry(signed_in("coordinator"), id)
    wait(3s)
    camera.click("Call now")
    wait(3s)
    expect sheet_of(pat, id).rows[2].turn is :current
  })
}

test "ending a dog's slot early asks nothing" {
  play(() => {
    Cast { pat, id, .. } = started("Rex Moss")
    wait(3m)
    camera = open_session(pat, id)
    camera.click("Next dog, please")
    expect lines(camera) == ["Done Rex", "Now Moss"] and not camera.is_visible("Call now")
  })
}
