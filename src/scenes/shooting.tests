import test_tabs { BrowserTab, css }
import server/scenarios { wait }
import ../account { joined }
import ../dogs { book, reserving }
import ../main { march, play }
import ../sessions { portraits, posted }
import ../stages { make_move }
import ./screens { cue, lines, open_session }

with scenarios, test_tabs

fn call(camera: BrowserTab, button: Str) {
  camera.click(button)
  wait(3s)
}

test "each handler is told when to fetch, as a shoot that runs late goes on" {
  play(() => {
    (pat, id) = posted(portraits(starts: march(1, "09:12")))
    (ann, bo) = (joined("ann"), joined("bo"))
    _ = ann.send(reserving(ann, id, "Rex", "B4"))
    book(ann, id, "Pip Ivy")
    book(bo, id, "Moss")
    make_move(pat, id, :lock)
    (camera, anns, bos) = (open_session(pat, id), open_session(ann, id), open_session(bo, id))
    expect cue(anns) == ""
    wait(2m + 5s)
    expect cue(anns) == "Fetch Rex from kennel B4 now / The portrait is next, at about 9:12 AM."
    expect cue(bos) == ""

    // The photographer starts three minutes late.
    wait(13m)
    call(camera, "Start the shoot")
    expect cue(anns) == "You're on, with Rex / Next you'll fetch Pip."
    expect cue(bos) == "Fetch Moss now / The portrait is next, at about 9:25 AM."
    expect lines(bos) == [
      "Now Rex",
      "9:25 AM Moss",
      "9:35 AM Pip",
      "9:45 AM Empty slot, while ann fetches Ivy",
      "9:55 AM Ivy",
    ]
    expect camera.is_visible("Slot 1 of 5") and camera.is_visible("Next: Moss, with bo")
    expect not anns.is_visible("Next dog, please")

    call(camera, "Next dog, please")
    expect cue(anns) == "Fetch Pip now / The portrait is next, at about 9:25 AM."
    expect cue(bos) == "You're on, with Moss / This is your last dog in this session."
    expect anns.texts(css(".my-dogs .fetch-time")) == ["9:15 AM", "9:35 AM"]
    call(camera, "Next dog, please")
    expect cue(bos) == "Your dogs are all done / Thank you for bringing them."
    call(camera, "Start the empty slot")
    expect camera.is_visible("while ann fetches Ivy") and cue(anns).starts_with("Fetch Ivy now")
    call(camera, "Next dog, please")
    call(camera, "Call now")
    call(camera, "Finish the shoot")
    expect anns.is_visible("This session has finished.") and cue(anns) == ""
    call(camera, "Back to the last dog")
    expect camera.is_visible("Slot 5 of 5")
  })
}

test "a handler further down is told how long they have, and the photographer sees the time go" {
  play(() => {
    ((pat, id), bo) = (posted(portraits(starts: march(1, "09:30"))), joined("bo"))
    for name in ["ann", "cy", "di"] { book(joined(name), id, "{name}-dog") }
    book(bo, id, "Moss")
    make_move(pat, id, :lock)
    (camera, phone) = (open_session(pat, id), open_session(bo, id))
    camera.click("Start the shoot")
    wait(30s + 500ms)
    expect cue(phone)
      == "Fetch Moss in 2 slots / That's at about 9:20 AM, if the shoot keeps to time."
    expect camera.texts(css(".countdown")) == ["9 min 30 sec left"]
    wait(10m + 35s)
    expect camera.texts(css(".countdown")) == ["1 min 05 sec over"]
    call(camera, "Go back")
    expect camera.is_visible("Start the shoot") and cue(phone) == ""
  })
}

test "a call whose reply is lost moves on by one dog, and no more" {
  play(() => {
    (pat, id) = posted(portraits(starts: march(1, "09:30")))
    for name in ["ann", "bo", "cy"] { book(joined(name), id, "{name}-dog") }
    make_move(pat, id, :lock)
    make_move(pat, id, :next)
    camera = open_session(pat, id)
    camera.set_network(each(:lost_request(1), :lost_reply(1), :repeat(5s)))
    camera.click("Next dog, please")
    wait(45s)
    expect camera.is_visible("Slot 2 of 3")
  })
}

test "the first screen cues the first dog by the clock, and stops once its slot has passed" {
  play(() => {
    ((pat, id), ann) = (posted(portraits(starts: march(1, "09:05"))), joined("ann"))
    book(ann, id, "Rex")
    make_move(pat, id, :lock)
    tab = ann.open_tab("/")
    expect cue(tab) == "Fetch Rex now / The portrait is next, at about 9:05 AM."
    wait(15m + 5s)
    expect cue(tab) == ""
  })
}
