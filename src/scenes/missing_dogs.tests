// What everyone sees when a dog or a handler doesn't come.
import test_tabs { BrowserTab, css }
import server/scenarios { TestClient, wait }
import ../aside { take_step }
import ../main { march, play, wait_until }
import ../people { invited }
import ../sessions { order_of, sheet_of }
import ../stages { Move, call_at, hurry, make_move }
import ./cast { Cast, started, without_bo }
import ./screens { cue, lines, open_session }

with scenarios, test_tabs

fn listed_aside(tab: BrowserTab) -> List<Text> { tab.texts(css(".set-aside h3")) }

test "every screen follows the new order, and lists the dogs that are set aside" {
  play(() => {
    Cast { pat, ann, bo, cy, id, .. } = without_bo()
    (anns, bos, cys) = (ann.open_tab("/"), bo.open_tab("/"), open_session(cy, id))
    expect cue(cys) == "Fetch Ivy now / The portrait is next, at about 10:10 AM."
    expect lines(cys) == ["Now Rex", "10:10 AM Ivy", "10:20 AM Pip"]
    expect listed_aside(cys) == ["Moss", "Fig"]
    expect cys.is_visible("5 dogs (2 set aside) in 6 slots of 10 minutes")
    expect anns.texts(css(".fetches li")) == ["Rex is posing", "Fetch Pip at 10:10 AM"]
    expect anns.texts(css(".summary")) == ["5 dogs (2 set aside) in 6 slots."]
    told = "Moss and Fig are set aside / Tell the photographer when you're ready."
    expect cue(bos) == told and bos.count(css(".fetches li")) == 0
    bos.click("Portraits")
    expect cue(bos) == told and bos.count(css(".my-dogs")) == 0

    make_move(pat, id, :end)
    wait(3s)
    expect lines(bos) == ["Done Rex", "Not called Ivy", "Not called Pip"]
    expect listed_aside(bos) == ["Moss", "Fig"] and cue(bos) == ""
  })
}

test "a handler with a dog set aside is cued for the others, and is never told they're all done" {
  play(() => {
    Cast { pat, bo, id, .. } = started()
    take_step(pat, id, :set_aside, "Fig")
    (phone, told) =
      (bo.open_tab("/"), "Fig is set aside / Tell the photographer when you're ready.")
    expect cue(phone)
      == "Fetch Moss from kennel B4 now / The portrait is next, at about 10:10 AM. / {told}"
    call_at(pat, id, "10:10")
    wait(3s)
    expect cue(phone) == "You're on, with Moss / This is your last dog for now. / {told}"
    call_at(pat, id, "10:20")
    wait(3s)
    expect cue(phone) == told
  })
}

test "a dog that is set aside straight after an empty slot leaves two in a row" {
  play(() => {
    Cast { pat, id, .. } = started("Ivy Ash Ted")
    for _ in 0..2 { hurry(pat, id) }
    take_step(pat, id, :set_aside, "Ash")
    expect lines(open_session(pat, id))
      == ["Done Ivy", "Done Empty slot", "Now Empty slot, while cy fetches Ted", "10:10 AM Ted"]
  })
}

// The calls take a moment, so this goes by the time that was saved for the latest.
fn expect_may_end_from(quin: TestClient, id: Str, clock: Str) {
  over_at = sheet_of(quin, id).rows[0].starts + 10m
  expect march(1, clock) <= over_at < march(1, clock) + 1s
  wait_until(over_at - 1s)
  expect make_move(quin, id, :end) fails e and e.kind is :forbidden
  wait_until(over_at)
  make_move(quin, id, :end)
}

test "when another photographer may end a shoot follows its new order" {
  play(() => {
    (quin, _) = invited("quin", :photographer)
    Cast { pat, id, .. } = without_bo("Rex Moss")
    if each(true, false) {
      expect_may_end_from(quin, id, "10:10")
    } else {
      wait_until(march(1, "10:05"))
      take_step(pat, id, :set_aside, "Rex")
      expect_may_end_from(quin, id, "10:15")
    }
  })
}

test "with no dog left to come, finishing asks nothing, even in an empty slot" {
  play(() => {
    Cast { pat, ann, bo, id, .. } = without_bo("Rex Moss")
    (camera, anns, bos) = (open_session(pat, id), ann.open_tab("/"), bo.open_tab("/"))
    expect camera.is_visible("Finish the shoot")
    wait_until(march(1, "10:05"))
    take_step(pat, id, :set_aside, "Rex")
    wait_until(march(1, "10:06"))
    expect lines(camera) == ["Now Empty slot"] and camera.is_visible("with no dog left to come")
    expect anns.texts(css(".cue h2")) == ["Rex is set aside"]
    expect bos.texts(css(".cue h2")) == ["Moss is set aside"]
    camera.click("Finish the shoot")
    expect sheet_of(pat, id).stage is :finished
  })
}

fn pick(camera: BrowserTab, menu: Str, choice: Str) {
  camera.click(menu)
  camera.click(choice)
  wait(3s)
}

test "the photographer sets aside a handler's dogs, and puts one back when they turn up" {
  play(() => {
    Cast { pat, bo, id, .. } = started("Rex Pip Moss Fig")
    (camera, phone) = (open_session(pat, id), open_session(bo, id))
    wait_until(march(1, "10:02"))
    pick(camera, "Set aside…", "Set aside all of bo's dogs")
    expect lines(phone) == ["Now Rex", "10:10 AM Empty slot, while ann fetches Pip", "10:20 AM Pip"]
    expect phone.count(css(".order button")) == 0

    wait_until(march(1, "10:04"))
    camera.set_network(each(:ok, :lost_reply(1)))
    camera.click("Put back Moss")
    wait(45s)
    expect lines(phone) == ["Now Rex", "10:10 AM Moss", "10:20 AM Pip"]
    expect phone.texts(css(".cue h2")) == ["Fetch Moss from kennel B4 now", "Fig is set aside"]

    make_move(pat, id, :end)
    wait(3s)
    expect listed_aside(camera) == ["Fig"] and camera.count(css(".order button")) == 0
  })
}

test "setting aside the dog that's on starts an empty slot, and going back restores its time" {
  play(() => {
    Cast { pat, id, .. } = started()
    call_at(pat, id, "10:10")
    camera = open_session(pat, id)
    wait_until(march(1, "10:13"))
    pick(camera, "Set aside…", "Set aside Moss")
    expect lines(camera) == [
      "Done Rex",
      "Now Empty slot, while ann fetches Pip",
      "10:23 AM Pip",
      "10:33 AM Fig",
      "10:43 AM Ivy",
    ]

    wait_until(march(1, "10:15"))
    camera.click("Next dog, please")
    expect camera.has_text(css("dialog"), "ann still has 8 minutes to fetch Pip.")
    camera.click("Wait")
    camera.click("Go back")
    expect lines(camera) == ["Done Rex", "Now Moss", "10:20 AM Pip", "10:30 AM Fig", "10:40 AM Ivy"]
  })
}

fn choices_in(camera: BrowserTab, menu: Str) -> List<Text> {
  camera.click(menu)
  choices = camera.texts(css("[role=menuitem]")).map(it => it.replace("Set aside ", ""))
  camera.press("escape")
  choices
}

test "the controls offer the dog that's on and the next, and each line that isn't done its own" {
  play(() => {
    Cast { pat, id, .. } = started()
    call_at(pat, id, "10:10")
    camera = open_session(pat, id)
    expect choices_in(camera, "Set aside…") == ["Moss", "all of bo's dogs", "Pip"]
    expect choices_in(camera, "Set aside Fig…") == ["Fig", "all of bo's dogs"]
    expect not camera.is_visible("Set aside Rex…")
    for name in ["Ivy", "Pip"] { pick(camera, "Set aside {name}…", "Set aside {name}") }
    expect order_of(pat, id) == "Rex Moss - Fig"
    expect choices_in(camera, "Set aside…") == ["Moss", "all of bo's dogs", "Fig"]
    pick(camera, "Set aside…", "Set aside Moss")
    expect choices_in(camera, "Set aside…") == ["Fig"]
    pick(camera, "Set aside…", "Set aside Fig")
    expect order_of(pat, id) == "Rex -" and not camera.is_visible("Set aside…")
  })
}

test "the photographer is told why a dog can't be put back" {
  play(() => {
    Cast { pat, id, .. } = without_bo(slots: 5)
    call_at(pat, id, "10:10")
    camera = open_session(pat, id)
    for name in ["Moss", "Fig"] { camera.click("Put back {name}") }
    expect camera.has_text(css("body"), "That would take 6 slots, and this session has 5.")
    expect listed_aside(camera) == ["Fig"]
  })
}

test "going back says what it will undo" {
  play(() => {
    Cast { pat, id, .. } = without_bo("Rex Pip Moss Fig")
    for _ in 0..2 { hurry(pat, id) }
    take_step(pat, id, :put_back, "Fig")
    for name in ["Fig", "Pip"] { take_step(pat, id, :set_aside, name) }
    make_move(pat, id, :next)
    camera = open_session(pat, id)
    expect camera.is_visible("Undoes the end of the shoot")
    camera.click("Go back to the shoot")
    for step in [
      "setting aside Pip",
      "setting aside Fig",
      "putting back Fig",
      "the call for Pip",
      "the start of the empty slot",
      "setting aside 2 of bo's dogs",
      "the start of the shoot",
    ] {
      expect camera.texts(css("#undoes")) == ["Undoes {step}"]
      camera.click("Go back")
    }

    expect camera.is_visible("Start the shoot") and camera.count(css("#undoes")) == 0
  })
}

fn past_dogs(person: TestClient) -> Text { person.open_tab("/past").texts(css("tbody td"))[3] }

test "Past sessions marks the dogs that missed their portrait, in a shoot that's ended or left" {
  play(() => {
    Cast { pat, cy, id, .. } = without_bo()
    call_at(pat, id, "10:10")
    if each(true, false) { make_move(pat, id, :end) } else { wait(4h) }
    expect past_dogs(cy) == "Rex, Pip (not called), Moss (set aside), Fig (set aside), Ivy"
  })
}

test "it goes by the locked order if that never changed, and marks none if the start was undone" {
  play(() => {
    Cast { pat, cy, id, .. } = without_bo("Rex Pip Moss")
    outcomes: List<(List<Move>, Text)> = [
      ([:back, :next, :end], "Rex, Pip (not called), Moss"),
      ([:back, :next, :next, :next], "Rex, Pip, Moss"),
      ([:back, :back], "Rex, Pip, Moss"),
    ]

    (moves, marked) = outcomes[each(0..3)]
    for move in moves { make_move(pat, id, move) }
    wait(5h)
    expect past_dogs(cy) == marked
  })
}
