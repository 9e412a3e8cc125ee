// Sessions whose planned times are apart, but whose shoots start early or run late.
import tasks
import test_tabs { css }
import server/scenarios { TestClient, checkpoint, move_clock, wait }
import ../account { joined }
import ../dogs { book }
import ../main { march, play }
import ../session { Details }
import ../sessions { portraits, posted, sheet_of }
import ../sheet { Sheet }
import ../stages { Move, make_move, making }
import ./screens { cue, open_session }

with scenarios, test_tabs

data Morning { pat: TestClient, ann: TestClient, first: Text, second: Text }

// Ann has Rex in a session at 9:10, and Pip in one at 9:50. Both are locked, and it's 9:00.
fn morning() -> Morning {
  ((pat, first), ann) = (posted(portraits(slots: 3, starts: march(1, "09:10"))), joined("ann"))
  seniors = Details { ..portraits(slots: 3, starts: march(1, "09:50")), title: "Seniors" }
  second = pat.send(Server.sessions.post(seniors))
  book(ann, first, "Rex")
  book(ann, second, "Pip")
  make_move(pat, first, :lock)
  make_move(pat, second, :lock)
  Morning { pat, ann, first, second }
}

test "a second shoot waits for the first, so nobody is on with two dogs at once" {
  play(() => {
    Morning { pat, ann, first, second } = morning()
    make_move(pat, first, :next)
    reason = "“Portraits” is still under way. Its photographer or a coordinator can finish it. "
      + "Once its last dog's slot is over, you can end it."
    expect make_move(pat, second, :next) fails e and e.message == reason
    (camera, phone) = (open_session(pat, second), ann.open_tab("/"))
    expect camera.is_disabled("Start the shoot") and camera.is_visible(reason)
    expect phone.texts(css(".cue h2")) == ["You're on, with Rex"]

    make_move(pat, first, :next)
    wait(5s)
    camera.click("Start the shoot")
    wait(5s)
    expect phone.texts(css(".cue h2")) == ["You're on, with Pip"]
    expect make_move(pat, first, :back) fails e and e.message.starts_with("“Seniors” is still")
  })
}

test "a shoot can't start early in time that belongs to the session before it" {
  play(() => {
    Morning { pat, first, second, .. } = morning()
    if each(false, true) { make_move(pat, first, :unlock) }
    wait(39m)
    expect make_move(pat, second, :next) fails e
      and e.message.starts_with("“Portraits” comes first")
    if each(false, true) { make_move(pat, first, :cancel) } else { wait(1m) }
    make_move(pat, second, :next)
  })
}

test "nobody is sent for the next session's first dog while a shoot runs late" {
  play(() => {
    Morning { pat, ann, first, .. } = morning()
    wait(45m)
    make_move(pat, first, :next)
    phone = ann.open_tab("/")
    expect cue(phone) == "You're on, with Rex / This is your last dog in this session."
    make_move(pat, first, :next)
    wait(5s)
    expect cue(phone) == "Fetch Pip now / The portrait is next, at about 9:50 AM."
  })
}

test "if a late shoot outlasts the next one's first cue, its photographer is told whom to ask" {
  play(() => {
    Morning { pat, ann, first, second } = morning()
    make_move(pat, first, :next)
    wait(61m)
    make_move(pat, first, :next)
    expect cue(ann.open_tab("/")) == ""
    expect open_session(pat, second).texts(css(".panel hgroup p"))
      == ["Start when Pip is in front of you. You may have to ask ann, who isn't being cued now."]
  })
}

test "when two shoots race to start, only one does" {
  play(() => {
    Morning { pat, first, second, .. } = morning()
    wait(45m)
    starts = [making(pat, first, :next), making(pat, second, :next)]
    simulate(only: [], () => {
      replies = tasks.map_index(2, i => pat.post_call(starts[i]))
      expect replies.map(reply => reply.status()).sorted() == [200, 400]
      expect [first, second].count(id => sheet_of(pat, id).status is :under_way) == 1
    })
  })
}

type Minutes = Int where 0 <= it <= 120

// Calls have cases of their own, so that they're drawn often enough to get through a shoot.
type Step = call_first | call_second | make(is_first: Bool, move: Move) | pause(Minutes)
type Steps = List<Step> where it.size <= 24

test "however the shoots are run, times follow the calls and nobody has two cues" (steps: Steps) {
  set_time_limit(5m)
  play(() => {
    Morning { pat, ann, first, second } = morning()
    ids = [first, second]
    for id in ids {
      make_move(pat, id, :unlock)
      book(ann, id, "Ivy")
      make_move(pat, id, :lock)
    }

    // For each session, when each call was made that hasn't been undone.
    var calls_made = [List<Moment>(), List<Moment>()]
    for step in steps {
      match step {
        :call_first => try_move(pat, ids[0], :next, edit calls_made[0])
        :call_second => try_move(pat, ids[1], :next, edit calls_made[1])
        :make(true, move) => try_move(pat, ids[0], move, edit calls_made[0])
        :make(false, move) => try_move(pat, ids[1], move, edit calls_made[1])
        :pause(minutes) => move_clock(1m * minutes)
      }

      sheets = ids.map(id => sheet_of(ann, id))
      expect sheets.count(shown => shown.status is :under_way) <= 1
      rows = sheets.flat_map(shown => shown.rows)
      expect rows.count(row => row.booking is not none and row.turn is :current | :next) <= 1
      for at, shown in sheets { expect_times(shown, calls_made[at]) }
    }
  })
}

// A move is accepted exactly when the sheet offers it.
fn try_move(pat: TestClient, id: Str, move: Move, edit calls_made: List<Moment>) {
  if not sheet_of(pat, id).moves.has(move) {
    expect make_move(pat, id, move) fails e and e.kind is :invalid
    return
  }

  sent = checkpoint().at
  pat.send(making(pat, id, move, is_confirmed: true))
  if move is :back { _ = calls_made.pop() }
  if move is not :next | :end { return }
  stage = sheet_of(pat, id).stage
  expect (stage is :finished) == (move is :end or calls_made.size == 3)
  if stage is :shooting(call) {
    expect sent <= call.at.ms() <= checkpoint().at
    calls_made.push(call.at)
  } else {
    calls_made.push(Moment.epoch())  // The call that finishes a shoot sets no times.
  }
}

fn expect_times(shown: Sheet, calls_made: [Moment]) {
  expect (shown.stage is :finished) == (calls_made.last() == Moment.epoch())
  if shown.stage is :finished { return }
  (current, from) = (max(calls_made.size - 1, 0), calls_made.last() else shown.details.starts)
  for later, row in shown.rows[current..] {
    expect row.starts == from + 10m * later and row.fetch_at == row.starts - 10m
  }
}

test "when a shoot may start, its first handler is cued or its photographer is told to ask" (
  delay: Minutes,
  length: Minutes,
) {
  set_time_limit(5m)
  play(() => {
    Morning { pat, ann, first, second } = morning()
    move_clock(1m * delay)
    make_move(pat, first, :next)
    move_clock(1m * length)
    make_move(pat, first, :next)

    (camera, phone) = (open_session(pat, second), ann.open_tab("/"))
    expect not camera.is_disabled("Start the shoot")
    expect cue(phone).starts_with("Fetch Pip now") != camera.has_text(css(".panel"), "ask ann")
  })
}
