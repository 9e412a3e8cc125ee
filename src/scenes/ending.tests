// Ending a shoot in one step, by whoever is in charge or by a photographer who finds it forgotten.
import tasks
import test_tabs { css }
import server/scenarios { TestClient, checkpoint, move_clock, wait }
import ../dogs { book }
import ../main { march, play, wait_until }
import ../people { invited }
import ../session { Details }
import ../sessions { portraits, sheet_of }
import ../sheet { Turn }
import ../stages { Move, call_at, make_move, making }
import ./cast { Cast, locked }
import ./screens { cue, lines, open_session }

with scenarios, test_tabs

// Pat has just started at 10:00, with Rex, Moss and Pip. Also returns Quin, and the id of Quin's
// noon session, which is locked.
fn with_noon_to_come() -> (Cast, TestClient, Text) {
  (cast, (quin, _)) = (locked("Rex Moss Pip"), invited("quin", :photographer))
  seniors = Details { ..portraits(starts: march(1, "12:00")), title: "Seniors" }
  noon = quin.send(Server.sessions.post(seniors))
  book(cast.cy, noon, "Ivy")
  make_move(quin, noon, :lock)
  call_at(cast.pat, cast.id, "10:00")
  (cast, quin, noon)
}

test "whoever is in charge ends a shoot in one step, and can go back to where it was" {
  play(() => {
    (Cast { pat, ann, bo, id, .. }, _, _) = with_noon_to_come()
    call_at(pat, id, "10:12")
    wait_until(march(1, "10:14"))
    (camera, anns, bos) = (open_session(pat, id), open_session(ann, id), open_session(bo, id))
    shown = sheet_of(pat, id)
    camera.click("End the shoot now")
    camera.click("Keep going")
    expect sheet_of(pat, id) == shown

    camera.click("End the shoot now")
    camera.click("End it")
    wait(3s)
    expect anns.is_visible("This session has finished.") and cue(anns) == "" and cue(bos) == ""
    expect lines(anns) == ["Done Rex", "Done Moss", "Not called Pip"]

    wait_until(march(1, "10:15"))
    camera.click("Go back to the shoot")
    wait(3s)
    expect lines(anns) == ["Done Rex", "Now Moss", "10:22 AM Pip"]
    expect sheet_of(pat, id).rows == shown.rows
  })
}

test "a photographer who is held up by a forgotten shoot is led to it, ends it, and starts" {
  play(() => {
    (Cast { bo, .. }, quin, noon) = with_noon_to_come()
    wait_until(march(1, "11:55"))
    (camera, phone) = (open_session(quin, noon), bo.open_tab("/"))
    expect cue(phone).starts_with("Fetch Moss from kennel B4 now")
      and camera.is_disabled("Start the shoot")
    expect camera.texts(css(".panel hgroup p"))
      == ["“Portraits” is still under way, but its last dog's slot is over, so you can end it."]

    camera.click("Go to that shoot")
    camera.click("End the shoot now")
    camera.click("End it")
    wait(3s)
    expect cue(phone) == ""
    camera.visit("/sessions/{noon}")
    camera.click("Start the shoot")
    expect sheet_of(quin, noon).status is :under_way
  })
}

test "another photographer may end a shoot once its last dog's slot is over, and do no more" {
  play(() => {
    (Cast { pat, bo, id, .. }, quin, _) = with_noon_to_come()
    over_at = sheet_of(pat, id).rows[2].starts + 10m
    expect march(1, "10:30") <= over_at < march(1, "10:30") + 1s
    wait_until(over_at - 1s)
    expect_only(quin, id, [])
    wait_until(over_at)
    expect_only(bo, id, [])
    expect_only(quin, id, [:end])

    make_move(quin, id, :end)
    expect_only(quin, id, [])
    make_move(pat, id, :back)
    expect sheet_of(pat, id).rows[0].turn is :current
  })
}

fn expect_only(person: TestClient, id: Str, offered: List<Move>) {
  expect sheet_of(person, id).moves == offered
  for move in Move.all.filter(it => not offered.has(it)) {
    expect person.send(making(person, id, move, is_confirmed: true)) fails e
      and e.kind is :forbidden
  }
}

test "a session isn't led to another's shoot while it's too early to start anyway" {
  play(() => {
    (Cast { id, .. }, quin, noon) = with_noon_to_come()
    expect sheet_of(quin, noon).shoot_in_the_way is none
    wait_until(march(1, "11:00"))
    expect sheet_of(quin, noon).shoot_in_the_way == id
  })
}

test "a shoot isn't ended if a slot is called while the question is up" {
  play(() => {
    (Cast { pat, id, .. }, quin, _) = with_noon_to_come()
    wait_until(march(1, "11:00"))
    (camera, quins) = (open_session(pat, id), open_session(quin, id))
    for tab in [copy camera, copy quins] { tab.click("End the shoot now") }
    make_move(pat, id, :next)
    wait(3s)
    expect quins.has_text(css("body"), "This page changed before you could answer")
    camera.click("End it")
    wait(3s)
    expect sheet_of(pat, id).rows[1].turn is :current
  })
}

test "when a late call races with another photographer's end, only one of them happens" {
  play(() => {
    (Cast { pat, id, .. }, quin, _) = with_noon_to_come()
    wait_until(march(1, "11:00"))
    (calling, ending) = (making(pat, id, :next), making(quin, id, :end))
    simulate(only: [], () => {
      replies = tasks.map_index(2, i => if i == 0 {
        pat.post_call(calling)
      } else {
        quin.post_call(ending)
      })

      is_ended = replies[1].status() == 200
      expect (replies[0].status() == 200) != is_ended
      expect sheet_of(pat, id).rows.map(row => row.turn)
        == if is_ended { [Turn.done, :later, :later] } else { [Turn.done, :current, :next] }
    })
  })
}

type Minutes = Int where 0 <= it <= 45
type Step = call | make(Move) | pause(Minutes)
type Steps = List<Step> where it.size <= 8

test "wherever a shoot is left, another photographer can end it just when its dogs' time is up" (
  steps: Steps,
  left_for: Minutes,
) {
  set_time_limit(5m)
  play(() => {
    (Cast { pat, bo, id, .. }, quin, _) = with_noon_to_come()
    for step in steps + [:pause(left_for)] {
      match step {
        :call => make_if_offered(pat, id, :next)
        :make(move) => make_if_offered(pat, id, move)

        // The extra second keeps a test that takes a moment clear of a slot's very end.
        :pause(minutes) => move_clock(1m * minutes + 1s)
      }
    }

    left = sheet_of(bo, id)
    is_forgotten = left.status is :under_way
      and left.stage is :shooting(call)
      and checkpoint().at >= (call.at + 10m * (3 - call.slot)).ms()
    offered = sheet_of(quin, id).moves
    expect offered.size == Int(is_forgotten)
    for move in Move.all {
      expect make_move(bo, id, move) fails e and e.kind is :forbidden
      if not offered.has(move) { expect make_move(quin, id, move) fails _ }
    }

    expect sheet_of(bo, id).version == left.version
    move = offered.first() else return
    make_move(quin, id, move)
    ended = sheet_of(bo, id)
    expect ended.stage is :finished and sheet_of(quin, id).moves == []
    expect ended.rows.map(row => row.turn)
      == left.rows.map(row => if row.turn is :done | :current { Turn.done } else { :later })
  })
}

fn make_if_offered(person: TestClient, id: Str, move: Move) {
  if sheet_of(person, id).moves.has(move) { make_move(person, id, move) }
}
