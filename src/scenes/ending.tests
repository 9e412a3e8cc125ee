// Ending a shoot in one step, by whoever is in charge or by a photographer who finds it forgotten.
import test_tabs { css }
import server/scenarios { TestClient, wait }
import ../account { joined }
import ../dogs { book }
import ../main { play }
import ../people { invited }
import ../session { Details }
import ../sessions { march, portraits, posted, sheet_of }
import ../stages { make_move, wait_until }
import ./shooting { cue }

with scenarios, test_tabs

data Day {
  pat: TestClient,
  quin: TestClient,
  ann: TestClient,
  bo: TestClient,
  id: Text,
  noon: Text,
}

// Pat has just started at 10:00, with Ann's Rex, Bo's Moss and Ann's Pip. Quin's noon session is
// locked.
fn started() -> Day {
  (pat, id) = posted(portraits(starts: march(1, "10:00")))
  ((quin, _), ann, bo) = (invited("quin", :photographer), joined("ann"), joined("bo"))
  book(ann, id, "Rex")
  book(bo, id, "Moss")
  book(ann, id, "Pip")
  seniors = Details { ..portraits(starts: march(1, "12:00")), title: "Seniors" }
  noon = quin.send(Server.sessions.post(seniors))
  book(joined("cy"), noon, "Ivy")
  make_move(quin, noon, :lock)
  make_move(pat, id, :lock)
  wait_until(march(1, "10:00"))
  make_move(pat, id, :next)
  Day { pat, quin, ann, bo, id, noon }
}

test "a photographer who is held up by a forgotten shoot is led to it, ends it, and starts" {
  play(() => {
    Day { quin, bo, noon, .. } = started()
    wait_until(march(1, "11:55"))
    (camera, phone) = (quin.open_tab("/sessions/{noon}"), bo.open_tab("/"))
    expect cue(phone).starts_with("Fetch Moss now") and camera.is_disabled("Start the shoot")
    expect camera.texts(css(".panel hgroup p"))
      == ["“Portraits” is still under way, but its last dog's slot is over, so you can end it."]

    camera.click("Go to that shoot")
    camera.click("End the shoot now")
    camera.click("End it")
    wait(3s)
    expect cue(phone) == ""
    camera.visit("/sessions/{noon}")
    camera.click("Start the shoot")
    expect sheet_of(quin, noon).status is :under_way
  })
}
