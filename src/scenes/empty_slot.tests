// An empty slot is a handler's time to fetch their next dog.
import test_tabs
import server/scenarios { TestClient, wait }
import ../account { joined }
import ../dogs { book }
import ../main { play }
import ../sessions { march, portraits, posted }
import ../stages { make_move }
import ./shooting { cue }

with scenarios, test_tabs

// Returns Pat, Ann and a session at 10:00, whose locked order is Rex, an empty slot and Pip.
fn rex_and_pip() -> (TestClient, TestClient, Text) {
  ((pat, id), ann) = (posted(portraits(starts: march(1, "10:00"))), joined("ann"))
  book(ann, id, "Rex Pip")
  make_move(pat, id, :lock)
  (pat, ann, id)
}

test "two quick presses don't give a handler two dogs in a row" {
  play(() => {
    (pat, ann, id) = rex_and_pip()
    make_move(pat, id, :next)
    (camera, phone) = (pat.open_tab("/sessions/{id}"), ann.open_tab("/"))
    camera.click("Start the empty slot")
    wait(1s)
    camera.click("Next dog, please")
    wait(3s)
    expect cue(phone).starts_with("Fetch Pip now")
  })
}
