import server/access_test { Customer }
import server/scenarios { TestClient, anonymous }
import server/two_worlds
import ./account { joined, signed_in }
import ./aside { take_step }
import ./dogs { book, remove_dog, rename_dog, seen_dog }
import ./main { march, play }
import ./people { invited }
import ./sessions { change_to, portraits }
import ./stages { Move, make_move }

// This fails if a user can see or change what's another's, or use what their role may not. It finds
// each export by itself. What the app is meant to share is listed here.
test "each route keeps users apart" with scenarios {
  set_time_limit(5m)
  access_test.run(play, set_up_users, [
    :shared("/_calls/account/join"),
    :shared("/_calls/reset/*"),
    :shared("/_calls/sessions/upcoming"),
    :shared("/_calls/sessions/past"),
    :shared("/_calls/sessions/get"),
    :shared("/_calls/dogs/reserve"),
  ])
}

// The test above lets a `:shared` route send anything. This one plays a scene twice, changing only
// a secret, and fails if any route then sends an outsider something different.
test "only a photographer or a coordinator can tell what someone's email address is"
    with scenarios {
  set_time_limit(5m)
  two_worlds.run(play, worlds => {
    (coordinator, (bo, _)) = (signed_in("coordinator"), invited("bo"))
    _ = worlds.secretly_either(
      owner: coordinator,
      outsiders: [bo, anonymous()],
      () => coordinator.post_call(Server.people.invite("Ann", "ann@example.com", :handler)),
      () => coordinator.post_call(Server.people.invite("Ann", "amy@example.com", :handler)),
    )
  })
}

// List what a lower role may use after `except`, so that a route that's added later is refused too.
const only_for_coordinators = """
  /_calls/people/* except /_calls/people/list /_calls/people/invite /_calls/people/withdraw
  /_calls/people/set_disabled
  """

// This is called for each of two users, on one server. If the test can't make an export work, it
// prints a line to add here, and a release waits for that.
fn set_up_users(name: Str) -> Customer {
  (user, signed_out, coordinator) = (joined(name), joined("old-{name}"), signed_in("coordinator"))
  expect signed_out.post("/_calls/sign_out", "").status() == 204
  ((clerk, clerk_id), (leaver, leaver_id)) =
    (invited("clerk-{name}", :photographer), invited("left-{name}", :photographer))

  // The later session is started first, since it can't start once one is posted ahead of it.
  (day, clock) = if name == access_test.names[0] { (6, "09:50") } else { (7, "09:20") }
  plan_session(leaver, user, march(day, "10:00"))
  id = start_session(clerk, user, march(1, clock))
  clerk.send(Server.dogs.hand_over(id, seen_dog(clerk, id, "Moss"), clerk_id))
  Customer {
    people: [user],
    staff: [copy coordinator, copy clerk],  // They may see every user's data.
    staff_only: [
      "/_calls/people/*", "/_calls/sessions/post", "/_calls/sessions/change", "/_calls/stages/make",
      "/_calls/aside/make", "/_calls/dogs/hand_over", "/_calls/dogs/candidates",
    ],
    refused: [(signed_out, "/_calls/account/my_name"), (clerk, only_for_coordinators)],
    leavers: [(leaver, coordinator.new_call(Server.people.set_disabled(leaver_id, true)))],
  }
}

fn plan_session(photographer: TestClient, handler: TestClient, starts: Moment) {
  id = photographer.send(Server.sessions.post(portraits(starts: starts)))
  change_to(photographer, id, portraits(slots: 8, starts: starts))
  book(handler, id, "Rex Pip Ivy")
  rename_dog(handler, id, "Rex", "Rexy")
  remove_dog(handler, id, "Pip")
  remove_dog(photographer, id, "Ivy")
}

fn start_session(photographer: TestClient, handler: TestClient, starts: Moment) -> Text {
  id = photographer.send(Server.sessions.post(portraits(slots: 1, starts: starts)))
  book(handler, id, "Moss")
  for move in [Move.lock, :next] { make_move(photographer, id, move) }
  take_step(photographer, id, :set_aside, "Moss")
  for move in [Move.end, :back, :back, :back, :unlock] { make_move(photographer, id, move) }
  id
}
