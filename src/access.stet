// Who may do what. Queries and mutations ask these functions, and get their sessions from them.
// Stet makes two more tests. An export that takes `Staff` refuses handlers, and its accounts limit
// whose account a caller changes, as the top of people.stet says.
import calls
import server/backend { Staff, User }
import ./roles { Role }
import ./session { Dog, Session, Stage }
import ./state { State }

// Everyone who is signed in may see every session. These are in order of their start.
pub fn sessions_from(db: State, _user: User, earliest: Moment) -> List<(Text, Session)> {
  claim every found in result { db.sessions.row(found.0) == found.1 }

  db.sessions.all_by(it => it.starts).from(earliest).map(row => (row.key(), row.value()))
}

pub fn session(db: State, _user: User, id: Str) -> Session {
  db.sessions.get(id) else fail calls.not_found("There's no such session.")
}

// Someone who is no longer a photographer stops being in charge of their old sessions.
pub fn is_in_charge(user: User, saved: Session) -> Bool {
  user.role >= Role.coordinator.rank()
    or (user.role >= Role.photographer.rank() and saved.photographer_id == user.id)
}

pub fn session_to_run(db: State, user: User, id: Str) -> Session {
  saved = session(db, user, id)
  if not is_in_charge(user, saved) {
    fail calls.forbidden("Only this session's photographer can do that.")
  }

  saved
}

// A forgotten shoot holds up the next one, so any photographer may end it.
pub fn may_end(user: User, saved: Session, now: Moment) -> Bool {
  is_in_charge(user, saved) or (user.role >= Role.photographer.rank() and saved.is_overdue(now))
}

pub fn session_to_end(db: State, user: User, id: Str, now: Moment) -> Session {
  saved = session(db, user, id)
  if not may_end(user, saved, now) {
    fail calls.forbidden(
      "Only this session's photographer can end it, or another once its last dog's slot is over."
    )
  }

  saved
}

// ## Changing a session
// Each `refusal` says why something isn't allowed, or is none if it is. The queries ask these too,
// so the page offers only what the server would accept.

// A session's dogs and details can only change while it's open.
pub table not_open_refusal(stage: Stage) -> Str? {
  :open        => none
  :locked      => "The photographer has locked the running order."
  :shooting(_) => "The shoot has started, so the running order is locked."
  :finished    => "This session has finished."
  :canceled    => "This session has been canceled."
}

pub fn booking_refusal(saved: Session, now: Moment) -> Str? {
  if not_open_refusal(saved.stage) is some(reason) { return reason }
  if now >= saved.details.starts { return "Bookings closed at this session's start time." }
  none
}

pub fn change_refusal(user: User, saved: Session, dog: Dog, now: Moment) -> Str? {
  if dog.handler_id != user.id { return "Only this dog's handler can do that." }
  booking_refusal(saved, now)
}

// The photographer can take out any dog, even after the start time, as when a handler hasn't come.
pub fn removal_refusal(user: User, saved: Session, dog: Dog, now: Moment) -> Str? {
  if is_in_charge(user, saved) { return not_open_refusal(saved.stage) }
  change_refusal(user, saved, dog, now)
}

// This too is allowed after the start time, and it's the only way to change someone else's dog.
pub fn hand_over_refusal(user: User, saved: Session) -> Str? {
  if not is_in_charge(user, saved) { return "Only this session's photographer can do that." }
  not_open_refusal(saved.stage)
}

pub fn enforce(refusal: Str?) {
  if refusal is some(reason) { fail calls.forbidden(reason) }
}

// ## Accounts

pub fn may_post_and_invite(user: User) -> Bool { user.role >= Role.photographer.rank() }
pub fn is_coordinator(user: User) -> Bool { user.role >= Role.coordinator.rank() }

pub fn check_may_invite(caller: Staff, role: Role) { check_at_least(caller, role.invited_by()) }
pub fn check_may_give_roles(caller: Staff) { check_at_least(caller, :coordinator) }

fn check_at_least(caller: Staff, least: Role) {
  if caller.role < least.rank() { fail calls.forbidden("You aren't allowed to do that.") }
}

// This only decides what People offers. It mirrors the test that Stet's accounts make.
pub fn may_change_account(caller: Staff, id: Str, rank: Int) -> Bool {
  rank < caller.role
    or (rank == caller.role and caller.role >= Role.coordinator.rank() and id != caller.id)
}
