// Posting sessions, and listing them.
import calls
import server/backend { Now, Staff, Tx, User }
import ./access
import ./session { Details, Session }
import ./sheet
import ./sheet { Sheet }
import ./state { State }

export query upcoming(user: User, db: State, now: Now) -> List<Sheet> {
  access.sessions_from(db, user, now).map(((id, saved)) => sheet.of(db, user, now, id, saved))
}

export query get(user: User, db: State, now: Now, id: Text) -> Sheet {
  sheet.of(db, user, now, id, access.session(db, user, id))
}

// Returns the new session's id.
export mutation post(_: Staff, edit db: State, edit tx: Tx, details: Details) -> Text {
  check_start(details.starts, tx.now)
  id = tx.new_id()
  db.sessions.insert(id, Session { photographer_id: tx.user_id, details })
  id
}

// A start that's years away is far more likely to be a slip than a plan.
fn check_start(starts: Moment, now: Moment) {
  if starts <= now {
    fail calls.invalid("That time has already passed.", field: "starts")
  }

  if starts > now + 24h * 366 {
    fail calls.invalid("Choose a day within a year.", field: "starts")
  }
}
