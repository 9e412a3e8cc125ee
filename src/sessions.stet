// Listing sessions, posting them and changing their details.
import calls { Edit }
import fields
import server/backend { Now, Staff, Tx, User }
import ./access
import ./account
import ./news
import ./order { Slot }
import ./session { Details, Session, longest_session, overrun }
import ./sheet
import ./sheet { Sheet, Status }
import ./state { State }

// A canceled session stays on the list for those who had dogs in it, so that they don't turn up.
export query upcoming(user: User, db: State, now: Now) -> List<Sheet> {
  claim succeeds and every shown in result {
    db.sessions.row(shown.id) is some(saved) and sheet.is_true_to(shown, saved, user.id)
  }

  // A shoot that runs late can outlast the longest plan.
  shoot_starts = db.shoot_under_way(now)?.details.starts else now
  access.sessions_from(db, user, min(shoot_starts, now - longest_session - overrun))
    .filter(((_, saved)) => not saved.is_over(now))
    .map(((id, saved)) => sheet.of(db, user, now, id, saved))
    .filter(it => it.status is not :canceled or it.rows.any(row => row.booking?.is_mine == true))
}

pub data PastSession {
  key id: Text,
  title: Text,
  starts: Moment,
  photographer: Text,
  dogs: Text,
  status: Status,
}

pub PastSession is fields.Fields

// The latest comes first.
export query past(user: User, db: State, now: Now) -> List<PastSession> {
  var found = List<PastSession>()
  for (id, saved) in access.sessions_from(db, user, Moment.epoch()).reversed() {
    status = sheet.status_of(saved, now)
    if status is not :over | :canceled { continue }
    found.push(PastSession {
      id,
      title: saved.details.title,
      starts: saved.details.starts,
      photographer: account.name_of(db, saved.photographer_id),
      dogs: marked_names(saved).join(", "),
      status,
    })
  }

  found
}

// If a shoot was started, this says which of its dogs still need a portrait.
fn marked_names(saved: Session) -> List<Text> {
  not_called: List<Slot> = match saved.latest_call() {
    some(call) if call.slot + 1 < saved.slots_used() => saved.running_order()[call.slot + 1..]
    else => []
  }

  set_aside = saved.set_aside()
  saved.dogs.map(dog => {
    if set_aside.has(dog) { return "{dog.profile.name} (set aside)" }
    if not_called.has(dog) { "{dog.profile.name} (not called)" } else { Text(dog.profile.name) }
  })
}

export query get(user: User, db: State, now: Now, id: Text) -> Sheet {
  claim succeeds == (db.sessions.row(id) is not none)
  claim if succeeds and db.sessions.row(id) is some(saved) {
    sheet.is_true_to(result, saved, user.id)
  }

  sheet.of(db, user, now, id, access.session(db, user, id))
}

// Returns the new session's id.
export mutation post(_: Staff, edit db: State, edit tx: Tx, details: Details) -> Text {
  check_start(details.starts, tx.now)
  id = tx.new_id()
  check_no_clash(db, id, details)
  db.sessions.insert(id, Session { photographer_id: tx.user_id, details })
  id
}

export mutation change(
  user: User,
  edit db: State,
  edit tx: Tx,
  id: Text,
  change: Edit<Details>,
) -> Details {
  saved = access.session_to_run(db, user, id)
  access.enforce(access.not_open_refusal(saved.stage))
  details = change.over(saved.details)
  if details.starts != saved.details.starts { check_start(details.starts, tx.now) }
  check_no_clash(db, id, details)
  needed = order.slots_needed(saved.dogs)
  if details.slot_count < needed {
    fail calls.invalid("The dogs that are booked need {needed} slots.", field: "slot_count")
  }

  db.save(id, Session { ..saved, details })
  if has_moved(saved.details, details) { news.tell(edit tx, saved.handler_ids(), id, :moved) }
  details
}

fn has_moved(was: Details, now: Details) -> Bool {
  was.starts != now.starts or was.slot_minutes != now.slot_minutes or was.place != now.place
}

fn check_no_clash(db: State, id: Str, details: Details) {
  other = db.clash(id, details) else return
  fail calls.invalid(
    "That clashes with “{other.title}”. Leave a slot between sessions, to fetch the first dog.",
    field: "starts",
  )
}

// A start that's years away is far more likely to be a slip than a plan.
fn check_start(starts: Moment, now: Moment) {
  if starts <= now {
    fail calls.invalid("That time has already passed.", field: "starts")
  }

  if starts > now + 24h * 366 {
    fail calls.invalid("Choose a day within a year.", field: "starts")
  }
}
