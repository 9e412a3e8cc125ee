// What the server saves, and the rules that it follows. Rows are held in memory, and each change is
// synced to a log on disk before the reply is sent.
import server/members
import server/saved_state
import server/store
import ./roles { Role }
import ./rules
import ./session { Details, Session, longest_session }

// A form shows the message that follows each `where`.
pub type UserName = Text
  where not it.is_blank() and it.char_count() <= 100, "Enter a name of up to 100 characters."

// Everyone who is signed in may see all the names and sessions, and no query reads `inviters`, so
// no table needs private rows. Email addresses are kept with the accounts, and not here.
pub type State {
  pub names: store.Table<Text, UserName> = store.Table(),  // by user id
  // by id
  pub sessions: store.Table<Text, Session, store.InMemory, SessionIndexes> = store.Table(),
  // The id of whoever last invited each person, by that person's id. Earlier releases saved none.
  pub inviters: store.Table<Text, Text> = store.Table(),
}

pub data SessionIndexes { starts: store.Index<Moment>, shoot_lapses: store.Index<Moment> }

pub SessionIndexes is store.Indexes<Text, Session> {
  fn add_keys(edit self, _id: Text, session: Session) {
    @starts.add(session.details.starts)
    if session.stage is :shooting(_) { @shoot_lapses.add(session.lapses()) }
  }
}

pub State is store.Tables

pub fn State.save(edit self, id: Str, changed: Session) {
  @sessions.put(id, Session { ..changed, revision: changed.revision + 1 })
}

// Finds another session that needs the backdrop at some of the same time as `details`.
pub fn State.clash(self, id: Str, details: Details) -> Details? {
  claim (result is none) == every other_id: Text {
    if other_id != id and @sessions.row(other_id) is some(other) and other.stage is not :canceled {
      rules.leaves_time_for(other.details, details) or rules.leaves_time_for(details, other.details)
    }
  }

  (earliest, latest) = (details.starts - longest_session, details.starts + longest_session)

  // No session that starts outside those times is long enough to matter.
  prove every other: Details {
    if other.starts < earliest { rules.leaves_time_for(other, details) }
  }

  prove every other: Details {
    if other.starts > latest { rules.leaves_time_for(details, other) }
  }

  for row in @sessions.all_by(it => it.starts).from(earliest).through(latest) {
    other = row.value()
    if row.key() == id or other.stage is :canceled { continue }
    if other.details.overlaps(details) { return other.details }
  }

  none
}

// Finds another session whose shoot has the backdrop now, whatever time it was planned for.
// Returns it with its id.
pub fn State.other_shoot(self, id: Str, now: Moment) -> (Text, Session)? {
  claim (result is none) == every other_id: Text {
    if other_id != id and @sessions.row(other_id) is some(other) { not other.is_under_way(now) }
  }

  for row in @sessions.all_by(it => it.shoot_lapses).from(now) {
    if row.key() != id { return (row.key(), row.value()) }
  }

  none
}

// No session has an empty id, so this search leaves none out.
pub fn State.shoot_under_way(self, now: Moment) -> Session? { @other_shoot("", now)?.1 }

// Finds a session that's planned before `details`, hasn't been shot, and still has time left.
pub fn State.due_before(self, details: Details, now: Moment) -> Details? {
  for row in @sessions.all_by(it => it.starts).from(now - longest_session).before(details.starts) {
    other = row.value()
    if other.stage is :open | :locked and now < other.details.ends() { return other.details }
  }

  none
}

pub const database = saved_state.Database<State>.new()

// Users sign in with an email address that they've shown is theirs. Their session is in a cookie.
pub const store_options: saved_state.Options = saved_state.Options {
  members: members.Options {
    token_transport: :cookie,
    names: :confirmed_emails,
    // This lets one coordinator remove another who has left.
    top_role: Role.coordinator.rank(),
  },
}

pub State is saved_state.Stored {
  keeps_members = true
  keeps_jobs = true
  staff_role = Role.photographer.rank()  // The lowest rank for an export that takes `Staff`.

  // This runs after every change, whichever mutation, job or sign-up made it. If a rule is broken,
  // nothing is saved. Each `proved require` has the prover show that no mutation can break a rule.
  // That only works in this function itself, so the groups have headings and aren't functions.
  fn rules(before: State, after: State, edit tx: saved_state.Tx) {
    State { names, sessions, inviters } = after

    // ## The running order

    // This matters most. It's proved of every mutation, and isn't checked again as the server runs.
    // Only the tests that break a rule on purpose skip a proof.
    if not tx.skips_proof {
      proved require keeps_every_order_sound(before, after)
    }

    protects_empty_slots = tx.keeps_rule(
      "an empty slot is only cut short by a call that's confirmed",
      all_edits(before, after, (was, now) => rules.respects_empty_slots(tx, was, now)),
    )
    proved require protects_empty_slots

    leaves_slots_in_use = tx.keeps_rule(
      "a change of order leaves the slots that are done, and the dogs that are posing or being fetched",
      all_edits(before, after, (was, now) => rules.respects_shoots_order(tx, was, now)),
    )
    proved require leaves_slots_in_use

    // ## Who may act

    only_own_name = names.all_changes(before.names, (member_id, _, _) => member_id == tx.user_id)
    tx.guard_rule(
      "only a photographer or a coordinator sets someone else's name",
      only_own_name or tx.role >= Role.photographer.rank(),
    )

    tx.guard_rule(
      "an invitation belongs to whoever sent it last",
      inviters.all_new_values(before.inviters, id => id, id => id == tx.user_id),
    )

    is_posted_by_photographer = tx.keeps_rule(
      "only a photographer posts a session, and it stays theirs",
      sessions.all_changes(before.sessions, (_, was, now) => {
        now is some(saved) and rules.is_posted_properly(tx, was, saved)
      }),
    )
    proved require is_posted_by_photographer

    respects_who_runs_it = tx.keeps_rule(
      "only its photographer or a coordinator runs a session, though another may end an overdue shoot",
      all_edits(before, after, (was, now) => rules.respects_who_runs_it(tx, was, now)),
    )
    proved require respects_who_runs_it

    meets_handlers_deadline = tx.keeps_rule(
      "handlers can't alter a session after its start time",
      all_edits(before, after, (was, now) => rules.is_in_time(tx, was, now)),
    )
    proved require meets_handlers_deadline

    // ## Bookings

    // A hand-over looks like a booking in someone else's name, and like a new booking that isn't
    // last, so the next two rules excuse it. But they alone would let whoever is in charge take the
    // last dog for themselves and change more besides. So the third demands that a dog only changes
    // hands by a hand-over.
    books_only_own_dogs = tx.keeps_rule(
      "nobody books or changes a dog in someone else's name, except by handing it over",
      all_edits(before, after, (was, now) => {
        rules.adds_only_own_dogs(tx, was, now) or rules.is_hand_over(tx, was, now)
      }),
    )
    proved require books_only_own_dogs

    keeps_booking_order = tx.keeps_rule(
      "dogs keep the order in which they were booked",
      all_edits(before, after, (was, now) => {
        rules.keeps_booking_order(was, now) or rules.is_hand_over(tx, was, now)
      }),
    )
    proved require keeps_booking_order

    only_hand_overs_change_hands = tx.keeps_rule(
      "only whoever is in charge of an open session hands a dog over, and that changes nothing else",
      all_edits(before, after, (was, now) => {
        not rules.changes_hands(was, now) or rules.is_hand_over(tx, was, now)
      }),
    )
    proved require only_hand_overs_change_hands

    leaves_other_peoples_dogs = tx.keeps_rule(
      "a handler can't take out or reorder other people's dogs",
      all_edits(before, after, (was, now) => rules.bumps_nobody(tx, was, now)),
    )
    proved require leaves_other_peoples_dogs

    changes_dogs_alone = tx.keeps_rule(
      "a change to a session's details or stage leaves its dogs as they were",
      all_edits(before, after, rules.changes_dogs_alone),
    )
    proved require changes_dogs_alone

    // ## Stages

    leaves_locked_session_alone =
      tx.keeps_rule("nobody alters a locked session", all_edits(before, after, rules.respects_lock))
    proved require leaves_locked_session_alone

    raises_revision = tx.keeps_rule(
      "every change to a session gives it a new revision",
      all_edits(before, after, rules.raises_revision),
    )
    proved require raises_revision

    locks_before_starting = tx.keeps_rule(
      "a shoot starts only once its order is locked",
      all_edits(before, after, rules.locks_before_starting),
    )
    proved require locks_before_starting

    stays_canceled = tx.keeps_rule(
      "a canceled session stays canceled",
      all_edits(before, after, rules.stays_canceled),
    )
    proved require stays_canceled

    never_reopens_a_shoot = tx.keeps_rule(
      "a shoot that's under way or finished isn't reopened or canceled",
      all_edits(before, after, rules.respects_shoot),
    )
    proved require never_reopens_a_shoot

    // ## The backdrop

    has_one_shoot_at_a_time = tx.keeps_rule(
      "a shoot isn't started or resumed while another is under way",
      sessions.all_changes(before.sessions, (id, was, now) => {
        was?.is_under_way(tx.now) == true
          or now?.is_under_way(tx.now) != true
          or after.other_shoot(id, tx.now) is none
      }),
    )
    proved require has_one_shoot_at_a_time

    // The guard below uses the mutations' own search, and this proof doesn't.
    if not tx.skips_proof {
      proved require every id: Text {
        every other_id: Text {
          if before.keeps_apart(id, other_id) { after.keeps_apart(id, other_id) }
        }
      }
    }

    tx.guard_rule("sessions don't overlap", sessions.all_changes(before.sessions, (id, _, now) => {
      saved = now else return true
      saved.stage is :canceled or after.clash(id, saved.details) is none
    }))
  }
}

// Tests each session that was edited, as it was and as it is now. The rule about posting covers
// those that are added, and lets none be removed.
fn all_edits(before: State, after: State, is_allowed: fn(Session, Session) -> Bool) -> Bool {
  after.sessions.all_changes(before.sessions, (_, was, now) => {
    (some(old_session), some(new_session)) = (was, now) else return true
    is_allowed(old_session, new_session)
  })
}

// A running order that was sound still is: no handler has two slots in a row, it fits its session,
// and no booking has two slots. So is each order that going back would restore.
spec fn keeps_every_order_sound(before: State, after: State) -> Bool {
  every id: Text {
    if before.is_valid_at(id) { after.is_valid_at(id) }
  }
}

spec fn State.is_valid_at(self, id: Text) -> Bool {
  if @sessions.row(id) is some(saved) { saved.is_valid() } else { true }
}

spec fn State.keeps_apart(self, id: Text, other_id: Text) -> Bool {
  if id != other_id and @sessions.row(id) is some(one) and @sessions.row(other_id) is some(other) {
    rules.are_apart(one, other)
  } else {
    true
  }
}
