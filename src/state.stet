// What the server saves, and the rules that it follows. Rows are held in memory, and each change is
// synced to a log on disk before the reply is sent.
import server/members
import server/saved_state
import server/store
import ./roles { Role }
import ./session { Session }

// A form shows the message that follows each `where`.
pub type UserName = Text
  where not it.is_blank() and it.char_count() <= 100, "Enter a name of up to 100 characters."

// Everyone who is signed in may see all of these rows, so none is private. Email addresses are kept
// with the accounts, and not here.
pub type State {
  pub names: store.Table<Text, UserName> = store.Table(),  // by user id
  // by id
  pub sessions: store.Table<Text, Session, store.InMemory, SessionIndexes> = store.Table(),
}

pub data SessionIndexes { starts: store.Index<Moment> }

pub SessionIndexes is store.Indexes<Text, Session> {
  fn add_keys(edit self, _id: Text, session: Session) { @starts.add(session.details.starts) }
}

pub State is store.Tables

pub const database = saved_state.Database<State>.new()

// Users sign in with an email address that they've shown is theirs. Their session is in a cookie.
pub const store_options: saved_state.Options = saved_state.Options {
  members: members.Options {
    token_transport: :cookie,
    names: :confirmed_emails,
    // This lets one coordinator remove another who has left.
    top_role: Role.coordinator.rank(),
  },
}

pub State is saved_state.Stored {
  keeps_members = true
  keeps_jobs = true
  staff_role = Role.photographer.rank()  // The lowest rank for an export that takes `Staff`.

  // This runs after every change, whichever mutation, job or sign-up made it. If a rule is broken,
  // nothing is saved.
  fn rules(before: State, after: State, edit tx: saved_state.Tx) {
    State { names, sessions } = after

    only_own_name = names.all_changes(before.names, (member_id, _, _) => member_id == tx.user_id)
    tx.guard_rule(
      "only staff can set someone else's name",
      only_own_name or tx.role >= Role.photographer.rank(),
    )

    is_photographer = tx.role >= Role.photographer.rank()
    posted_by_photographer = sessions.all_new_values(
      before.sessions,
      session => session.photographer_id,
      id => id == tx.user_id and is_photographer,
    )
    tx.guard_rule("only a photographer posts a session, in their own name", posted_by_photographer)

    only_own_dogs = sessions.all_changes(before.sessions, (_, old_session, new_session) => {
      (old_dogs, new_dogs) = (old_session?.dogs else [], new_session?.dogs else [])
      new_dogs.all(dog => dog.handler_id == tx.user_id or old_dogs.has(dog))
    })

    tx.guard_rule("nobody books or changes a dog in someone else's name", only_own_dogs)

    nobody_is_bumped = sessions.all_changes(before.sessions, (_, old_session, new_session) => {
      previous = old_session else return true
      current = new_session else return false
      is_in_charge(tx, previous)
        or previous.dogs.all(dog => dog.handler_id == tx.user_id or current.dogs.has(dog))
    })

    tx.guard_rule("only its handler or the photographer takes a dog out", nobody_is_bumped)

    booked_in_time = sessions.all_changes(before.sessions, (_, old_session, new_session) => {
      previous = old_session else return true
      is_in_charge(tx, previous) or tx.now < previous.details.starts or new_session == previous
    })

    tx.guard_rule("handlers can't alter a session after its start time", booked_in_time)
  }
}

// This is written apart from access.stet's, so that one slip can't change both.
fn is_in_charge(tx: saved_state.Tx, session: Session) -> Bool {
  is_theirs = session.photographer_id == tx.user_id and tx.role >= Role.photographer.rank()
  is_theirs or tx.role >= Role.coordinator.rank()
}
