// What the server saves, and the rules that it follows. Rows are held in memory, and each change is
// synced to a log on disk before the reply is sent.
import server/members
import server/saved_state
import server/store
import ./roles { Role }
import ./session { Session }

// A form shows the message that follows each `where`.
pub type UserName = Text
  where not it.is_blank() and it.char_count() <= 100, "Enter a name of up to 100 characters."

// Everyone who is signed in may see all of these rows, so none is private. Email addresses are kept
// with the accounts, and not here.
pub type State {
  pub names: store.Table<Text, UserName> = store.Table(),  // by user id
  // by id
  pub sessions: store.Table<Text, Session, store.InMemory, SessionIndexes> = store.Table(),
}

pub data SessionIndexes { starts: store.Index<Moment> }

pub SessionIndexes is store.Indexes<Text, Session> {
  fn add_keys(edit self, _id: Text, session: Session) { @starts.add(session.details.starts) }
}

pub State is store.Tables

pub const database = saved_state.Database<State>.new()

// Users sign in with an email address that they've shown is theirs. Their session is in a cookie.
pub const store_options: saved_state.Options = saved_state.Options {
  members: members.Options {
    token_transport: :cookie,
    names: :confirmed_emails,
    // This lets one coordinator remove another who has left.
    top_role: Role.coordinator.rank(),
  },
}

pub State is saved_state.Stored {
  keeps_members = true
  keeps_jobs = true
  staff_role = Role.photographer.rank()  // The lowest rank for an export that takes `Staff`.

  // This runs after every change, whichever mutation, job or sign-up made it. If a rule is broken,
  // nothing is saved.
  fn rules(before: State, after: State, edit tx: saved_state.Tx) {
    State { names, sessions } = after

    only_own_name = names.all_changes(before.names, (member_id, _, _) => member_id == tx.user_id)
    tx.guard_rule(
      "only staff can set someone else's name",
      only_own_name or tx.role >= Role.photographer.rank(),
    )

    is_photographer = tx.role >= Role.photographer.rank()
    posted_by_photographer = sessions.all_new_values(
      before.sessions,
      session => session.photographer_id,
      id => id == tx.user_id and is_photographer,
    )
    tx.guard_rule("only a photographer posts a session, in their own name", posted_by_photographer)
  }
}
