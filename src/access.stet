// Who may do what. Queries and mutations get their rows from these functions, and don't test the
// user themselves.
import server/backend { User }
import ./session { Session }
import ./state { State }

// Everyone who is signed in may see every session. These are in order of their start.
pub fn sessions_from(db: State, _user: User, earliest: Moment) -> List<(Text, Session)> {
  db.sessions.all_by(it => it.starts).from(earliest).map(row => (row.key(), row.value()))
}
