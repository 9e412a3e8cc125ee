// The moves by which a photographer takes a session from one stage to another.
import calls { Seen }
import server/backend { User }
import ./access
import ./session { Session, Stage }
import ./state { State }

pub type Move = lock | unlock | cancel

// Names a session as it was shown. Its revision goes up with every change.
pub data Version { id: Text, revision: Int }

// Nobody locks an order that they haven't seen, and a move that arrives late can't undo a newer
// one.
export mutation make(user: User, edit db: State, seen: Seen<Version>, move: Move) {
  id = seen.value.id
  saved = access.session_to_run(db, user, id)
  seen.check_unchanged(Version { id, revision: saved.revision })
  if refusal(saved, move) is some(reason) { fail calls.invalid(reason) }
  db.save(id, Session { ..saved, stage: stage_after(move) })
}

pub fn refusal(saved: Session, move: Move) -> Str? {
  if stage_refusal(saved.stage, move) is some(reason) { return reason }
  if move is :lock and saved.dogs.is_empty() { return "There are no dogs to put in order yet." }
  none
}

table stage_refusal(stage: Stage, move: Move) -> Str? {
  :canceled | _       => "This session has been canceled."
  :open     | :unlock => "The order isn't locked."
  :locked   | :lock   => "The order is already locked."
  _         | _       => none
}

table stage_after(move: Move) -> Stage {
  :lock   => :locked
  :unlock => :open
  :cancel => :canceled
}
