// The moves by which a photographer takes a session from one stage to another.
import calls { Seen }
import server/backend { Tx, User }
import ./access
import ./news
import ./order
import ./session { Call, Session, Stage }
import ./state { State }

// `next` starts the shoot, calls each slot and then finishes, and `back` undoes any of those.
pub type Move = lock | unlock | next | back | cancel

// Names a session as it was shown. Its revision goes up with every change.
pub data Version { id: Text, revision: Int }

// Nobody locks an order that they haven't seen, and a move that arrives late can't undo a newer
// one.
export mutation make(user: User, edit db: State, edit tx: Tx, seen: Seen<Version>, move: Move) {
  id = seen.value.id
  saved = access.session_to_run(db, user, id)
  seen.check_unchanged(Version { id, revision: saved.revision })
  if refusal(saved, move, tx.now) is some(reason) { fail calls.invalid(reason) }
  db.save(id, Session { ..saved, stage: stage_after(saved, move, tx.now) })
  if move is :lock { news.tell(edit tx, saved.handler_ids(), id, :locked) }
  if move is :cancel { news.tell(edit tx, saved.handler_ids(), id, :canceled) }
}

pub fn refusal(saved: Session, move: Move, now: Moment) -> Str? {
  // The photographer locks the running order before starting.
  claim if saved.stage is :open and move is :next { result is not none }

  if stage_refusal(saved.stage, move) is some(reason) { return reason }
  if move is :lock and saved.dogs.is_empty() { return "There are no dogs to put in order yet." }

  // A stray press days before or after the session would send handlers to the kennels.
  if move is :lock | :next | :back and saved.has_lapsed(now) { return "This session is over." }
  if move is :next and saved.stage is :locked and now < saved.details.starts - 1h {
    return "The shoot can start from an hour before its time."
  }

  none
}

table stage_refusal(stage: Stage, move: Move) -> Str? {
  :canceled    | _                => "This session has been canceled."
  :open        | :lock or :cancel => none
  :open        | _                => "The order isn't locked yet."
  :locked      | :lock            => "The order is already locked."
  :locked      | :back            => "The shoot hasn't started."
  :locked      | _                => none
  :shooting(_) | :next or :back   => none
  :shooting(_) | _                => "The shoot has started."
  :finished    | :back            => none
  :finished    | _                => "This session has finished."
}

fn stage_after(saved: Session, move: Move, now: Moment) -> Stage {
  length = order.slots_needed(saved.dogs)
  current = match saved.stage {
    :shooting(call) => Int(call.slot)
    :finished => length
    else => -1
  }

  match move {
    :lock => :locked
    :unlock => :open
    :next => stage_at(current + 1, length, now)
    :back => stage_at(current - 1, length, now)
    :cancel => :canceled
  }
}

fn stage_at(slot: Int, length: Int, now: Moment) -> Stage {
  if slot < 0 { return :locked }
  if slot >= length { return :finished }
  :shooting(Call { slot, at: now })
}
