// The moves by which a photographer takes a session from one stage to another.
import calls { Seen }
import server/backend { Tx, User }
import ./access
import ./news
import ./roles { Role }
import ./rules
import ./session { Call, Dog, Session, Stage }
import ./shoot_words
import ./state { State }

// `next` starts the shoot, calls each slot and then finishes. `end` finishes it from any slot, and
// `back` undoes any of those, or a step in aside.stet.
pub type Move = lock | unlock | next | back | end | cancel

// Names a session as it was shown. Its revision goes up with every change.
pub data Version { id: Text, revision: Int }

// Nobody locks an order that they haven't seen, and a move that arrives late can't undo a newer
// one. A call that would cut an empty slot short is refused with the code "unconfirmed", so that
// the page can ask, and send it again.
export mutation make(
  user: User,
  edit db: State,
  edit tx: Tx,
  seen: Seen<Version>,
  move: Move,
  is_confirmed: Bool = false,
) {
  spec found = (old db).sessions.row(seen.value.id)

  // The rule about empty slots goes by what's saved, and this goes by what the caller said.
  claim if succeeds and move is :next and found is some(was) {
    is_confirmed or not rules.is_in_empty_slot(was, old tx.now) or is_in_last_slot(was)
  }

  // The rules would all hold if no shoot could be ended, so this says exactly when one can.
  claim if move is :end and found is some(was) {
    succeeds
      == (seen.value.revision == was.revision
        and was.is_under_way(old tx.now)
        and (access.is_in_charge(user, was)
          or (user.role >= Role.photographer.rank() and was.is_overdue(old tx.now))))
  }

  id = seen.value.id
  saved = if move is :end {
    access.session_to_end(db, user, id, tx.now)
  } else {
    access.session_to_run(db, user, id)
  }

  seen.check_unchanged(Version { id, revision: saved.revision })
  if refusal(db, id, saved, move, tx.now) is some(reason) { fail calls.invalid(reason) }
  if move is :next and not is_confirmed and hurried_dog(saved, tx.now) is some((dog, time_left)) {
    fail calls.invalid(shoot_words.haste_warning(db, dog, time_left)).with_code("unconfirmed")
  }

  moved = after_move(saved, move, tx.now, is_confirmed)

  // No mutation saves calls out of order, but a proof starts from any saved session at all. Without
  // this, it couldn't tell that going back never jumps forward over an empty slot.
  if move is :back and current_slot(moved) > current_slot(saved) {
    panic("calls are saved in order")
  }

  db.save(id, moved)
  if move is :lock { news.tell(edit tx, saved.handler_ids(), id, :locked) }
  if move is :unlock { news.tell(edit tx, saved.handler_ids(), id, :unlocked) }
  if move is :cancel { news.tell(edit tx, saved.handler_ids(), id, :canceled) }
}

// ## When a move is refused

pub fn refusal(db: State, id: Str, saved: Session, move: Move, now: Moment) -> Text? {
  // The photographer locks the running order before starting.
  claim if saved.stage is :open and move is :next { result is not none }

  if own_refusal(saved, move, now) is some(reason) { return reason }
  if (saved.stage, move) is (:locked, :next) | (:finished, :back) {
    return backdrop_refusal(db, id, saved, now)
  }

  none
}

// The id of the shoot that's under way, if that's why a locked session's own can't start.
pub fn shoot_in_the_way(db: State, id: Str, saved: Session, now: Moment) -> Text? {
  if saved.stage is not :locked or own_refusal(saved, :next, now) is not none { return none }
  db.other_shoot(id, now)?.0
}

// What would stop a move even if there were no other session.
fn own_refusal(saved: Session, move: Move, now: Moment) -> Text? {
  if stage_refusal(saved.stage, move) is some(reason) { return reason }
  if move is :lock and saved.dogs.is_empty() { return "There are no dogs to put in order yet." }

  // A stray press days before or after the session would send handlers to the kennels.
  if move is :lock | :next | :back | :end and saved.has_lapsed(now) {
    return "This session is over."
  }

  if move is :next and saved.stage is :locked and now < saved.details.starts - 1h {
    return "You can start from an hour before the first portrait."
  }

  // The shoot would be over at once, and could then never be finished.
  if move is :back {
    restored = before_last_step(saved, now)
    if restored.stage is :shooting(_) and restored.has_lapsed(now) {
      return "That call was too long ago to go back to."
    }
  }

  none
}

table stage_refusal(stage: Stage, move: Move) -> Str? {
  :canceled    | _                      => "This session has been canceled."
  :open        | :lock or :cancel       => none
  :open        | _                      => "The order isn't locked yet."
  :locked      | :lock                  => "The order is already locked."
  :locked      | :back or :end          => "The shoot hasn't started."
  :locked      | _                      => none
  :shooting(_) | :next or :back or :end => none
  :shooting(_) | _                      => "The shoot has started."
  :finished    | :back                  => none
  :finished    | _                      => "This session has finished."
}

// Shoots start early and run late, so keeping their planned times apart isn't enough.
fn backdrop_refusal(db: State, id: Str, saved: Session, now: Moment) -> Text? {
  if db.other_shoot(id, now) is some((_, other)) {
    busy = "“{other.details.title}” is still under way"
    if other.is_overdue(now) {
      return "{busy}, but its last dog's slot is over, so you can end it."
    }

    return "{busy}. Its photographer or a coordinator can finish it. Once its last dog's slot is over, you can end it."
  }

  earlier = try db.due_before(saved.details, now)
  "“{earlier.title}” comes first. You can start once it's finished, or its time is up."
}

// If a call now would cut an empty slot short, the dog that's being fetched and the time that's
// left.
fn hurried_dog(saved: Session, now: Moment) -> (Dog, Duration)? {
  claim (result is not none) == (rules.is_in_empty_slot(saved, now) and not is_in_last_slot(saved))

  :shooting(call) = saved.stage else return none
  (slots, due) = (saved.running_order(), saved.slot_start(call.slot + 1))
  if slots.get(call.slot) is not some(none) or now >= due { return none }
  if call.slot + 1 >= saved.slots_used() { return none }  // No dog is left to come.
  dog = slots[call.slot + 1] else panic("any dog can follow an empty slot")
  (dog, due - now)
}

// ## What a move does
// session.stet says how a shoot's calls are kept.

fn after_move(saved: Session, move: Move, now: Moment, is_confirmed: Bool = false) -> Session {
  match move {
    :lock => Session { ..saved, stage: :locked }
    :unlock => Session { ..saved, stage: :open }
    :next => after_call(saved, now, is_confirmed)
    :back => before_last_step(saved, now)
    :end => Session { ..saved, stage: :finished, earlier_calls: saved.calls_made() }
    :cancel => Session { ..saved, stage: :canceled }
  }
}

fn after_call(saved: Session, now: Moment, is_confirmed: Bool) -> Session {
  stage = stage_at(saved, current_slot(saved) + 1, now, is_confirmed)
  Session { ..saved, stage, earlier_calls: saved.calls_made() }
}

fn before_last_step(saved: Session, now: Moment) -> Session {
  var earlier_calls = saved.earlier_calls
  if earlier_calls.pop() is some(call) {
    return Session { ..saved, stage: :shooting(call), earlier_calls }
  }

  if current_slot(saved) <= 0 { return Session { ..saved, stage: :locked } }

  // A shoot that was saved before calls were kept has no time to restore.
  Session { ..saved, stage: :shooting(Call { slot: current_slot(saved) - 1, at: now }) }
}

// Before a shoot starts this is -1, so that its first call is for slot 0. Once it's finished, this
// is the slot after the last that was called, so that going back is never a step forward.
fn current_slot(saved: Session) -> Int {
  match saved.stage {
    :shooting(call) => call.slot
    :finished => saved.slots_shot()
    else => -1
  }
}

fn stage_at(saved: Session, slot: Int, called_at: Moment, is_confirmed: Bool) -> Stage {
  if slot >= saved.slots_used() { return :finished }
  :shooting(Call { slot, at: called_at, is_confirmed, order: saved.latest_call()?.order })
}

// ## What's proved

spec fn is_in_last_slot(saved: Session) -> Bool {
  saved.stage is :shooting(call) and call.slot == saved.slots_used() - 1
}

// Going back from `later` restores all of `earlier` but its revision, whenever that's done.
pub spec fn goes_back_to(later: Session, earlier: Session) -> Bool {
  every now: Moment {
    before_last_step(later, now) == Session { ..earlier, revision: later.revision }
  }
}

// However much later the photographer goes back, the session is as it was before the call.
pub proof fn going_back_undoes_a_call(
  saved: Session,
  called_at: Moment,
  is_confirmed: Bool,
  undone_at: Moment,
) {
  require match saved.stage {
    :locked => not saved.dogs.is_empty() and saved.is_valid()
    :shooting(call) => call.slot < saved.slots_used()
    else => false
  }

  claim after_move(after_move(saved, :next, called_at, is_confirmed), :back, undone_at) == saved
}

// However late the shoot is running, a stray call can be undone at once, unless another session
// needs the backdrop.
pub proof fn a_call_can_be_taken_back(
  db: State,
  id: Str,
  saved: Session,
  now: Moment,
  is_confirmed: Bool,
) {
  require refusal(db, id, saved, :next, now) is none and not saved.dogs.is_empty()
  require if saved.stage is :shooting(call) {
    call.slot < saved.slots_used() <= saved.details.slot_count
  }

  require backdrop_refusal(db, id, saved, now) is none
  claim refusal(db, id, after_move(saved, :next, now, is_confirmed), :back, now) is none
}

// A shoot that's ended can be resumed at once, unless another session needs the backdrop. However
// much later that's done, it's on the same slot, with the same times.
pub proof fn an_end_can_be_taken_back(
  db: State,
  id: Str,
  saved: Session,
  now: Moment,
  later: Moment,
) {
  spec ended = after_move(saved, :end, now)

  require saved.stage is :shooting(call)
    and call.slot < saved.slots_used() <= saved.details.slot_count

  claim ended.stage is :finished and after_move(ended, :back, later) == saved
  claim if refusal(db, id, saved, :end, now) is none
      and backdrop_refusal(db, id, saved, now) is none {
    refusal(db, id, ended, :back, now) is none
  }
}
