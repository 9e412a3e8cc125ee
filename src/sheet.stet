// A session's running sheet is the session as one person sees it: the order, the times, and what
// they may do.
import server/backend { User }
import ../share/booking { Booking }
import ./access
import ./account
import ./order
import ./session { Details, Dog, Session, Stage }
import ./shoot_words
import ./stages
import ./stages { Move, Version }
import ./state { State }

pub data Sheet {
  key id: Text,
  version: Version,
  stage: Stage,
  status: Status,
  details: Details,
  photographer: Text,
  ends: Moment,
  rows: List<Row>,  // up to the last dog, and without the free slots that follow it
  set_aside: List<Booking>,
  dog_count: Int,  // including those that are set aside
  my_room: Int,    // how many more dogs this person could bring
  why_closed: Text?,
  is_in_charge: Bool,
  moves: List<Move>,
  back_undoes: Text?,       // for whoever is in charge, once the shoot has started
  why_not_start: Text?,     // if the order is locked, but its shoot has to wait
  shoot_in_the_way: Text?,  // the id of the session that `why_not_start` says is under way
}

// A session's stage as a reader would put it, which also depends on the time and on the bookings.
pub type Status = open | full | closed | locked | under_way | over | canceled

// One slot of the running order, counting from 0. An empty one has no booking.
pub data Row { key slot: Int, starts: Moment, fetch_at: Moment, turn: Turn, booking: Booking? }

pub type Turn = later | next | current | done

pub fn of(db: State, user: User, now: Moment, id: Str, saved: Session) -> Sheet {
  claim result.id == id and is_true_to(result, saved, user.id)

  is_backdrop_free = db.other_shoot(id, now) is none
  var rows = List<Row>()
  for slot, dog in saved.running_order() {
    invariant rows.size == slot and every at, row in rows { shows_slot(row, at, saved, user.id) }

    starts = saved.slot_start(slot)
    booking = dog.map(it => booking_of(db, user, now, saved, it))
    fetch_at = saved.fetch_time(slot)
    turn = turn_of(slot, saved, now, is_backdrop_free)
    rows.push(Row { slot, starts, fetch_at, turn, booking })
  }

  is_in_charge = access.is_in_charge(user, saved)
  Sheet {
    id,
    version: Version { id, revision: saved.revision },
    stage: saved.stage,
    status: status_of(saved, now),
    details: saved.details,
    photographer: account.name_of(db, saved.photographer_id),
    ends: saved.details.ends(),
    rows,
    set_aside: saved.set_aside().map(dog => booking_of(db, user, now, saved, dog)),
    dog_count: saved.dogs.size,
    my_room: order.room_for(saved.dogs, user.id, saved.details.slot_count),
    why_closed: access.booking_refusal(saved, now).map(reason => Text(reason)),
    is_in_charge,
    moves: Move.all.filter(move => {
      is_theirs = if move is :end { access.may_end(user, saved, now) } else { is_in_charge }
      is_theirs and stages.refusal(db, id, saved, move, now) is none
    }),
    back_undoes: if is_in_charge { shoot_words.latest_step(db, saved) } else { none },
    why_not_start: if saved.stage is :locked {
      stages.refusal(db, id, saved, :next, now)
    } else {
      none
    },
    shoot_in_the_way: stages.shoot_in_the_way(db, id, saved, now),
  }
}

pub fn status_of(saved: Session, now: Moment) -> Status {
  match saved.stage {
    :canceled => :canceled
    _ if saved.is_over(now) => :over
    :open if now >= saved.details.starts => :closed
    :open if saved.dogs.size == saved.details.slot_count => :full
    :open => :open
    :locked => :locked
    else => :under_way
  }
}

fn turn_of(slot: Int, saved: Session, now: Moment, is_backdrop_free: Bool) -> Turn {
  match saved.stage {
    // The first dog's handler may be posing in the other shoot.
    :locked if not is_backdrop_free => :later

    // Nobody calls for the first dog, so it goes by the clock. A photographer who works from a
    // printout makes no calls at all, so this also ends by the clock.
    :locked if slot == 0 and saved.fetch_time(0) <= now < saved.slot_start(1) => :next
    :shooting(call) if saved.is_over(now) => if slot <= call.slot { :done } else { :later }
    :shooting(call) if slot < call.slot => :done
    :shooting(call) if slot == call.slot => :current
    :shooting(call) if slot == call.slot + 1 => :next
    :finished if slot < saved.slots_shot() => :done
    else => :later
  }
}

fn booking_of(db: State, user: User, now: Moment, saved: Session, dog: Dog) -> Booking {
  Booking {
    dog_id: dog.id,
    profile: dog.profile,
    handler: account.name_of(db, dog.handler_id),
    handler_number: saved.handler_ids().find(dog.handler_id)
      else panic("the dog is in the session"),
    hand_overs: dog.hand_overs,
    is_mine: dog.handler_id == user.id,
    may_change: access.change_refusal(user, saved, dog, now) is none,
    may_remove: access.removal_refusal(user, saved, dog, now) is none,
    may_hand_over: access.hand_over_refusal(user, saved) is none,
  }
}

// ## What's proved

// The sheet has a row for each slot of the running order, lists the dogs that are set aside, and
// says how much room its reader has.
pub spec fn is_true_to(sheet: Sheet, saved: Session, reader_id: Text) -> Bool {
  opaque

  sheet.details == saved.details
    and sheet.my_room == order.room_for(saved.dogs, reader_id, saved.details.slot_count)
    and sheet.rows.size == saved.running_order().size
    and sheet.set_aside.size == saved.set_aside().size
    and (every at, dog in saved.set_aside() { shows_dog(sheet.set_aside[at], dog, reader_id) })
    and every slot, row in sheet.rows { shows_slot(row, slot, saved, reader_id) }
}

spec fn shows_slot(row: Row, slot: Size, saved: Session, reader_id: Text) -> Bool {
  row.slot == slot
    and row.starts == saved.slot_start(slot)
    and row.fetch_at == saved.fetch_time(slot)
    and match saved.running_order().get(slot) {
      some(some(dog)) => row.booking is some(booking) and shows_dog(booking, dog, reader_id)
      else => row.booking is none
    }
}

spec fn shows_dog(booking: Booking, dog: Dog, reader_id: Text) -> Bool {
  booking.dog_id == dog.id
    and booking.profile == dog.profile
    and booking.hand_overs == dog.hand_overs
    and booking.is_mine == (dog.handler_id == reader_id)
}
