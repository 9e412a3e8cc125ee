// Reserving a place for a dog, changing what's said about it, handing it over, and giving the place
// up.
import calls { Edit, Seen }
import server/backend { Tx, User }
import ../share/booking { DogVersion }
import ../share/dog_profile { Profile }
import ./access
import ./account
import ./news
import ./news { News }
import ./order
import ./people
import ./people { Candidate }
import ./rules
import ./session { Dog, Session }
import ./state { database, State }
import ./typed_names { dog_key }

// `starts` is the time that the handler was shown, so they can't book a session that has moved
// without seeing that it has. Returns the dog's id.
export mutation reserve(
  user: User,
  edit db: State,
  edit tx: Tx,
  session_id: Text,
  starts: Seen<Moment>,
  profile: Profile,
) -> Text {
  spec found = (old db).sessions.row(session_id)

  // The rules would all hold if every dog were refused, so this says exactly when one is accepted.
  claim succeeds
    == (found is some(was)
      and was.stage is :open
      and old tx.now < was.details.starts
      and starts.value == was.details.starts
      and not was.dogs.any(other => dog_key(other.profile) == dog_key(profile))
      and order.room_for(was.dogs, user.id, was.details.slot_count) > 0)

  // It's then the session's latest booking, and nothing else changes.
  claim if succeeds and found is some(was) {
    has_only_dogs_changed(
      old db,
      db,
      session_id,
      was.dogs + [Dog { id: result, handler_id: user.id, profile }],
    )
  }

  saved = access.session(db, user, session_id)
  access.enforce(access.booking_refusal(saved, tx.now))
  starts.check_unchanged(saved.details.starts, "This session has moved. Check the new time first.")

  dog = Dog { id: tx.new_id(), handler_id: user.id, profile }
  check_not_booked(saved.dogs, profile)
  db.save(session_id, with_dog(saved, dog))
  dog.id
}

fn with_dog(saved: Session, dog: Dog) -> Session {
  claim succeeds == order.fits(saved.dogs + [dog], saved.details.slot_count)
  claim if succeeds { result.dogs == saved.dogs + [dog] }

  dogs = saved.dogs + [dog]
  if dogs.size > saved.details.slot_count { fail calls.invalid("This session is full.") }
  if not order.fits(dogs, saved.details.slot_count) {
    fail calls.invalid("There's no room for another of your dogs, with a slot to fetch each one.")
  }

  Session { ..saved, dogs }
}

// Two handlers may both think of the same dog.
fn check_not_booked(others: [Dog], profile: Profile) {
  if others.any(other => dog_key(other.profile) == dog_key(profile)) {
    fail calls.invalid(
      "That dog is already booked. If this is another with the same name, give its kennel."
    )
  }
}

// The dog keeps its place, so this also swaps it for another dog.
export mutation change(
  user: User,
  edit db: State,
  edit tx: Tx,
  session_id: Text,
  dog_id: Text,
  profile: Edit<Profile>,
) -> Profile {
  spec found = (old db).sessions.row(session_id)

  claim succeeds
    == (found is some(was)
      and was.dogs.find_where(dog => dog.id == dog_id) is some(place)
      and was.dogs[place].handler_id == user.id
      and was.stage is :open
      and old tx.now < was.details.starts
      and typed_over(profile, was.dogs[place].profile) is some(typed)
      and not becomes_another(was.dogs, place, typed))

  claim if succeeds and found is some(was) {
    was.dogs.find_where(dog => dog.id == dog_id) is some(place)
      and typed_over(profile, was.dogs[place].profile) == result
      and has_only_dogs_changed(
        old db,
        db,
        session_id,
        was.dogs[..place] + [Dog { ..was.dogs[place], profile: result }] + was.dogs[place + 1..],
      )
  }

  saved = access.session(db, user, session_id)
  at = position_of(saved, dog_id)
  access.enforce(access.change_refusal(user, saved, saved.dogs[at], tx.now))

  var dogs = saved.dogs
  proof rules.own_dog_is_left_out(dogs, at, user.id)
  dogs[at].profile = profile.over(dogs[at].profile)
  proof rules.own_dog_is_left_out(dogs, at, user.id)

  // An earlier release may have booked this dog twice, which mustn't stop a change to its note.
  (before, edited) = (saved.dogs[at].profile, dogs[at].profile)
  if edited.name != before.name or edited.kennel != before.kennel {
    check_not_booked(dogs[..at] + dogs[at + 1..], edited)
  }

  db.save(session_id, Session { ..saved, dogs })
  prove if found is some(was) and db.sessions.row(session_id) is some(now) {
    rules.keeps_booking_order(was, now)
  } by {
    if found is some(was) and db.sessions.row(session_id) is some(now) {
      rules.editing_keeps_order(was, now)
    }
  }

  dogs[at].profile
}

export mutation remove(
  user: User,
  edit db: State,
  edit tx: Tx,
  session_id: Text,
  seen: Seen<DogVersion>,
) {
  spec found = (old db).sessions.row(session_id)

  claim succeeds
    == (found is some(was)
      and was.dogs.find_where(dog => dog.id == seen.value.id) is some(place)
      and was.stage is :open
      and seen.value.profile == was.dogs[place].profile
      and seen.value.hand_overs == was.dogs[place].hand_overs
      and (access.is_in_charge(user, was)
        or (was.dogs[place].handler_id == user.id and old tx.now < was.details.starts)))

  claim if succeeds and found is some(was) {
    was.dogs.find_where(dog => dog.id == seen.value.id) is some(place)
      and has_only_dogs_changed(old db, db, session_id, was.dogs[..place] + was.dogs[place + 1..])
  }

  saved = access.session(db, user, session_id)
  at = position_of(saved, seen.value.id)
  access.enforce(access.removal_refusal(user, saved, saved.dogs[at], tx.now))
  seen.check_unchanged(saved.dogs[at].version())

  var dogs = saved.dogs
  proof rules.own_dog_is_left_out(dogs, at, user.id)
  removed = dogs.remove(at)
  db.save(session_id, Session { ..saved, dogs })
  prove if found is some(was) and db.sessions.row(session_id) is some(now) {
    rules.keeps_booking_order(was, now)
  } by {
    if found is some(was) and db.sessions.row(session_id) is some(now) {
      rules.taking_out_keeps_order(was, now, at)
    }
  }

  if removed.handler_id != user.id {
    taken_out = News.taken_out(removed.profile.name_and_kennel())
    news.tell(edit tx, [removed.handler_id], session_id, taken_out)
  }
}

// Whom a dog can be handed to. The list may give email addresses, so it's for whoever is in charge.
export query candidates(user: User, session_id: Text, dog_id: Text) -> List<Candidate> {
  db = database.state()
  saved = access.session_to_run(db, user, session_id)
  people.candidates_other_than(db, saved.dogs.first_where(dog => dog.id == dog_id)?.handler_id)
}

// `handler_id` is who will bring the dog instead.
export mutation hand_over(
  user: User,
  edit db: State,
  edit tx: Tx,
  session_id: Text,
  seen: Seen<DogVersion>,
  handler_id: Text,
) {
  spec found = (old db).sessions.row(session_id)

  claim succeeds
    == (found is some(was)
      and access.is_in_charge(user, was)
      and was.stage is :open
      and was.dogs.find_where(dog => dog.id == seen.value.id) is some(place)
      and seen.value.profile == was.dogs[place].profile
      and seen.value.hand_overs == was.dogs[place].hand_overs
      and (old tx).members.get(handler_id) is some(member)
      and not member.disabled
      and handler_id != was.dogs[place].handler_id
      and order.fits(after_hand_over(was.dogs, place, handler_id), was.details.slot_count))

  claim if succeeds and found is some(was) {
    was.dogs.find_where(dog => dog.id == seen.value.id) is some(place)
      and has_only_dogs_changed(
        old db,
        db,
        session_id,
        after_hand_over(was.dogs, place, handler_id),
      )
  }

  saved = access.session(db, user, session_id)
  access.enforce(access.hand_over_refusal(user, saved))
  at = position_of(saved, seen.value.id)
  dog = saved.dogs[at]
  seen.check_unchanged(dog.version())
  if tx.members.get(handler_id)?.disabled != false {
    fail calls.invalid("That person's account is disabled or gone.", field: "handler_id")
  }

  name = account.name_of(db, handler_id)
  if handler_id == dog.handler_id {
    fail calls.invalid("{dog.profile.name} is already {name}'s to bring.", field: "handler_id")
  }

  var dogs = saved.dogs
  dogs[at] = Dog { ..dog, handler_id, hand_overs: dog.hand_overs + 1 }
  if not order.fits(dogs, saved.details.slot_count) {
    fail calls.invalid(
      "There's no room for another of {name}'s dogs, with a slot to fetch each one.",
      field: "handler_id",
    )
  }

  db.save(session_id, Session { ..saved, dogs })
  if handler_id != user.id {
    news.tell(edit tx, [handler_id], session_id, :now_theirs(dog))
  }

  if dog.handler_id != user.id {
    news.tell(edit tx, [dog.handler_id], session_id, :no_longer_theirs(dog))
  }
}

fn position_of(saved: Session, dog_id: Str) -> Size {
  saved.dogs.find_where(dog => dog.id == dog_id)
    else fail calls.not_found("That dog is no longer in this session.")
}

// The session now has just these dogs, and a new revision, which stops a lock from an older screen.
spec fn has_only_dogs_changed(before: State, after: State, id: Text, dogs: [Dog]) -> Bool {
  before.sessions.row(id) is some(was)
    and after.sessions.row(id) is some(now)
    and now.dogs == dogs
    and now.revision > was.revision
    and now.details == was.details
    and now.stage == was.stage
    and after.sessions.differs_only_at(before.sessions, id)
}

spec fn after_hand_over(dogs: [Dog], place: Size, handler_id: Text) -> [Dog] {
  Dog { id, profile, hand_overs, .. } = dogs.get(place) else return dogs
  dogs[..place] + [Dog { id, handler_id, profile, hand_overs: hand_overs + 1 }] + dogs[place + 1..]
}

// What the handler typed, or none if the dog has changed since they saw it.
spec fn typed_over(profile: Edit<Profile>, saved: Profile) -> Profile? {
  profile.over(saved) catch _ { return none }
}

// The edit changes this dog's name or kennel, and they're then those of another that's booked.
spec fn becomes_another(dogs: [Dog], place: Size, typed: Profile) -> Bool {
  dog = dogs.get(place) else return false
  (typed.name != dog.profile.name or typed.kennel != dog.profile.kennel)
    and (dogs[..place] + dogs[place + 1..]).any(other => dog_key(other.profile) == dog_key(typed))
}
