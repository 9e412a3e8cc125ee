// Reserving a place for a dog, changing what's said about it, and giving the place up.
import calls { Edit, Seen }
import unicode
import server/backend { Tx, User }
import ./access
import ./news
import ./order
import ./session { Dog, Profile, Session }
import ./state { State }

// `starts` is the time that the handler was shown, so they can't book a session that has moved
// without seeing that it has. Returns the dog's id.
export mutation reserve(
  user: User,
  edit db: State,
  edit tx: Tx,
  session_id: Text,
  starts: Seen<Moment>,
  profile: Profile,
) -> Text {
  saved = access.session(db, user, session_id)
  access.enforce(access.booking_refusal(saved, tx.now))
  starts.check_unchanged(saved.details.starts, "This session has moved. Check the new time first.")

  dog = Dog { id: tx.new_id(), handler_id: user.id, profile }
  check_not_booked(saved, dog)
  db.save(session_id, with_dog(saved, dog))
  dog.id
}

fn with_dog(saved: Session, dog: Dog) -> Session {
  // The rules would all hold if every dog were refused, so this says exactly when one is accepted.
  claim succeeds == order.fits(saved.dogs + [dog], saved.details.slot_count)
  claim if succeeds { result.dogs == saved.dogs + [dog] }

  dogs = saved.dogs + [dog]
  if dogs.size > saved.details.slot_count { fail calls.invalid("This session is full.") }
  if not order.fits(dogs, saved.details.slot_count) {
    fail calls.invalid("There's no room for another of your dogs, with a slot to fetch each one.")
  }

  Session { ..saved, dogs }
}

// Two handlers may both think of the same dog. Two dogs may share a name, but not a kennel as well.
fn check_not_booked(saved: Session, dog: Dog) {
  if saved.dogs.any(other => other.id != dog.id and identity(other) == identity(dog)) {
    fail calls.invalid(
      "That dog is already booked. If this is another with the same name, give its kennel."
    )
  }
}

fn identity(dog: Dog) -> (Text, Text) {
  (unicode.name_key(dog.profile.name), unicode.name_key(dog.profile.kennel))
}

// The dog keeps its place, so this also swaps it for another dog.
export mutation change(
  user: User,
  edit db: State,
  edit tx: Tx,
  session_id: Text,
  dog_id: Text,
  profile: Edit<Profile>,
) -> Profile {
  saved = access.session(db, user, session_id)
  at = position_of(saved, dog_id)
  access.enforce(access.change_refusal(user, saved, saved.dogs[at], tx.now))

  var dogs = saved.dogs
  dogs[at].profile = profile.over(dogs[at].profile)
  check_not_booked(saved, dogs[at])
  db.save(session_id, Session { ..saved, dogs })
  dogs[at].profile
}

export mutation remove(
  user: User,
  edit db: State,
  edit tx: Tx,
  session_id: Text,
  dog_id: Text,
  profile: Seen<Profile>,
) {
  saved = access.session(db, user, session_id)
  at = position_of(saved, dog_id)
  access.enforce(access.removal_refusal(user, saved, saved.dogs[at], tx.now))
  profile.check_unchanged(saved.dogs[at].profile)

  var dogs = saved.dogs
  removed = dogs.remove(at)
  db.save(session_id, Session { ..saved, dogs })
  if removed.handler_id != user.id {
    news.tell(edit tx, [removed.handler_id], session_id, :taken_out(removed.profile.name))
  }
}

fn position_of(saved: Session, dog_id: Str) -> Size {
  saved.dogs.find_where(dog => dog.id == dog_id)
    else fail calls.not_found("That dog is no longer in this session.")
}
