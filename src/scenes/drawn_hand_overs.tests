// Drawn hand-overs, compared with a plain model of the bookings and of what each mail says.
import server/scenarios { TestClient, wait }
import ../account { joined }
import ../dogs { book, hand, remove_dog }
import ../main { play }
import ../news { hold_up_mail, let_mail_go, mails_to }
import ../order { Handler, dogs_of, searched_order }
import ../session { Dog }
import ../sessions { portraits, posted, sheet_of }

with scenarios

// Pat is in charge, and can be handed dogs too.
const names: List<Text> = ["a", "b", "c", "d", "pat"]

type Pick = Int where 0 <= it < 6
type Person = Int where 0 <= it < 5
type Step = hand(Pick, Person) | hand_first(Person) | take_out(Pick)
type Steps = List<Step> where it.size <= 10
type Bookings = List<Handler> where 1 <= it.size <= 6
type Spare = Int where 0 <= it <= 2

// A mail about a hand-over, which says whether the dog is the reader's to bring.
data Told { reader: Text, dog: Text, is_theirs: Bool }

test "however dogs are handed over, the order is the model's, and held-up mail goes if it's true" (
  handlers: Bookings,
  spare_slots: Spare,
  steps: Steps,
) {
  set_time_limit(5m)
  play(() => {
    var booked = dogs_of(handlers), queued = List<Told>()
    slot_count = searched_order(booked).size + spare_slots
    (pat, id) = posted(portraits(slots: slot_count))
    people = Handler.all.map(handler => joined(handler.name))
    for at, dog in booked { book(people[Int(handlers[at])], id, dog.id) }
    since = hold_up_mail(is_optional: true)
    for step in steps {
      if booked.is_empty() { break }
      match step {
        :take_out(pick) => remove_dog(pat, id, booked.remove(pick % booked.size).id)
        :hand(pick, to) =>
          queued += try_handing(pat, id, edit booked, pick % booked.size, names[to], slot_count)
        :hand_first(to) => queued += try_handing(pat, id, edit booked, 0, names[to], slot_count)
      }

      expect sheet_of(pat, id).rows.map(row => row.booking.map(it => (it.profile, it.handler)))
        == searched_order(booked).map(slot => slot.map(dog => (dog.profile, dog.handler_id)))
    }

    let_mail_go(is_optional: true)
    wait(15m)
    for name in names {
      still_true = queued.filter(
        told => told.reader == name
          and name != "pat"
          and told.is_theirs == booked.any(dog => dog.id == told.dog and dog.handler_id == name)
      )
      sent = mails_to(name, since).filter(it => not it.contains("taken out"))
      expect sent.map(it => Text(it.cut_text(" yours to bring").0)).sorted()
        == still_true
          .map(it => "{it.dog} is {if it.is_theirs { "now" } else { "no longer" }}")
          .sorted()
    }
  })
}

// Returns the mail that this calls for, which is none if it's refused.
fn try_handing(
  pat: TestClient,
  id: Str,
  edit booked: List<Dog>,
  at: Int,
  to: Str,
  slot_count: Int,
) -> List<Told> {
  dog = copy booked[at]
  changed = booked[..at] + [Dog { ..dog, handler_id: to }] + booked[at + 1..]
  if to == dog.handler_id or searched_order(changed).size > slot_count {
    expect hand(pat, id, dog.id, to) fails e and e.kind is :invalid
    return []
  }

  hand(pat, id, dog.id, to)
  booked = changed
  [
    Told { reader: to, dog: dog.id, is_theirs: true },
    Told { reader: dog.handler_id, dog: dog.id, is_theirs: false },
  ]
}
