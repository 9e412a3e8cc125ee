// Whatever happens while mail is held up, nobody is left expecting to bring a dog that they lost.
import server/scenarios { wait }
import ../account { joined }
import ../dogs { hand, reserving, seen_in_kennel }
import ../main { play }
import ../news { hold_up_mail, let_mail_go, mails_to }
import ../order { Handler }
import ../people { id_of }
import ../sessions { portraits, posted }
import ../stages { make_move }

with scenarios

// Every dog is called Bella, so only its kennel tells it apart.
const kennels: List<Text> = ["A1", "B2", ""]

type Pick = Int where 0 <= it < 3
type Step = hand(Pick, Handler) | take_out(Pick)
type Steps = List<Step> where 1 <= it.size <= 6

test "each handler hears of just the dogs that they've lost, canceled or not" (
  first_handlers: [Handler; 3],
  steps: Steps,
) {
  set_time_limit(5m)
  play(() => {
    (pat, id) = posted(portraits(slots: 5))
    people = Handler.all.map(handler => joined(handler.name))
    var brings = Map<Text, Handler>(), gave_up = Set<(Text, Text)>()
    for at, handler in first_handlers {
      _ = people[Int(handler)].send(reserving(pat, id, "Bella", kennels[at]))
      brings[kennels[at]] = handler
    }

    since = hold_up_mail(is_optional: true)
    for step in steps {
      match step {
        :hand(pick, to) if brings.get(kennels[pick]) is some(from) and from != to => {
          gave_up.add((from.name, kennels[pick]))
          seen = seen_in_kennel(pat, id, kennels[pick])
          pat.send(Server.dogs.hand_over(id, seen, id_of(pat, to.name)))
          brings[kennels[pick]] = to
        }
        :take_out(pick) => if brings.swap_remove(kennels[pick]) is some(from) {
          gave_up.add((from.name, kennels[pick]))
          pat.send(Server.dogs.remove(id, seen_in_kennel(pat, id, kennels[pick])))
        }
        else => {}
      }
    }

    is_canceled = each(true, false)
    if is_canceled { make_move(pat, id, :cancel) }
    let_mail_go(is_optional: true)
    wait(15m)
    for handler in Handler.all {
      mails = mails_to(handler.name, since)
      has_dog = brings.any((_, bringer) => bringer == handler)
      expect mails.any(it => it.contains("is canceled")) == (is_canceled and has_dog)
      expect not is_canceled or not mails.any(it => it.contains("now yours"))
      for kennel in kennels {
        is_lost = gave_up.has((handler.name, kennel)) and brings.get(kennel) != handler
        expect mails.any(it => tells_of_losing(it, kennel)) == is_lost
      }
    }
  })
}

fn tells_of_losing(mail_text: Str, kennel: Str) -> Bool {
  (mail_text.contains("no longer yours") or mail_text.contains("taken out"))
    and if kennel.is_empty() {
      not mail_text.contains("kennel")
    } else {
      mail_text.contains("kennel {kennel}")
    }
}
