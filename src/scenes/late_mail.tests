// Whatever happens while the mail relay is down, the mail that follows agrees with the screen.
import server/scenarios { TestClient, wait }
import ../account { joined }
import ../dogs { book, remove_dog }
import ../main { march, play }
import ../news { hold_up_mail, let_mail_go, mails_to }
import ../session { Details }
import ../sessions { change_to, order_of, portraits, posted, sheet_of }
import ../stages { Move, make_move }

with scenarios

// These keep the outage well within the three days that a mail is tried for.
type Hours = Int where 0 <= it <= 6
type Step = book | withdraw | take_out | relocate | lock | make(Move) | pause(Hours)
type Steps = List<Step> where it.size <= 10

test "after an outage, a handler is called in exactly if they still have a dog to bring" (
  steps: Steps,
) {
  set_time_limit(5m)
  play(() => {
    // Steps come on the hour. This session never runs out of time in the next quarter of one, which
    // is when the mail arrives.
    ((pat, id), ann) = (posted(portraits(slots: 9, starts: march(1, "10:00"))), joined("ann"))
    book(ann, id, "Rex")
    book(joined("bo"), id, "Moss")
    since = hold_up_mail()
    var has_moved = false, was_unlocked = false
    for step in steps {
      had_dog = order_of(ann, id).contains("Rex")
      if not try_step(pat, ann, id, step) or not had_dog { continue }
      if step is :relocate { has_moved = true }
      if step is :make(:unlock) { was_unlocked = true }
    }

    let_mail_go()
    wait(13m)
    (mails, status) = (mails_to("ann", since), sheet_of(ann, id).status)
    is_expected = order_of(ann, id).contains("Rex") and status is not :over | :canceled
    expect mails.any(it => it.contains("order is locked")) == (is_expected and status is :locked)
    expect mails.any(it => it.contains("new time or place")) == (is_expected and has_moved)
    expect mails.any(it => it.contains("no longer hold"))
      == (is_expected and was_unlocked and sheet_of(ann, id).stage is :open)
  })
}

// Returns false if the server refuses the step, or Rex isn't there to take out.
fn try_step(pat: TestClient, ann: TestClient, id: Str, step: Step) -> Bool {
  if step is :withdraw | :take_out and not order_of(ann, id).contains("Rex") { return false }
  details = sheet_of(pat, id).details
  {
    match step {
      :book => book(ann, id, "Rex")
      :withdraw => remove_dog(ann, id, "Rex")
      :take_out => remove_dog(pat, id, "Rex")
      :relocate => change_to(pat, id, Details { ..details, place: "{details.place}!" })
      :lock => make_move(pat, id, :lock)
      :make(move) => make_move(pat, id, move)
      :pause(hours) => wait(1h * hours)
    }
  } catch e {
    expect e.kind is :invalid | :forbidden
    return false
  }

  true
}
