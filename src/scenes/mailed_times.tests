// A handler who goes by their mail, and never opens the page, isn't sent at the wrong time.
import server/scenarios { TestClient, checkpoint, wait }
import ../account { joined }
import ../dogs { book, remove_dog }
import ../main { play }
import ../news { hold_up_mail, let_mail_go, mails_to }
import ../session { Details }
import ../sessions { change_to, order_of, posted, sheet_of }
import ../stages { Move, make_move }

with scenarios

// Unlocking has a case of its own, so that it's drawn often enough for the order to change.
type Step = unlock | make(Move) | book_or_withdraw | postpone | relay(is_up: Bool)
type Steps = List<Step> where it.size <= 10

test "a handler's latest mail has the screen's fetch time while it's locked, and else none" (
  steps: Steps,
) {
  set_time_limit(5m)
  play(() => {
    ((pat, id), ann, bo) = (posted(), joined("ann"), joined("bo"))
    book(ann, id, "Rex")
    book(bo, id, "Moss")
    since = checkpoint()
    make_move(pat, id, :lock)
    for step in steps {
      wait(1m)
      act_out(pat, ann, id, step) catch e { expect e.kind is :invalid | :forbidden }
    }

    let_mail_go(is_optional: true)
    wait(15m)

    // News of a move doesn't say whether the fetch times still hold.
    mails = mails_to("bo", since).filter(it => not it.contains("new time or place"))
    latest = mails.last() else panic("the order was locked")
    shown = sheet_of(bo, id)
    moss = shown.rows.first_where(row => row.booking?.is_mine == true) else panic("not booked")
    expect latest.contains("Fetch Moss") == (shown.status is :locked)
    expect latest.contains("{"{moss.fetch_at}"[11..16]}  Fetch Moss") == (shown.status is :locked)
  })
}

fn act_out(pat: TestClient, ann: TestClient, id: Str, step: Step) {
  details = sheet_of(pat, id).details
  match step {
    :unlock => make_move(pat, id, :unlock)
    :make(move) => make_move(pat, id, move)
    :book_or_withdraw if order_of(ann, id).contains("Rex") => remove_dog(ann, id, "Rex")
    :book_or_withdraw => book(ann, id, "Rex")
    :postpone => change_to(pat, id, Details { ..details, starts: details.starts + 25m })
    :relay(true) => let_mail_go(is_optional: true)
    :relay(false) => _ = hold_up_mail(is_optional: true)
  }
}
