import server/scenarios { Checkpoint, checkpoint, kill, set_peer, start, wait }
import ./account { joined }
import ./dogs { book, hand, remove_dog, reserving }
import ./main { march, play, wait_until }
import ./people { disable }
import ./scenes/cast { Cast, booked, locked }
import ./session { Call, Details, Stage }
import ./sessions { change_to, portraits, posted, sheet_of }
import ./stages { Move, make_move }

with scenarios

pub fn mails_to(name: Str, since: Checkpoint) -> List<Text> {
  wait(1m)
  since.outgoing_calls("MAIL {name}@example.com").map(call => Text(call.body.replace("\r", "")))
}

pub fn subjects_for(name: Str, since: Checkpoint) -> List<Text> {
  wait(1m)
  since.outgoing_calls("MAIL {name}@example.com").map(call => call.header("subject"))
}

// Takes the mail relay down. Unless `is_optional`, the scene fails if no mail is tried meanwhile.
pub fn hold_up_mail(is_optional: Bool = false) -> Checkpoint {
  set_peer("smtp", :down, optional: is_optional)
  checkpoint()
}

// Brings the relay back. Unless `is_optional`, the scene fails if nothing then calls it.
pub fn let_mail_go(is_optional: Bool = false) { set_peer("smtp", :ok, optional: is_optional) }

test "locking mails each handler their own fetch times, in the shelter's time zone" {
  play(() => {
    ((pat, id), ann, bo) = (posted(), joined("ann"), joined("bo"))
    kill()
    start(["TZ=America/Chicago"])
    _ = ann.send(reserving(ann, id, "Rex", "B4"))
    book(ann, id, "Pip")
    book(bo, id, "Moss")
    since = checkpoint()
    make_move(pat, id, :lock)
    [mail_text] = mails_to("ann", since) else panic("not one mail")
    expect mail_text.lines() == [
      "The order is locked for Portraits.",
      "Saturday 6 March, 04:00 CST, The yard",
      "",
      "03:50  Fetch Rex from kennel B4",
      "04:10  Fetch Pip",
      "",
      "https://app.example/sessions/{id}",
    ]
    expect mails_to("bo", since).map(it => it.contains("\n\n04:00  Fetch Moss\n\n")) == [true]
  })
}

test "a handler hears of a move, a dog that's taken out and a cancellation, and of nothing else" {
  play(() => {
    ((pat, id), ann, _) = (posted(), joined("ann"), joined("bo"))
    since = checkpoint()
    book(ann, id, "Rex Pip Ivy")
    remove_dog(ann, id, "Ivy")
    change_to(pat, id, Details { ..portraits(slots: 9), note: "Bring treats." })
    expect mails_to("ann", since).is_empty()

    change_to(pat, id, portraits(starts: march(7, "11:00")))
    wait(1m)
    remove_dog(pat, id, "Pip")
    wait(1m)
    make_move(pat, id, :cancel)
    expect mails_to("ann", since).map(it => Text(it.cut_text("\n\n").0)) == [
      "Portraits has a new time or place.\nSunday 7 March, 11:00 UTC, The yard",
      "Pip has been taken out of Portraits, on Sunday 7 March, 11:00 UTC.",
      "Portraits, on Sunday 7 March, 11:00 UTC, is canceled.",
    ]
    expect mails_to("bo", since).is_empty()
  })
}

test "a mail that was held up isn't sent once it's no longer true" {
  unlocked = Session { photographer_id: "pat", details: portraits(), dogs: order.dogs("a1") }
  (moved, now) = (Notice { handler_id: "a", session_id: "s", news: :moved }, march(1, "09:00"))
  expect fate_of(Notice { ..moved, news: :locked }, unlocked, now, is_disabled: false) is :drop
  expect fate_of(moved, unlocked, now, is_disabled: false) is :send
  expect fate_of(moved, Session { ..unlocked, stage: :canceled }, now, is_disabled: false) is :drop
}

test "a new place or slot length counts as a move" {
  play(() => {
    (pat, id) = posted()
    book(joined("ann"), id, "Rex")
    since = checkpoint()
    change_to(
      pat,
      id,
      each(
        Details { ..portraits(), place: "The barn" },
        Details { ..portraits(), slot_minutes: 5 },
      ),
    )
    expect mails_to("ann", since).map(it => it.contains("has a new time or place")) == [true]
  })
}

test "fetch times that were held up by the relay are sent later, unless the order was unlocked" {
  play(() => {
    (pat, id) = posted()
    book(joined("ann"), id, "Rex")
    since = hold_up_mail()
    make_move(pat, id, :lock)
    wait(1m)
    is_unlocked = each(false, true)
    if is_unlocked { make_move(pat, id, :unlock) }
    let_mail_go()
    wait(30m)
    mails = mails_to("ann", since)
    expect mails.map(it => (it.contains("09:50  Fetch Rex"), it.contains("no longer hold")))
      == [(not is_unlocked, is_unlocked)]
  })
}

test "a mail that was held up doesn't call in a handler whose only dog has been taken out" {
  play(() => {
    ((pat, id), ann) = (posted(), joined("ann"))
    book(ann, id, "Rex")
    book(joined("bo"), id, "Moss")
    since = hold_up_mail()
    change_to(pat, id, portraits(starts: march(7, "11:00")))
    for move in [Move.lock, :unlock] { make_move(pat, id, move) }
    remove_dog(pat, id, "Rex")
    make_move(pat, id, :lock)
    let_mail_go()
    wait(30m)
    expect mails_to("ann", since).map(it => it.lines()[0])
      == ["Rex has been taken out of Portraits, on Sunday 7 March, 11:00 UTC."]
  })
}

test "a mail that was held up doesn't call anyone to a session that's over" {
  play(() => {
    (pat, id) = posted()
    book(joined("ann"), id, "Rex")
    since = hold_up_mail()
    change_to(pat, id, portraits(starts: march(1, "10:00")))
    make_move(pat, id, :lock)
    wait(5h)
    let_mail_go()
    wait(30m)
    expect mails_to("ann", since).is_empty()
  })
}

test "fetch times that were held up still come if the shoot is started and then taken back" {
  play(() => {
    (pat, id) = posted(portraits(starts: march(1, "10:00")))
    book(joined("ann"), id, "Rex")
    since = hold_up_mail()
    make_move(pat, id, :lock)
    calls_made = each(1, 2)  // The second finishes the shoot.
    for _ in 0..calls_made { make_move(pat, id, :next) }
    let_mail_go()
    wait(15m)
    expect mails_to("ann", since).is_empty()
    for _ in 0..calls_made { make_move(pat, id, :back) }
    wait(10m)
    expect mails_to("ann", since).map(it => it.contains("09:50  Fetch Rex")) == [true]
  })
}

test "a handler who has been disabled gets no mail" {
  play(() => {
    ((pat, id), ann) = (posted(), joined("ann"))
    book(ann, id, "Rex")
    book(joined("bo"), id, "Moss")
    disable(pat, "ann")
    since = checkpoint()
    make_move(pat, id, :lock)
    expect mails_to("bo", since).size == 1 and mails_to("ann", since).is_empty()
    make_move(pat, id, :unlock)
    expect mails_to("bo", since).size == 2 and mails_to("ann", since).is_empty()
  })
}

test "unlocking tells each handler that their times no longer hold, and locking gives new ones" {
  play(() => {
    ((pat, id), ann) = (posted(), joined("ann"))
    book(ann, id, "Rex")
    book(joined("bo"), id, "Moss")
    var since = checkpoint()
    make_move(pat, id, :lock)
    expect mails_to("bo", since).map(it => it.contains("10:00  Fetch Moss")) == [true]

    since = checkpoint()
    make_move(pat, id, :unlock)
    for name in ["ann", "bo"] {
      expect mails_to(name, since).map(it => it.lines()) == [
        [
          "The order is unlocked for Portraits, on Saturday 6 March, 10:00 UTC.",
          "Your fetch times no longer hold. Until the next lock, this page has the latest:",
          "",
          "https://app.example/sessions/{id}",
        ],
      ]
    }

    since = checkpoint()
    remove_dog(ann, id, "Rex")
    make_move(pat, id, :lock)
    expect mails_to("bo", since).map(it => it.contains("09:50  Fetch Moss")) == [true]
    expect mails_to("ann", since).is_empty()
  })
}

test "news of an unlocking that was held up is dropped once the order is locked again" {
  play(() => {
    (pat, id) = posted()
    book(joined("ann"), id, "Rex")
    book(joined("bo"), id, "Moss")
    make_move(pat, id, :lock)
    wait(1m)
    since = hold_up_mail()
    for move in [Move.unlock, :lock] { make_move(pat, id, move) }
    let_mail_go()
    wait(30m)
    expect mails_to("bo", since).map(it => it.contains("10:00  Fetch Moss")) == [true]
  })
}

test "news of an unlocking only goes while the order is open, not over, and has the handler's dog" {
  open = Session { photographer_id: "pat", details: portraits(), dogs: order.dogs("a1") }
  (notice, now) = (Notice { handler_id: "a", session_id: "s", news: :unlocked }, march(6, "14:00"))
  expect fate_of(notice, open, now, is_disabled: false) is :send
  expect fate_of(notice, open, now + 1ms, is_disabled: false) is :drop
  expect fate_of(notice, Session { ..open, dogs: order.dogs("b1") }, now, is_disabled: false)
    is :drop
  for stage in [Stage.locked, :shooting(Call { slot: 0, at: now }), :finished, :canceled] {
    expect fate_of(notice, Session { ..open, stage }, now, is_disabled: false) is :drop
  }
}

test "news that a dog is no longer theirs goes for a canceled session, until that would be over" {
  canceled = Session {
    photographer_id: "pat",
    details: portraits(),
    dogs: order.dogs("a1"),
    stage: :canceled,
  }

  notice = Notice { handler_id: "b", session_id: "s", news: :no_longer_theirs(canceled.dogs[0]) }
  expect fate_of(notice, canceled, march(6, "14:00"), is_disabled: false) is :send
  expect fate_of(notice, canceled, march(6, "14:00") + 1ms, is_disabled: false) is :drop
}

test "each kind of mail has a subject of its own" {
  play(() => {
    (Cast { pat, id, .. }, since) = (booked("Rex Pip"), checkpoint())
    change_to(pat, id, Details { ..sheet_of(pat, id).details, place: "The barn" })
    for move in [Move.lock, :unlock] {
      wait(1m)
      make_move(pat, id, move)
    }

    for to in ["bo", "ann"] {
      wait(1m)
      hand(pat, id, "Pip", to)
    }

    wait(1m)
    remove_dog(pat, id, "Pip")
    wait(1m)
    make_move(pat, id, :cancel)
    expect subjects_for("ann", since) == [
      "A portrait session has moved",
      "When to fetch your dogs",
      "Your fetch times no longer hold",
      "A dog is no longer yours to bring",
      "A dog is now yours to bring",
      "One of your dogs has been taken out of a session",
      "A portrait session is canceled",
    ]
  })
}

test "once a session's time is over, only news of a dog taken out or a cancellation still goes" {
  play(() => {
    Cast { pat, id, .. } = booked("Rex Pip Moss")
    since = hold_up_mail()
    remove_dog(pat, id, "Pip")
    hand(pat, id, "Moss", "cy")
    make_move(pat, id, :cancel)
    wait_until(march(1, "14:30"))
    let_mail_go()
    wait(15m)
    expect subjects_for("ann", since).sorted()
      == ["A portrait session is canceled", "One of your dogs has been taken out of a session"]
    expect mails_to("ann", since).any(it => it.starts_with("Pip has been taken out"))
    expect subjects_for("cy", since) == ["A portrait session is canceled"]
    expect subjects_for("bo", since).is_empty()
  })
}

test "a session that was never started is handed over unmailed, and its new time is mailed" {
  play(() => {
    Cast { pat, id, .. } = locked("Rex Moss")
    wait_until(march(1, "14:30"))
    (since, saturday) = (checkpoint(), portraits(starts: march(6, "10:00")))
    expect pat.send(Server.sessions.past()).map(it => it.dogs) == ["Rex, Moss"]
    expect change_to(pat, id, saturday) fails e
      and e.message == "The photographer has locked the running order."

    make_move(pat, id, :unlock)
    hand(pat, id, "Moss", "cy")
    expect ["ann", "bo", "cy", "pat"].all(name => subjects_for(name, since).is_empty())

    change_to(pat, id, saturday)
    expect sheet_of(pat, id).status is :open and pat.send(Server.sessions.past()).is_empty()
    for name in ["ann", "cy"] {
      expect subjects_for(name, since) == ["A portrait session has moved"]
    }

    expect subjects_for("bo", since).is_empty()
  })
}

// The fate of a mail to handler a, while a session of these dogs is open, locked, under way,
// finished and canceled.
fn fates(news: News, names: Str, now: Moment, is_disabled: Bool = false) -> Text {
  (notice, dogs) = (Notice { handler_id: "a", session_id: "s", news }, order.dogs(names))
  [Stage.open, :locked, :shooting(Call { slot: 0, at: march(6, "10:00") }), :finished, :canceled]
    .map(stage => Session { photographer_id: "pat", details: portraits(), dogs, stage })
    .map(saved => Text(fate_of(notice, saved, now, is_disabled).name))
    .join(" ")
}

test "each kind of mail is sent, held or dropped by the stage, the reader's dogs and the time" {
  (dog, last_moment) = (copy order.dogs("a1")[0], march(6, "14:00"))
  (always, not_at_all) = ("send send send send send", "drop drop drop drop drop")
  cases: List<(News, Text, Text)> = [
    (:locked, "a1", "drop send hold hold drop"),
    (:locked, "b1", not_at_all),
    (:unlocked, "a1", "send drop drop drop drop"),
    (:unlocked, "b1", not_at_all),
    (:moved, "a1", "send send send hold drop"),
    (:moved, "b1", not_at_all),
    (:now_theirs(dog), "a1", "send send send hold drop"),
    (:now_theirs(dog), "a2", not_at_all),
    (:no_longer_theirs(dog), "a1", not_at_all),
    (:no_longer_theirs(dog), "a2", "send send send hold send"),
    (:no_longer_theirs(dog), "b1", "send send send hold send"),
  ]

  for (news, dogs, expected) in cases {
    expect fates(news, dogs, last_moment) == expected
    expect fates(news, dogs, last_moment + 1ms) == not_at_all
    expect fates(news, dogs, last_moment, is_disabled: true) == not_at_all
  }

  news = each(News.canceled, News.taken_out("a1"))
  expect fates(news, each("a1", "b1"), each(last_moment, last_moment + 1ms)) == always
  expect fates(news, "a1", last_moment, is_disabled: true) == not_at_all
}
