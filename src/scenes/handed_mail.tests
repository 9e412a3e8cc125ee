// What handlers are mailed when a dog is handed over.
import calls { Edit }
import server/scenarios { Checkpoint, checkpoint, kill, start, wait }
import ../../share/dog_profile { Profile }
import ../account { signed_in }
import ../dogs { booking_of, hand, remove_dog, rename_dog, reserving, seen_in_kennel }
import ../main { march, play, wait_until }
import ../news { hold_up_mail, let_mail_go, mails_to }
import ../people { disable }
import ../stages { Move, make_move }
import ./cast { Cast, booked }

with scenarios

// Who has been told what about a hand-over, as in "cy: Moss is now". That Moss is the one in B4.
fn told(since: Checkpoint) -> List<Text> {
  var found = List<Text>()
  for name in ["coordinator", "ann", "bo", "cy", "di", "pat"] {
    for mail_text in mails_to(name, since) {
      (news, some(_)) = mail_text.cut_text(" yours to bring") else continue
      found.push("{name}: {news.replace("Moss from kennel B4", "Moss")}")
    }
  }

  found
}

fn told_after_outage(since: Checkpoint) -> List<Text> {
  wait(1m)
  let_mail_go()
  wait(15m)
  told(since)
}

test "the new handler and the old one each get one mail, and a restart sends no more" {
  play(() => {
    Cast { pat, id, .. } = booked()
    since = checkpoint()
    hand(pat, id, "Moss", "cy")
    link = "https://app.example/sessions/{id}"
    for _ in 0..2 {
      expect mails_to("cy", since) == [
        "Moss from kennel B4 is now yours to bring to Portraits.\nMonday 1 March, 10:00 UTC, The yard\n\n{link}\n",
      ]
      expect mails_to("bo", since) == [
        "Moss from kennel B4 is no longer yours to bring to Portraits, on Monday 1 March, 10:00 UTC.\n\n{link}\n",
      ]
      expect mails_to("ann", since).is_empty() and mails_to("pat", since).is_empty()
      kill()
      start([])
    }
  })
}

test "whoever hands a dog over isn't mailed, and nor is anyone disabled" {
  play(() => {
    Cast { pat, id, .. } = booked()
    disable(pat, "bo")
    wait_until(march(1, "10:05"))
    since = checkpoint()
    hand(pat, id, "Moss", "pat")
    expect ["ann", "bo", "cy", "pat"].all(name => mails_to(name, since).is_empty())
    hand(pat, id, "Moss", "di")
    expect told(since) == ["di: Moss is now"]
    hand(signed_in("coordinator"), id, "Fig", "pat")
    expect told(since) == ["di: Moss is now", "pat: Fig is now"]
  })
}

test "of the mail about two hand-overs that was held up, only what's still true goes" {
  play(() => {
    Cast { pat, id, .. } = booked()
    since = hold_up_mail()
    hand(pat, id, "Moss", "cy")
    hand(pat, id, "Moss", "di")
    if each(false, true) {
      kill()
      start([])
    }

    expect told_after_outage(since)
      == ["bo: Moss is no longer", "cy: Moss is no longer", "di: Moss is now"]
    expect ["bo", "cy", "di"].all(name => mails_to(name, since).size == 1)
  })
}

type Later = hand_back | take_out | book_again | new_kennel | swap | disable

table told_after(later: Later) -> Str {
  :hand_back                     => "bo: Moss is now, cy: Moss is no longer"
  :take_out or :swap or :disable => "bo: Moss is no longer"
  :book_again                    => ""
  :new_kennel                    => "bo: Moss is no longer, cy: Moss is now"
}

test "a mail that was held up goes by what has become of the dog" {
  play(() => {
    Cast { pat, bo, cy, id, .. } = booked()
    (since, moss, later) = (hold_up_mail(), booking_of(bo, id, "Moss"), Later.all[each(0..6)])
    hand(pat, id, "Moss", "cy")
    moved = Edit.of(moss.profile, Profile { ..moss.profile, kennel: "C1" })
    match later {
      :hand_back => hand(pat, id, "Moss", "bo")
      :take_out | :book_again => remove_dog(pat, id, "Moss")
      :new_kennel => _ = cy.send(Server.dogs.change(id, moss.dog_id, moved))
      :swap => rename_dog(cy, id, "Moss", "Ash")
      :disable => disable(pat, "cy")
    }

    if later is :book_again { _ = bo.send(reserving(bo, id, "MOSS", "b4")) }
    expect told_after_outage(since).join(", ") == told_after(later)
  })
}

test "the old handler is mailed even if they have no dog left, or another with the same name" {
  play(() => {
    Cast { pat, bo, id, .. } = booked("Moss")
    if each(false, true) { _ = bo.send(reserving(bo, id, "Moss", "C1")) }
    since = checkpoint()
    hand(pat, id, "Moss", "cy")
    expect told(since) == ["bo: Moss is no longer", "cy: Moss is now"]
  })
}

test "held-up mail goes until the session is over, but only the old handler's once it's canceled" {
  play(() => {
    Cast { pat, id, .. } = booked()
    wait_until(march(1, "10:00"))
    since = hold_up_mail()
    hand(pat, id, "Moss", "cy")
    outcomes: List<(List<Move>, Duration, Text)> = [
      ([:lock], 0s, "bo: Moss is no longer, cy: Moss is now"),
      ([:lock, :next], 0s, "bo: Moss is no longer, cy: Moss is now"),
      ([:lock, :next, :end], 0s, ""),
      ([:cancel], 0s, "bo: Moss is no longer"),
      ([:cancel], 4h, ""),
      ([], 4h, ""),
    ]

    (moves, pause, expected) = outcomes[each(0..6)]
    for move in moves { make_move(pat, id, move) }
    wait(pause)
    expect told_after_outage(since).join(", ") == expected
  })
}

// Each mail's first line, without the session's date.
fn news_for(name: Str, since: Checkpoint) -> List<Text> {
  mails_to(name, since).map(it => it.lines()[0].replace(", on Monday 1 March, 10:00 UTC", ""))
}

test "a handler whose only dog was handed over is told so, even if the session is then canceled" {
  play(() => {
    Cast { pat, id, .. } = booked("Moss")
    (since, is_handed_back) = (hold_up_mail(), each(false, true))
    hand(pat, id, "Moss", "cy")
    if is_handed_back { hand(pat, id, "Moss", "bo") }
    make_move(pat, id, :cancel)
    wait_until(march(1, "09:30"))
    let_mail_go()
    wait(1h)
    (without_dog, with_dog) = if is_handed_back { ("cy", "bo") } else { ("bo", "cy") }
    expect news_for(without_dog, since)
      == ["Moss from kennel B4 is no longer yours to bring to Portraits."]
    expect news_for(with_dog, since) == ["Portraits, is canceled."]
  })
}

test "mail about handing over or taking out gives the kennel that the dog had then, if any" {
  play(() => {
    Cast { pat, bo, cy, id, .. } = booked("Fig")
    _ = bo.send(reserving(bo, id, "Bella", "B2"))
    _ = bo.send(reserving(bo, id, "Bella", "A1"))
    (since, bella) = (hold_up_mail(), booking_of(bo, id, "Bella"))
    hand(pat, id, "Bella", "cy")
    moved = Profile { name: "Bella", kennel: "C3" }
    _ = cy.send(Server.dogs.change(id, bella.dog_id, Edit.of(bella.profile, moved)))
    pat.send(Server.dogs.remove(id, seen_in_kennel(pat, id, "A1")))
    hand(pat, id, "Fig", "cy")
    let_mail_go()
    wait(15m)
    expect news_for("bo", since).sorted() == [
      "Bella from kennel A1 has been taken out of Portraits.",
      "Bella from kennel B2 is no longer yours to bring to Portraits.",
      "Fig is no longer yours to bring to Portraits.",
    ]
    expect news_for("cy", since).sorted() == [
      "Bella from kennel B2 is now yours to bring to Portraits.",
      "Fig is now yours to bring to Portraits.",
    ]
  })
}
