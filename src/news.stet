// Mail that tells handlers what the photographer has done, since they won't be watching the page.
import error
import json { Json }
import smtp
import tzdata
import zone { Zone }
import server/backend { Tx }
import server/jobs
import server/mail
import ../share/dog_profile { Profile }
import ./mail_settings { Mailer }
import ./order
import ./session { Dog, Session }
import ./state { database }
import ./typed_names { dog_key, name_key }

pub type News =
  | locked
  | unlocked
  | moved
  | canceled
  | taken_out(dog: Text)  // as `name_and_kennel` puts it
  | now_theirs(dog: Dog)
  | no_longer_theirs(dog: Dog)

News is Json { is_saved = true }

data Notice { handler_id: Text, session_id: Text, news: News }

Notice is Json { is_saved = true }

data Notices {}

Notices is jobs.Queue {
  name = "notices"
  Value = Notice
}

// The mail is queued in the change that causes it, so a crash can't lose it.
pub fn tell(edit tx: Tx, handler_ids: [Text], session_id: Str, news: News) {
  for handler_id in handler_ids {
    Notices {}.add(edit tx, session_id, Notice { handler_id, session_id, news })
  }
}

// Runs until the server stops. account_mail logs what's wrong with the mail settings.
pub fn send_queued() {
  (mailer, site_url) = (mail_settings.mailer(), mail_settings.site_url()) catch _ { return }
  Notices {}.run_calls(database, :one_peer, job => send(mailer, site_url, job.value))
}

// The session is read at each try, so a mail that's held up never gives an old time.
fn send(mailer: Mailer, site_url: Href, notice: Notice) {
  member = database.members().get(notice.handler_id) else return
  saved = database.state().sessions.get(notice.session_id) else return
  fate = fate_of(notice, saved, Clock.now())
  if member.disabled or fate is :drop { return }
  if fate is :hold { fail jobs.again_in(5m) }

  address =
    smtp.Address.parse_international(member.name) else fail jobs.give_up(error.other("bad address"))
  link: Href = "{site_url}/sessions/{notice.session_id}"
  message = smtp.Mail {
    sender: smtp.Mailbox { name: "Next Dog, Please", address: mailer.sender },
    to: [smtp.Mailbox { name: "", address }],
    subject: headline(notice.news),
    text: "{body(notice, saved, shelter_zone())}\n{link}\n",
  }

  with mail.Transport = mailer.relay { jobs.require_sent(mail.try_send("", message)) }
}

type Fate = send | hold | drop

fn fate_of(notice: Notice, saved: Session, now: Moment) -> Fate {
  if notice.news is :canceled | :taken_out(_) { return :send }
  if not still_applies(notice, saved) or saved.has_lapsed(now) { return :drop }
  match (notice.news, saved.stage) {
    // News of a cancellation only goes to those with a dog, so this may be all that they hear.
    (:no_longer_theirs(_), :canceled) => :send
    (_, :canceled) | (:locked, :open) => :drop

    // Locking it again queued a mail with new times, which this one mustn't take back.
    (:unlocked, :locked | :shooting(_) | :finished) => :drop

    // The photographer may yet go back.
    (_, :finished) | (:locked, :shooting(_)) => :hold
    else => :send
  }
}

// News of a hand-over has to be true of who brings that dog now. A mail that says when or where to
// come is only for someone who still has a dog to bring.
fn still_applies(notice: Notice, saved: Session) -> Bool {
  theirs = saved.dogs.filter(dog => dog.handler_id == notice.handler_id)
  match notice.news {
    :now_theirs(handed) => theirs.any(dog => is_meant_by(dog, handed))
    :no_longer_theirs(handed) => not theirs.any(dog => is_meant_by(dog, handed))
    else => not theirs.is_empty()
  }
}

// Whether `booked` is the dog that a mail about `handed` means. It may have changed kennels since,
// or been booked again. But a booking that's given another name is taken to be for another dog.
fn is_meant_by(booked: Dog, handed: Dog) -> Bool {
  dog_key(booked.profile) == dog_key(handed.profile)
    or (booked.id == handed.id and name_key(booked.profile.name) == name_key(handed.profile.name))
}

// A mail names the zone beside its times, so they're still right if this falls back to UTC.
fn shelter_zone() -> Zone { tzdata.load(Env.get("TZ") else "UTC") else Zone.new_utc() }

table headline(news: News) -> Str {
  :locked              => "When to fetch your dogs"
  :unlocked            => "Your fetch times no longer hold"
  :moved               => "A portrait session has moved"
  :canceled            => "A portrait session is canceled"
  :taken_out(_)        => "One of your dogs has been taken out of a session"
  :now_theirs(_)       => "A dog is now yours to bring"
  :no_longer_theirs(_) => "A dog is no longer yours to bring"
}

fn body(notice: Notice, saved: Session, local: Zone) -> Text {
  title = saved.details.title
  when = local.format("%A %-d %B, %H:%M %Z", saved.details.starts)
  match notice.news {
    :locked => "The order is locked for {title}.\n{when}, {saved.details.place}\n\n"
      + fetch_times(saved, notice.handler_id, local)
    :unlocked => "The order is unlocked for {title}, on {when}.\n"
      + "Your fetch times no longer hold. Until the next lock, this page has the latest:\n"
    :moved => "{title} has a new time or place.\n{when}, {saved.details.place}\n"
    :canceled => "{title}, on {when}, is canceled.\n"
    :taken_out(dog) => "{dog} has been taken out of {title}, on {when}.\n"
    :now_theirs(dog) => "{dog.profile.name_and_kennel()} is now yours to bring to {title}.\n{when}, {saved.details.place}\n"
    :no_longer_theirs(dog) =>
      "{dog.profile.name_and_kennel()} is no longer yours to bring to {title}, on {when}.\n"
  }
}

fn fetch_times(saved: Session, handler_id: Str, local: Zone) -> Text {
  var lines = ""
  for (fetch_at, dog) in fetches(saved, handler_id) {
    lines.add("{local.format("%H:%M", fetch_at)}  Fetch {dog.name_and_kennel()}\n")
  }

  lines
}

// This handler's dogs and no others, in running order, each with its slot's fetch time.
fn fetches(saved: Session, handler_id: Str) -> List<(Moment, Profile)> {
  spec slots = range_list(0, order.running_order(saved.dogs).size)
  claim result == slots.filter_map(slot => fetch_in(saved, handler_id, slot))

  var found = List<(Moment, Profile)>()
  for slot, booked in order.running_order(saved.dogs) {
    invariant found == slots[..slot].filter_map(done => fetch_in(saved, handler_id, done))

    dog = booked else continue
    if dog.handler_id == handler_id { found.push((saved.fetch_time(slot), dog.profile)) }
  }

  found
}

spec fn fetch_in(saved: Session, handler_id: Str, slot: Int) -> (Moment, Profile)? {
  some(some(dog)) = order.running_order(saved.dogs).get(slot) else return none
  if dog.handler_id == handler_id { (saved.fetch_time(slot), dog.profile) } else { none }
}
