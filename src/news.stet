// Mail that tells handlers what the photographer has done, since they won't be watching the page.
import error
import json { Json }
import smtp
import tzdata
import zone { Zone }
import server/backend { Tx }
import server/jobs
import server/mail
import ../share/dog_profile { Profile }
import ./mail_settings { Mailer }
import ./order
import ./session { Dog, Session }
import ./state { database }
import ./typed_names { dog_key, name_key }

// News of a hand-over holds the dog, so that `fate_of` can look for it later. News of taking out
// always goes, so it only needs the dog's name and kennel, and mail that's queued already has just
// those words.
pub type News =
  | locked
  | unlocked
  | moved
  | canceled
  | taken_out(dog: Text)
  | now_theirs(dog: Dog)
  | no_longer_theirs(dog: Dog)

News is Json { is_saved = true }

data Notice { handler_id: Text, session_id: Text, news: News }

Notice is Json { is_saved = true }

data Notices {}

Notices is jobs.Queue {
  name = "notices"
  Value = Notice
}

// The mail is queued in the change that causes it, so a crash can't lose it.
pub fn tell(edit tx: Tx, handler_ids: [Text], session_id: Str, news: News) {
  for handler_id in handler_ids {
    Notices {}.add(edit tx, session_id, Notice { handler_id, session_id, news })
  }
}

// Runs until the server stops. account_mail logs what's wrong with the mail settings.
pub fn send_queued() {
  (mailer, site_url) = (mail_settings.mailer(), mail_settings.site_url()) catch _ { return }
  Notices {}.run_calls(database, :one_peer, job => try_sending(mailer, site_url, job.value))
}

// The session is read at each try, so a mail that's held up never gives an old time.
fn try_sending(mailer: Mailer, site_url: Href, notice: Notice) {
  member = database.members().get(notice.handler_id) else return  // The invitation was withdrawn.
  saved = database.state().sessions.get(notice.session_id) else return
  match fate_of(notice, saved, Clock.now(), is_disabled: member.disabled) {
    :send => send(mailer, site_url, member.name, notice, saved)
    :hold => fail jobs.again_in(5m)
    :drop => {}
  }
}

// ## When a mail goes

// A mail is held while the photographer may yet go back to a stage at which it's sent.
type Fate = send | hold | drop

// Apart from who is disabled, each arm is the whole answer for its kind of mail.
fn fate_of(notice: Notice, saved: Session, now: Moment, is_disabled: Bool) -> Fate {
  if is_disabled { return :drop }
  theirs = saved.dogs.filter(dog => dog.handler_id == notice.handler_id)
  is_too_late = saved.has_lapsed(now)
  match notice.news {
    :canceled | :taken_out(_) => :send

    :locked => match saved.stage {
      _ if is_too_late or theirs.is_empty() => :drop
      :locked => :send
      :shooting(_) | :finished => :hold
      :open | :canceled => :drop
    }

    :unlocked => match saved.stage {
      _ if is_too_late or theirs.is_empty() => :drop
      :open => :send

      // Locking it again queued a mail with new times, which this one mustn't take back.
      :locked | :shooting(_) | :finished | :canceled => :drop
    }

    :moved => match saved.stage {
      _ if is_too_late or theirs.is_empty() => :drop
      :open | :locked | :shooting(_) => :send
      :finished => :hold
      :canceled => :drop
    }

    :now_theirs(handed) => match saved.stage {
      _ if is_too_late or not theirs.any(dog => is_meant_by(dog, handed)) => :drop
      :open | :locked | :shooting(_) => :send
      :finished => :hold
      :canceled => :drop
    }

    :no_longer_theirs(handed) => match saved.stage {
      _ if is_too_late or theirs.any(dog => is_meant_by(dog, handed)) => :drop

      // News of a cancellation only goes to those with a dog, so this may be all that they hear.
      :open | :locked | :shooting(_) | :canceled => :send
      :finished => :hold
    }
  }
}

// Whether `booked` is the dog that a mail about `handed` means. It may have changed kennels since,
// or been booked again. But a booking that's given another name is taken to be for another dog.
fn is_meant_by(booked: Dog, handed: Dog) -> Bool {
  dog_key(booked.profile) == dog_key(handed.profile)
    or (booked.id == handed.id and name_key(booked.profile.name) == name_key(handed.profile.name))
}

// ## What a mail says

fn send(mailer: Mailer, site_url: Href, email: Str, notice: Notice, saved: Session) {
  address =
    smtp.Address.parse_international(email) else fail jobs.give_up(error.other("bad address"))
  link: Href = "{site_url}/sessions/{notice.session_id}"
  message = smtp.Mail {
    sender: smtp.Mailbox { name: "Next Dog, Please", address: mailer.sender },
    to: [smtp.Mailbox { name: "", address }],
    subject: headline(notice.news),
    text: "{body(notice, saved, shelter_zone())}\n{link}\n",
  }

  with mail.Transport = mailer.relay { jobs.require_sent(mail.try_send("", message)) }
}

// A mail names the zone beside its times, so they're still right if this falls back to UTC.
fn shelter_zone() -> Zone { tzdata.load(Env.get("TZ") else "UTC") else Zone.new_utc() }

table headline(news: News) -> Str {
  :locked              => "When to fetch your dogs"
  :unlocked            => "Your fetch times no longer hold"
  :moved               => "A portrait session has moved"
  :canceled            => "A portrait session is canceled"
  :taken_out(_)        => "One of your dogs has been taken out of a session"
  :now_theirs(_)       => "A dog is now yours to bring"
  :no_longer_theirs(_) => "A dog is no longer yours to bring"
}

fn body(notice: Notice, saved: Session, local: Zone) -> Text {
  title = saved.details.title
  when = local.format("%A %-d %B, %H:%M %Z", saved.details.starts)
  match notice.news {
    :locked => "The order is locked for {title}.\n{when}, {saved.details.place}\n\n"
      + fetch_times(saved, notice.handler_id, local)
    :unlocked => "The order is unlocked for {title}, on {when}.\n"
      + "Your fetch times no longer hold. Until the next lock, this page has the latest:\n"
    :moved => "{title} has a new time or place.\n{when}, {saved.details.place}\n"
    :canceled => "{title}, on {when}, is canceled.\n"
    :taken_out(dog) => "{dog} has been taken out of {title}, on {when}.\n"
    :now_theirs(dog) => "{dog.profile.name_and_kennel()} is now yours to bring to {title}.\n{when}, {saved.details.place}\n"
    :no_longer_theirs(dog) =>
      "{dog.profile.name_and_kennel()} is no longer yours to bring to {title}, on {when}.\n"
  }
}

fn fetch_times(saved: Session, handler_id: Str, local: Zone) -> Text {
  var lines = ""
  for (fetch_at, dog) in fetches(saved, handler_id) {
    lines.add("{local.format("%H:%M", fetch_at)}  Fetch {dog.name_and_kennel()}\n")
  }

  lines
}

// This handler's dogs and no others, in running order, each with its slot's fetch time.
fn fetches(saved: Session, handler_id: Str) -> List<(Moment, Profile)> {
  spec slots = range_list(0, order.running_order(saved.dogs).size)
  claim result == slots.filter_map(slot => fetch_in(saved, handler_id, slot))

  var found = List<(Moment, Profile)>()
  for slot, booked in order.running_order(saved.dogs) {
    invariant found == slots[..slot].filter_map(done => fetch_in(saved, handler_id, done))

    dog = booked else continue
    if dog.handler_id == handler_id { found.push((saved.fetch_time(slot), dog.profile)) }
  }

  found
}

spec fn fetch_in(saved: Session, handler_id: Str, slot: Int) -> (Moment, Profile)? {
  some(some(dog)) = order.running_order(saved.dogs).get(slot) else return none
  if dog.handler_id == handler_id { (saved.fetch_time(slot), dog.profile) } else { none }
}
