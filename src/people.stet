// What photographers and coordinators do to other people's accounts. Each can change those of a
// lower role, and coordinators can also demote or disable each other. Nobody can change their own,
// so a coordinator is always left.
//
// Nothing here sets a password or an address, since whoever can do that can sign in as anyone, and
// read what's private to them. People choose their own passwords, by a link that's mailed to them.
import calls
import fields
import server/backend { After, Staff, Tx }
import server/members
import server/password_reset
import ./access
import ./account
import ./account { UserName }
import ./account_mail
import ./roles
import ./roles { Role }
import ./state { database, State }
import ./typed_names { name_key }

// If the role went to whoever joined first, a stranger could take over a new server. If no
// coordinator can sign in, a new ADMIN_EMAIL adds another, who can then disable the old ones.
pub fn add_first_coordinator() {
  members.add_admin_from_env_with(
    "ADMIN_EMAIL",
    "ADMIN_PASSWORD",
    database,
    Role.coordinator.rank(),
    (draft, first) => { draft.state.names.insert(first.id, "Coordinator") },
  )
}

pub data Person {
  key id: Text,
  name: Text,
  email: Text,
  role: Role,
  is_invited: Bool,
  is_disabled: Bool,
  may_change: Bool,
}

pub Person is fields.Fields

export query list(caller: Staff) -> List<Person> {
  database.members().list().items.map(member => Person {
    id: member.id,
    name: account.name_of(database.state(), member.id),
    email: member.name,
    role: roles.with_rank(member.role),
    is_invited: member.invited,
    is_disabled: member.disabled,
    may_change: access.may_change_account(caller, member.id, member.role),
  })
}

pub data Candidate { id: Text, label: Text }

// Everyone else who isn't disabled, in order of name. People who share a name are told apart by
// their email addresses, so a handler mustn't be sent this.
pub fn candidates_other_than(db: State, left_out_id: Text?) -> List<Candidate> {
  everyone = database.members().list().items
  var namesakes = Map<Text, Int>()
  for member in everyone {
    namesakes.get_or_insert(name_key(account.name_of(db, member.id)), 0) += 1
  }

  everyone
    .filter(member => not member.disabled and member.id != left_out_id)
    .map(member => {
      name = account.name_of(db, member.id)
      label = if namesakes.get(name_key(name)) == 1 { name } else { "{name} ({member.name})" }
      Candidate { id: member.id, label }
    })
    .sorted_by(candidate => name_key(candidate.label))
}

// Adds a member, and mails them a link. Until they've used it, inviting them again sends a new one.
// Checking the mail settings needs a port, which a transaction can't use. So this returns `After`,
// and Invitation's `save` is the transaction.
export mutation invite(_: Staff, name: UserName, email: Text, role: Role) -> After<Invitation, ()> {
  account_mail.check_can_send()
  After(Invitation { name, email, role })
}

data Invitation { name: UserName, email: Text, role: Role }

Invitation is backend.Change {
  fn save(self, caller: Staff, edit db: State, edit tx: Tx) {
    access.check_may_invite(caller, @role)
    member = password_reset.invite(edit tx, @email, members.as_staff(caller), database)
    members.set_role(edit tx, member.id, @role.rank(), members.as_staff(caller), database)
    db.names.put(member.id, @name)
    db.inviters.put(member.id, caller.id)
  }
}

// Removes someone who hasn't accepted, which ends their link and frees their address.
export mutation withdraw(caller: Staff, edit db: State, edit tx: Tx, id: Text) {
  // Nobody is removed while a dog is still theirs to bring.
  claim if succeeds {
    every session_id: Text {
      if db.sessions.row(session_id) is some(saved)
          and saved.dogs.any(dog => dog.handler_id == id) {
        saved.stage is :canceled or saved.is_over(old tx.now)
      }
    }
  }

  members.withdraw_invitation(edit tx, id, members.as_staff(caller), database)
  db.inviters.remove(id)

  var has_dog = false
  for saved in db.sessions.all().values() {
    dog = saved.dogs.first_where(it => it.handler_id == id) else continue
    has_dog = true
    if saved.stage is :canceled or saved.is_over(tx.now) { continue }
    fail calls.invalid(
      "{account.name_of(db, id)} is down to bring {dog.profile.name} to “{saved.details.title}”. "
        + "Hand that dog over or take it out first."
    )
  }

  // A session that's over or canceled still shows their name beside the dog.
  if not has_dog { db.names.remove(id) }
}

export mutation set_role(caller: Staff, edit db: State, edit tx: Tx, id: Text, role: Role) {
  access.check_may_give_roles(caller)
  members.set_role(edit tx, id, role.rank(), members.as_staff(caller), database)
  disable_invitations(db, edit tx, id, given => role.rank() < given.invited_by().rank())
}

// For someone who has left. They're signed out and can't sign in, and their rows stay.
export mutation set_disabled(
  caller: Staff,
  edit db: State,
  edit tx: Tx,
  id: Text,
  is_disabled: Bool,
) {
  if is_disabled {
    members.disable(edit tx, id, members.as_staff(caller), database)
    disable_invitations(db, edit tx, id, _ => true)
  } else {
    members.enable(edit tx, id, members.as_staff(caller), database)
  }
}

// Disables the sender's waiting invitations to each role that they can no longer give. That goes by
// the role that an invitation has now, since they may have raised it after sending it.
fn disable_invitations(db: State, edit tx: Tx, sender_id: Str, is_lost: fn(Role) -> Bool) {
  for row in db.inviters.all() {
    if row.value() != sender_id { continue }
    member = tx.members.get(row.key()) else panic("withdrawing an invitation removes its row")
    if member.invited and is_lost(roles.with_rank(member.role)) {
      // The caller may not outrank them, if this was restored after its sender was demoted.
      members.disable(edit tx, member.id, members.allowed_by_app(), database)
    }
  }
}
