// Drawn changes to people, compared with a plain model of whose invitations still give a way in.
import server/scenarios { kill, start }
import ../account { signed_in }
import ../main { play }
import ../people {
  accepts, disable, enable, give_role, invited, send_invitation, withdraw_invitation,
}
import ../roles { Role }

with scenarios

// Senders begin as coordinators. The first coordinator changes their accounts, and guests' too.
type Sender = cora | kit
type Guest = xan | yui | zed

type Step =
  | send(Sender, Guest, Role)
  | give_role(Sender, Role)
  | disable(Sender)
  | enable(Sender)
  | give_guest_role(Guest, Role)
  | enable_guest(Guest)
  | accept(Guest)
  | withdraw(Guest)
  | restart

type Sendings = List<(Sender, Guest, Role)> where 2 <= it.size <= 4
type Steps = List<Step> where it.size <= 10

data Account { role: Role = :coordinator, is_disabled: Bool = false }

data Invitation {
  sender: Sender,
  role: Role,
  code: Text,
  is_waiting: Bool = true,
  is_disabled: Bool = false,
  has_working_link: Bool = true,  // Enabling an invitation doesn't bring back its link.
}

data Model { senders: List<Account>, sent: Map<Text, Invitation> = Map() }

table could_send(sender: Role, given: Role) -> Bool {
  :coordinator  | _        => true
  :photographer | :handler => true
  _             | _        => false
}

fn Account.could_send(self, given: Role) -> Bool { not @is_disabled and could_send(@role, given) }

test "whatever happens to its sender, a link works exactly if they've kept the right to send it" (
  first: Sendings,
  steps: Steps,
) {
  set_time_limit(5m)
  play(() => {
    var model = Model { senders: [Account {}, Account {}] }
    for sender in Sender.all { _ = invited(sender.name, :coordinator) }

    // Every run begins with some invitations, and ends with both senders losing some right.
    sendings = first.map(((sender, guest, role)) => Step.send(sender, guest, role))
    for step in sendings + steps + [:disable(:cora), :give_role(:kit, :photographer)] {
      model.apply(step)
      for person in signed_in("coordinator").send(Server.people.list()) {
        sent = model.sent.get(person.name) else continue
        expect (person.is_invited, person.is_disabled) == (sent.is_waiting, sent.is_disabled)
      }
    }

    for guest in Guest.all { model.apply(:accept(guest)) }
  })
}

// Takes the step in the app and in the model, or in neither if it doesn't apply.
fn Model.apply(edit self, step: Step) {
  coordinator = signed_in("coordinator")
  match step {
    :send(sender, guest, role) => @send(sender, guest, role)
    :give_role(sender, role) => {
      give_role(coordinator, sender.name, role)
      @senders[Int(sender)].role = role
      @disable_beyond(sender, Account { role })
    }
    :disable(sender) => {
      disable(coordinator, sender.name)
      @senders[Int(sender)].is_disabled = true
      @disable_beyond(sender, Account { is_disabled: true })
    }
    :enable(sender) => {
      enable(coordinator, sender.name)
      @senders[Int(sender)].is_disabled = false
    }
    :give_guest_role(guest, role) => if edit @sent.get(guest.name) is some(sent) {
      give_role(coordinator, guest.name, role)
      sent.role = role
    }
    :enable_guest(guest) => if edit @sent.get(guest.name) is some(sent) {
      enable(coordinator, guest.name)
      sent.is_disabled = false
    }
    :accept(guest) => if edit @sent.get(guest.name) is some(sent) {
      expect accepts(sent.code) == sent.has_working_link
      if sent.has_working_link { sent.is_waiting = false }
      sent.has_working_link = false
    }
    :withdraw(guest) => if @sent.get(guest.name)?.is_waiting == true {
      withdraw_invitation(coordinator, guest.name)
      _ = @sent.swap_remove(guest.name)
    }
    :restart => {
      kill()
      start([])
    }
  }
}

fn Model.send(edit self, sender: Sender, guest: Guest, role: Role) {
  account = copy @senders[Int(sender)]
  if not account.could_send(role) { return }
  if @sent.get(guest.name) is some(earlier) {
    if earlier.is_disabled or not earlier.is_waiting or not account.could_send(earlier.role) {
      return
    }
  }

  code = send_invitation(signed_in(sender.name), guest.name, role)
  @sent[guest.name] = Invitation { sender, role, code }
}

// Disables those of the sender's waiting invitations that `account` couldn't have sent.
fn Model.disable_beyond(edit self, sender: Sender, account: Account) {
  for _, edit sent in @sent {
    if sent.sender == sender and sent.is_waiting and not account.could_send(sent.role) {
      sent.is_disabled = true
      sent.has_working_link = false
    }
  }
}
