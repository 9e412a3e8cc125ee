import test_tabs
import server/scenarios { TestClient, anonymous, checkpoint }
import ./account { mailed_code, signed_in }
import ./main { play }
import ./people
import ./reset
import ./roles { Role }

// Returns the code in their link.
pub fn send_invitation(sender: TestClient, name: Str, role: Role = :handler) -> Text {
  since = checkpoint()
  sender.send(Server.people.invite(name, "{name.lower_ascii()}@example.com", role))
  mailed_code(name, since)
}

// Uses a link, and returns whether that worked.
pub fn accepts(code: Str) -> Bool {
  anonymous().send(Server.reset.set_password(code, "a-password")) catch e {
    expect e.code == "bad-link"
    return false
  }

  true
}

// Returns someone whom the coordinator has invited and who has accepted, and their account's id.
pub fn invited(name: Str, role: Role = :handler) -> (TestClient, Text) {
  coordinator = signed_in("coordinator")
  expect accepts(send_invitation(coordinator, name, role))
  (signed_in(name), id_of(coordinator, name))
}

pub fn id_of(reader: TestClient, name: Str) -> Text {
  everyone = reader.send(Server.people.list())
  copy (everyone.first_where(it => it.email == "{name}@example.com") else panic("not listed")).id
}

pub fn disable(person: TestClient, name: Str) {
  person.send(Server.people.set_disabled(id_of(person, name), true))
}

pub fn enable(person: TestClient, name: Str) {
  person.send(Server.people.set_disabled(id_of(person, name), false))
}

pub fn give_role(person: TestClient, name: Str, role: Role) {
  person.send(Server.people.set_role(id_of(person, name), role))
}

pub fn withdraw_invitation(person: TestClient, name: Str) {
  person.send(Server.people.withdraw(id_of(person, name)))
}

test "a coordinator invites someone as a photographer, demotes them, and disables them"
    with scenarios, test_tabs {
  play(() => {
    (office, since) = (signed_in("coordinator").open_tab("/account"), checkpoint())
    office.click("People")
    office.type("Their name", "ann")
    office.type("Their email", "ann@example.com")
    office.type("Their role", "photographer")
    office.click("Invite")
    expect accepts(mailed_code("ann", since))

    ann = signed_in("ann")
    expect ann.send(Server.people.list()).size == 2
    office.click("Change ann@example.com")
    office.click("Make a handler")
    expect ann.send(Server.people.list()) fails e and e.kind is :forbidden
    office.click("Change ann@example.com")
    office.click("Disable")
    expect ann.send(Server.people.list()) fails e and e.kind is :signed_out
  })
}

test "a photographer can't give a role, or change their equals or a coordinator" with scenarios {
  play(() => {
    ((ann, _), _) = (invited("ann", :photographer), invited("bo", :photographer))
    inviting = Server.people.invite("cy", "cy@example.com", :photographer)
    expect ann.send(inviting) fails e and e.kind is :forbidden
    for person in ann.send(Server.people.list()) {
      expect ann.send(Server.people.set_disabled(person.id, true)) fails e and e.kind is :forbidden
    }
  })
}

test "a coordinator can disable another, even the first, but not themselves" with scenarios {
  play(() => {
    ((ann, _), first) = (invited("ann", :coordinator), signed_in("coordinator"))
    disable(ann, "coordinator")
    expect first.send(Server.people.list()) fails e and e.kind is :signed_out
    expect disable(ann, "ann") fails e and e.kind is :forbidden
  })
}
