// What becomes of an invitation when its sender loses the right to send it.
import tasks
import test_tabs { css }
import server/scenarios { TestClient, anonymous, checkpoint, kill, set_peer, start, wait }
import ../account { mailed_code, signed_in }
import ../main { play }
import ../news { mails_to }
import ../people { id_of, invited }
import ../reset
import ../roles { Role }

with scenarios, test_tabs

// Returns the code in their link.
pub fn invite(sender: TestClient, name: Str, role: Role = :handler) -> Text {
  since = checkpoint()
  sender.send(Server.people.invite(name, "{name.lower_ascii()}@example.com", role))
  mailed_code(name, since)
}

// Uses a link, and returns whether that worked.
pub fn accepts(code: Str) -> Bool {
  anonymous().send(Server.reset.set_password(code, "a-password")) catch e {
    expect e.code == "bad-link"
    return false
  }

  true
}

pub fn set_disabled(staff: TestClient, name: Str, is_disabled: Bool) {
  staff.send(Server.people.set_disabled(id_of(staff, name), is_disabled))
}

pub fn set_role(staff: TestClient, name: Str, role: Role) {
  staff.send(Server.people.set_role(id_of(staff, name), role))
}

fn disabled_names(staff: TestClient) -> Text {
  staff.send(Server.people.list())
    .filter(it => it.is_disabled)
    .map(it => it.name)
    .sorted()
    .join(" ")
}

fn cora_and_kit() -> (TestClient, TestClient) {
  (invited("cora", :coordinator).0, invited("kit", :coordinator).0)
}

test "disabling someone disables their waiting invitations, and enabling them restores none" {
  play(() => {
    ((cora, kit), (pat, _)) = (cora_and_kit(), invited("pat", :photographer))
    (zed, hal, eve) = (invite(cora, "zed", :coordinator), invite(cora, "hal"), invite(pat, "eve"))
    expect accepts(invite(cora, "dot"))
    kill()
    start([])

    office = kit.open_tab("/people")
    office.click("Change cora@example.com")
    office.click("Disable")
    expect office.texts(css("tbody tr", showing: "Disabled")) == [
      "cora cora@example.com coordinator Disabled",
      "hal hal@example.com handler Invited Disabled",
      "zed zed@example.com coordinator Invited Disabled",
    ]
    expect not accepts(zed) and not accepts(hal)

    set_disabled(kit, "cora", false)
    expect disabled_names(kit) == "hal zed" and not accepts(zed) and not accepts(hal)
    expect signed_in("dot").send(Server.account.my_name()) == "dot" and accepts(eve)
    set_disabled(kit, "hal", false)
    expect accepts(invite(kit, "hal"))
  })
}

test "a new role disables just the invitations that it couldn't have sent, of those sent last" {
  play(() => {
    (cora, kit) = cora_and_kit()
    (zed, hal) = (invite(cora, "zed", :coordinator), invite(cora, "hal"))
    _ = invite(cora, "ida", :photographer)
    ida = invite(kit, "ida", :photographer)
    role = each(Role.photographer, Role.handler)
    set_role(kit, "cora", role)
    expect not accepts(zed) and accepts(ida)
    expect accepts(hal) == (role is :photographer)
  })
}

test "an invitation goes by the role that it would now give, and not the one it was sent with" {
  play(() => {
    (cora, kit) = cora_and_kit()
    zed = invite(cora, "zed")
    set_role(cora, "zed", :coordinator)
    set_role(kit, "cora", :photographer)
    expect not accepts(zed)
  })
}

test "a disabled invitation isn't mailed late, or replaced by asking for a new link" {
  play(() => {
    (cora, kit) = cora_and_kit()
    set_peer("smtp", :down)
    since = checkpoint()
    cora.send(Server.people.invite("zed", "zed@example.com", :coordinator))
    set_disabled(kit, "cora", true)
    set_peer("smtp", :ok)
    wait(30m)
    anonymous().send(Server.reset.send_link("zed@example.com"))
    expect mails_to("zed", since).is_empty()
  })
}

test "a photographer can't restore a coordinator's invitation, but disabling its sender ends it" {
  play(() => {
    ((cora, kit), (pat, _)) = (cora_and_kit(), invited("pat", :photographer))
    _ = invite(cora, "zed", :coordinator)
    set_role(kit, "cora", :handler)
    expect disabled_names(kit) == "zed"
    expect set_disabled(pat, "zed", false) fails e and e.kind is :forbidden
    set_disabled(kit, "zed", false)
    set_disabled(pat, "cora", true)
    expect disabled_names(kit) == "cora zed"
  })
}

test "a restored invitation outlasts a new role that could have sent it" {
  play(() => {
    (cora, kit) = cora_and_kit()
    _ = invite(cora, "hal")
    set_disabled(kit, "cora", true)
    set_disabled(kit, "hal", false)
    set_role(kit, "cora", :photographer)
    expect disabled_names(kit) == "cora"
  })
}

test "an invitation that races its sender's disabling or demotion is refused or disabled" {
  play(() => {
    (cora, kit) = cora_and_kit()
    (cora_id, is_demoted) = (id_of(kit, "cora"), each(false, true))
    people = [copy cora, copy kit]
    requests = [
      Server.people.invite("zed", "zed@example.com", :coordinator),
      if is_demoted {
        Server.people.set_role(cora_id, :photographer)
      } else {
        Server.people.set_disabled(cora_id, true)
      },
    ]
    simulate(only: [], () => {
      statuses = tasks.map_index(2, i => people[i].post_call(requests[i]).status())
      zed = kit.send(Server.people.list()).first_where(it => it.name == "zed")
      expect statuses[1] == 200
      expect zed?.is_disabled == if statuses[0] == 200 { some(true) } else { none }
    })
  })
}
