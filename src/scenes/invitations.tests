// What becomes of an invitation when its sender loses the right to send it.
import tasks
import test_tabs { css }
import server/scenarios { TestClient, anonymous, checkpoint, kill, start, wait }
import ../account { mailed_code, signed_in }
import ../main { play }
import ../news { hold_up_mail, let_mail_go, mails_to }
import ../people {
  accepts, disable, enable, give_role, id_of, invited, send_invitation, withdraw_invitation,
}
import ../reset
import ../roles { Role }

with scenarios, test_tabs

fn disabled_names(reader: TestClient) -> Text {
  reader.send(Server.people.list())
    .filter(it => it.is_disabled)
    .map(it => it.name)
    .sorted()
    .join(" ")
}

fn cora_and_kit() -> (TestClient, TestClient) {
  (invited("cora", :coordinator).0, invited("kit", :coordinator).0)
}

test "disabling someone disables their waiting invitations, and enabling them restores none" {
  play(() => {
    ((cora, kit), (pat, _)) = (cora_and_kit(), invited("pat", :photographer))
    (zed, hal, eve) = (
      send_invitation(cora, "zed", :coordinator),
      send_invitation(cora, "hal"),
      send_invitation(pat, "eve"),
    )
    expect accepts(send_invitation(cora, "dot"))
    kill()
    start([])

    office = kit.open_tab("/people")
    office.click("Change cora@example.com")
    office.click("Disable")
    expect office.texts(css("tbody tr", showing: "Disabled")) == [
      "cora cora@example.com coordinator Disabled",
      "hal hal@example.com handler Invited Disabled",
      "zed zed@example.com coordinator Invited Disabled",
    ]
    expect not accepts(zed) and not accepts(hal)

    enable(kit, "cora")
    expect disabled_names(kit) == "hal zed" and not accepts(zed) and not accepts(hal)
    expect signed_in("dot").send(Server.account.my_name()) == "dot" and accepts(eve)
    enable(kit, "hal")
    expect accepts(send_invitation(kit, "hal"))
  })
}

test "a new role disables just the invitations that it couldn't have sent, of those sent last" {
  play(() => {
    (cora, kit) = cora_and_kit()
    (zed, hal) = (send_invitation(cora, "zed", :coordinator), send_invitation(cora, "hal"))
    _ = send_invitation(cora, "ida", :photographer)
    ida = send_invitation(kit, "ida", :photographer)
    role = each(Role.photographer, Role.handler)
    give_role(kit, "cora", role)
    expect not accepts(zed) and accepts(ida)
    expect accepts(hal) == (role is :photographer)
  })
}

test "an invitation goes by the role that it would now give, and not the one it was sent with" {
  play(() => {
    (cora, kit) = cora_and_kit()
    zed = send_invitation(cora, "zed")
    give_role(cora, "zed", :coordinator)
    give_role(kit, "cora", :photographer)
    expect not accepts(zed)
  })
}

test "a disabled invitation isn't mailed late, or replaced by asking for a new link" {
  play(() => {
    (cora, kit) = cora_and_kit()
    since = hold_up_mail()
    cora.send(Server.people.invite("zed", "zed@example.com", :coordinator))
    disable(kit, "cora")
    let_mail_go()
    wait(30m)
    anonymous().send(Server.reset.send_link("zed@example.com"))
    expect mails_to("zed", since).is_empty()
  })
}

test "a photographer can't restore a coordinator's invitation, but disabling its sender ends it" {
  play(() => {
    ((cora, kit), (pat, _)) = (cora_and_kit(), invited("pat", :photographer))
    _ = send_invitation(cora, "zed", :coordinator)
    give_role(kit, "cora", :handler)
    expect disabled_names(kit) == "zed"
    expect enable(pat, "zed") fails e and e.kind is :forbidden
    enable(kit, "zed")
    disable(pat, "cora")
    expect disabled_names(kit) == "cora zed"
  })
}

test "a restored invitation outlasts a new role that could have sent it" {
  play(() => {
    (cora, kit) = cora_and_kit()
    _ = send_invitation(cora, "hal")
    disable(kit, "cora")
    enable(kit, "hal")
    give_role(kit, "cora", :photographer)
    expect disabled_names(kit) == "cora"
  })
}

test "an invitation that races its sender's disabling or demotion is refused or disabled" {
  play(() => {
    (cora, kit) = cora_and_kit()
    (cora_id, is_demoted) = (id_of(kit, "cora"), each(false, true))
    people = [copy cora, copy kit]
    requests = [
      Server.people.invite("zed", "zed@example.com", :coordinator),
      if is_demoted {
        Server.people.set_role(cora_id, :photographer)
      } else {
        Server.people.set_disabled(cora_id, true)
      },
    ]
    simulate(only: [], () => {
      statuses = tasks.map_index(2, i => people[i].post_call(requests[i]).status())
      zed = kit.send(Server.people.list()).first_where(it => it.name == "zed")
      expect statuses[1] == 200
      expect zed?.is_disabled == if statuses[0] == 200 { some(true) } else { none }
    })
  })
}

// What People lists for that address, as in "Gus handler invited".
fn listed(reader: TestClient, mailbox: Str) -> List<Text> {
  reader.send(Server.people.list())
    .filter(it => it.email == "{mailbox}@example.com")
    .map(it => "{it.name} {it.role.name} {if it.is_invited { "invited" } else { "accepted" }}")
}

test "a link lasts a week, and an invitation that has run out is still disabled with its sender" {
  play(() => {
    ((pat, _), (kit, _)) = (invited("pat", :photographer), invited("kit", :coordinator))
    (gus, hal) = (send_invitation(pat, "Gus"), send_invitation(pat, "Hal"))
    wait(24h * 6)
    expect accepts(hal)
    wait(24h * 2)
    expect not accepts(gus) and listed(kit, "gus") == ["Gus handler invited"]
    disable(kit, "pat")
    expect disabled_names(kit) == "Gus pat"
  })
}

test "inviting again replaces the link, the name and the role, but not once it's accepted" {
  play(() => {
    (kit, _) = invited("kit", :coordinator)
    first = send_invitation(kit, "Quinn", :photographer)
    wait(10m)
    since = checkpoint()
    kit.send(Server.people.invite("Quin", "quinn@example.com", :handler))
    second = mailed_code("quinn", since)
    expect not accepts(first) and accepts(second)
    expect listed(kit, "quinn") == ["Quin handler accepted"]

    expect send_invitation(kit, "Quinn", :photographer) fails e and e.code == "taken"
    expect withdraw_invitation(kit, "quinn") fails e and e.message.contains("can't be withdrawn")
    expect listed(kit, "quinn") == ["Quin handler accepted"]
  })
}
