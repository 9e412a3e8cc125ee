// Joining is by invitation only.
import test_tabs { css, open_tab }
import server/scenarios { anonymous, checkpoint }
import ../account { mailed_code, sign_in_by_form }
import ../main { play }
import ../news { mails_to }
import ../reset
import ../sessions { order_of, posted }

with scenarios, test_tabs

test "a visitor is told to ask for an invitation, and a request to join is refused with no mail" {
  play(() => {
    (tab, since) = (open_tab("/"), checkpoint())
    expect tab.is_visible("No account yet? Ask the shelter for an invitation.")
    expect tab.texts(css("button")) == ["Sign in"]

    code: Text? = each(none, some("123456"))
    expect anonymous().send(Server.account.join("Di", "di@example.com", "a-password", code)) fails e
      and e.message == "You need an invitation to join."
    anonymous().send(Server.reset.send_link("di@example.com"))
    expect mails_to("di", since).is_empty()
    expect anonymous().send(Server.account.sign_in("di@example.com", "a-password")) fails _
  })
}

test "someone whom a photographer invites chooses a password and books a dog" {
  play(() => {
    (pat, id) = posted()
    (office, since) = (pat.open_tab("/people"), checkpoint())
    office.type("Their name", "Di")
    office.type("Their email", "di@example.com")
    office.click("Invite")

    phone = open_tab("/reset#{mailed_code("di", since)}", browser: "phone")
    phone.type("Password", "dis-password")
    phone.click("Set password")
    phone.click("Sign in with it")
    sign_in_by_form(phone, "di", "dis-password")
    phone.click("Portraits")
    phone.type("Dog's name", "Fig")
    phone.click("Reserve a place")
    expect order_of(pat, id) == "Fig"
  })
}
