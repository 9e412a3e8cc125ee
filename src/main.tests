// Scenes run the real main on a simulated network, disk and clock.
import server/members
import server/rules
import server/scenarios
import ./account { joined, signed_in }  // `joined` is so that stet eval has it
import ./sessions

// Starts the server and runs a scene. Put any settings that the server needs here, as in "LIMIT=5".
pub fn play(scene: fn()) { play_with(main, scene) }

fn play_with(server: concurrent fn() -> u8, scene: fn()) {
  settings: [Str] = [
    "ADMIN_EMAIL=admin@example.com",
    "ADMIN_PASSWORD=a-password",
    "SMTP={scenarios.mail_relay_address("smtp")}",
    "MAIL_FROM=app@example.com",
    "SITE_URL=https://app.example",
  ]

  scenarios.run(server, settings: settings, scene)
}

fn add_uninvited_account() {
  with saved_state.Store = database.open(state.store_options) {
    password = members.hash_password("a-password", database)
    database.change(rules.no_caller(), (_, tx) => {
      ann = members.add_account(edit tx, "ann@example.com", password, database)
      members.confirm_address(
        edit tx,
        ann.id,
        "ann@example.com",
        members.allowed_by_app(),
        database,
      )
    })
  }
}

fn main_after_open_joining() -> u8 {
  add_uninvited_account() catch e { panic("{e}") }
  main()
}

test "a handler who joined by themselves, while that was open, can still sign in" with scenarios {
  play_with(main_after_open_joining, () => {
    expect signed_in("ann").send(Server.sessions.upcoming()).is_empty()
  })
}
