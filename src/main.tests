// Scenes run the real main on a simulated network, disk and clock.
import time
import server/members
import server/rules
import server/scenarios
import server/scenarios { checkpoint, wait }
import ./account { joined, signed_in }  // `joined` is so that stet eval has it
import ./sessions

// Starts the server and runs a scene. Put any settings that the server needs here, as in "LIMIT=5".
pub fn play(scene: fn()) { play_with(main, scene) }

fn play_with(server: concurrent fn() -> u8, scene: fn()) {
  settings: [Str] = [
    "ADMIN_EMAIL=coordinator@example.com",
    "ADMIN_PASSWORD=a-password",
    "SMTP={scenarios.mail_relay_address("smtp")}",
    "MAIL_FROM=app@example.com",
    "SITE_URL=https://app.example",
  ]

  scenarios.run(server, settings: settings, scene)
}

// A time in March 2027, in UTC. A scene starts just after 09:00 on Monday the 1st.
pub fn march(day: Int, clock: Str) -> Moment {
  time.parse("2027-03-{day.zero_pad(2)}T{clock}:00Z") else panic("not a time")
}

pub fn wait_until(at: Moment) { wait(Duration.from_ms(at.ms() - checkpoint().at)) }

fn add_uninvited_account() {
  with saved_state.Store = database.open(state.store_options) {
    password = members.hash_password("a-password", database)
    database.change(rules.no_caller(), (_, tx) => {
      ann = members.add_account(edit tx, "ann@example.com", password, database)
      members.confirm_address(
        edit tx,
        ann.id,
        "ann@example.com",
        members.allowed_by_app(),
        database,
      )
    })
  }
}

fn main_after_open_joining() -> u8 {
  add_uninvited_account() catch e { panic("{e}") }
  main()
}

test "a handler who joined by themselves, while that was open, can still sign in" with scenarios {
  play_with(main_after_open_joining, () => {
    expect signed_in("ann").send(Server.sessions.upcoming()).is_empty()
  })
}
