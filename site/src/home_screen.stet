// The first screen lists the sessions that are coming up.
import locale
import ../../src/sessions
import ./layout { Layout }

view HomeScreen() at "/" in Layout {
  live upcoming = await Server.sessions.upcoming()

  <header>
    <h1>"Portrait sessions"</h1>
    <button on.click={Server.sign_out("/")}>"Sign out"</button>
  </header>
  if @upcoming.is_empty() { <p class="empty">"No sessions are coming up."</p> }
  <ul class="list">
    for listed in @upcoming {
      <li><h2>{listed.details.title}</h2>{locale.date_time(listed.details.starts)}</li>
    }
  </ul>
}
