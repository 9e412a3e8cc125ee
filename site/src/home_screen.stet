// The first screen lists the sessions that are coming up.
import locale
import ../../src/account
import ../../src/sessions
import ./layout { Shell }

view HomeScreen() at "/" in Shell {
  live upcoming = await Server.sessions.upcoming()
  live is_staff = await Server.account.is_staff()

  <header>
    <h1>"Portrait sessions"</h1>
    if @is_staff {
      <a class="button primary" href="/sessions/new">"Post a session"</a>
    }
  </header>
  if @upcoming.is_empty() { <p class="empty">"No sessions are coming up."</p> }
  <ul class="list">
    for listed in @upcoming {
      <li>
        <h2><a href="/sessions/{listed.id}">{listed.details.title}</a></h2>
        {locale.date_time(listed.details.starts)}
      </li>
    }
  </ul>
}
