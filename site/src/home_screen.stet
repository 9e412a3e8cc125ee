// The first screen has a card for each session that's coming up or under way.
import icons { Icon }
import locale
import ../../src/account
import ../../src/sessions
import ../../src/sheet { Sheet }
import ./layout { Shell }
import ./my_dogs
import ./session_parts { SlotStrip, StatusBadge }
import ./shoot { Cue }
import ./words

view HomeScreen() at "/" in Shell {
  live upcoming = await Server.sessions.upcoming()
  live may_post = await Server.account.is_staff()

  <header>
    <hgroup>
      <h1>"Portrait sessions"</h1>
      <p>"Reserve a place for each dog you'll bring, and we'll work out when to fetch it."</p>
    </hgroup>
    if @may_post {
      <a class="button primary" href="/sessions/new"><Icon name={icons.plus}/>"Post a session"</a>
    }
  </header>
  for sheet in @upcoming if sheet.status is :locked | :under_way { <Cue sheet={sheet}/> }
  if @upcoming.is_empty() {
    <p class="empty">
      <Icon name={icons.camera}/>
      "No sessions are coming up. They'll appear here as photographers post them."
    </p>
  }
  <ul class="session-cards">
    for sheet in @upcoming { <SessionCard sheet={sheet}/> }
  </ul>
}

view SessionCard(sheet: Sheet) {
  live starts = sheet.details.starts
  live mine = my_dogs.still_to_come(sheet)

  <li class="card session-card">
    <p class="date-tile">
      <span>{locale.moment_date(@starts, :short_weekday)}</span>
      <b>{locale.moment_date(@starts, :month_and_day)}</b>
    </p>
    <div class="stack">
      <div>
        <div class="row">
          <h2><a href="/sessions/{sheet.id}">{sheet.details.title}</a></h2>
          <StatusBadge status={sheet.status}/>
        </div>
        <p class="facts">
          <span><Icon name={icons.clock}/>{words.hours(sheet)}</span>
          <span><Icon name={icons.map_pin}/>{sheet.details.place}</span>
          <span><Icon name={icons.camera}/>{sheet.photographer}</span>
        </p>
      </div>
      if sheet.status is :canceled { return }
      <SlotStrip sheet={sheet}/>
      <p class="summary">
        "{words.booked(sheet)} in {words.slots(sheet.details.slot_count)}."
        if sheet.status is :open { " {words.room(sheet)}" }
      </p>
      if not @mine.is_empty() {
        <ul class="fetches" aria-label="When to fetch your dogs">
          for (row, booking) in @mine key booking.dog_id {
            <li>
              if row.turn is :current {
                <b>{booking.profile.name}</b> " is posing"
              } else {
                "Fetch " <b>{booking.profile.name}</b> " at {words.clock(row.fetch_at)}"
              }
            </li>
          }
        </ul>
      }
    </div>
  </li>
}
