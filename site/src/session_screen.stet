// One session: its running order, and beside that what the reader can do in it.
import icons { Icon }
import ../../src/sessions
import ../../src/sheet { Sheet }
import ./dog_forms { ReservePanel }
import ./layout { Shell }
import ./my_dogs
import ./photographer_panel { PhotographerPanel }
import ./running_order { RunningOrder, SetAside }
import ./session_parts { SlotStrip, StatusBadge }
import ./shoot
import ./words

view SessionScreen(id: Text) at "/sessions/{id}" in Shell {
  live sheet = await Server.sessions.get(id)

  <title>{@sheet.details.title}</title>
  <Heading sheet={@sheet}/>
  if @sheet.is_in_charge and @sheet.rows.first_where(row => row.turn is :current) is some(current) {
    <shoot.Controls sheet={@sheet} current={current}/>
  }
  <shoot.Cue sheet={@sheet}/>
  <div class="session">
    <SidePanels sheet={@sheet}/>
    <section class="card stack">
      <div class="row">
        <hgroup>
          <h2>"Running order"</h2>
          <p>{totals(@sheet)}</p>
        </hgroup>
        if @sheet.dog_count > 0 {
          <button class="ghost end print wide-only" on.click={Window.print()}>
            <Icon name={icons.printer}/>"Print"
          </button>
        }
      </div>
      <SlotStrip sheet={@sheet}/>
      <RunningOrder sheet={@sheet}/>
      if not @sheet.set_aside.is_empty() { <SetAside sheet={@sheet}/> }
    </section>
  </div>
}

view Heading(sheet: Sheet) {
  <div class="session-heading">
    <div class="row"><h1>{sheet.details.title}</h1><StatusBadge status={sheet.status}/></div>
    <p class="facts">
      <span><Icon name={icons.calendar}/>{words.day(sheet.details.starts)}</span>
      <span><Icon name={icons.clock}/>{words.hours(sheet)}</span>
      <span><Icon name={icons.map_pin}/>{sheet.details.place}</span>
      <span><Icon name={icons.camera}/>{sheet.photographer}</span>
    </p>
    if sheet.stage is :locked | :finished | :canceled {
      <p class="stage-notice" class.danger={sheet.stage is :canceled}>
        <Icon name={icons.lock}/>{sheet.why_closed else ""}
      </p>
    }
    if not sheet.details.note.is_blank() { <p class="note">{sheet.details.note}</p> }
  </div>
}

view SidePanels(sheet: Sheet) {
  <aside class="stack">
    if sheet.is_in_charge and sheet.stage is :open | :locked | :finished {
      <PhotographerPanel sheet={sheet}/>
    }
    if not sheet.is_in_charge and sheet.moves.has(:end) { <shoot.OverduePanel sheet={sheet}/> }
    if not my_dogs.still_to_come(sheet).is_empty() { <my_dogs.MyDogsPanel sheet={sheet}/> }
    if sheet.stage is :open { <ReservePanel sheet={sheet}/> }
  </aside>
}

fn totals(sheet: Sheet) -> Text {
  empty = sheet.rows.count(row => row.booking is none)
  size = "{words.slots(sheet.details.slot_count)} of {sheet.details.slot_minutes} minutes"
  gaps = if empty == 0 { "" } else { ", with {empty.with_noun("empty slot", "empty slots")}" }
  "{words.booked(sheet)} in {size}{gaps}"
}
