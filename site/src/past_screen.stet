// The sessions that are over or canceled. Searching for a dog finds when it was last booked.
import locale
import extra/data_table { DataTable }
import ../../src/sessions
import ./layout { Shell }
import ./session_parts { StatusBadge }

view PastScreen() at "/past" in Shell {
  live past = await Server.sessions.past()
  live columns = [
    data_table.column("title", "Session", cell_class: "wrap"),
    data_table.column("starts", "Date", searchable: false),
    data_table.column("photographer", "Photographer", filter: true),
    data_table.column("dogs", "Dogs", sortable: false, cell_class: "wrap"),
    data_table.column("status", "Status", searchable: false),
  ]
  live table = data_table.table(@past, session => session.id, @columns)

  <title>"Past sessions"</title>
  <hgroup>
    <h1>"Past sessions"</h1>
    <p>"Search for a dog to see when it was last booked, and whether it missed its portrait."</p>
  </hgroup>
  <DataTable table={@table} label="Past sessions" empty="No session is over yet.">
    view cell(session, field) {
      match field {
        "title" => <a class="row-link" href="/sessions/{session.id}">{session.title}</a>
        "starts" => "{locale.moment_date(session.starts)}"
        "status" => <StatusBadge status={session.status}/>
        else => "{@table.cell_text(session, field)}"
      }
    }
  </DataTable>
}
