// The coordinator's list of apprentices.
import locale
import extra/data_table { DataTable }
import ../../src/progress { RosterRow }
import ./layout { Shell }
import ./wording { EmployerLeftBadge, hours_text }

view RosterScreen() at "/apprentices" in Shell {
  live roster = await Server.progress.roster()
  live columns = [
    data_table.column("name", "Apprentice"),
    data_table.column("program", "Program", filter: true),
    data_table.column("percent", "Done"),
    data_table.column("missing", "Still needs"),
    data_table.column("biggest_gap", "Most to find", filter: true),
    data_table.column("free_from", "This week", also_shows: ["workplace", "next_workplace"]),
  ]
  live table = data_table.table(@roster, row => row.id, @columns, default_sort: "name")

  <title>"Apprentices"</title>
  <header>
    <hgroup>
      <h1>"Apprentices"</h1>
      <p>"Only the hours that count toward a requirement are shown as done."</p>
    </hgroup>
  </header>
  <DataTable
    table={@table}
    label="Apprentices"
    empty="There are no apprentices yet. Add a program, and then invite them under People."
  >
    view cell(row, field) {
      match field {
        "name" => <a class="row-link" href="/apprentices/{row.id}">{row.name}</a>
        "percent" => <div>
          "{row.percent}%"
          <div class="bar" aria-hidden="true"><span style.width="{row.percent}%"></span></div>
        </div>
        "missing" => if row.missing == 0 {
          <span class="badge success">"Finished"</span>
        } else {
          {hours_text(row.missing)}
        }
        "free_from" => <ThisWeek row={row}/>
        else => "{@table.cell_text(row, field)}"
      }
    }
  </DataTable>
}

view ThisWeek(row: RosterRow) {
  if row.has_left {
    <span class="badge">"Has left"</span>
  } else if not row.workplace.is_empty() {
    <Workplace name={row.workplace} detail="Free from {locale.date(row.free_from)}" row={row}/>
  } else if row.missing > 0 and row.next_start is none {
    <span class="badge warning">"No placement"</span>
  }
  if row.next_start is some(monday) {
    <Workplace name="Next: {row.next_workplace}" detail="Starts {locale.date(monday)}" row={row}/>
  }
}

// A row gives this week's workplace or the next one, and its warning goes wherever that's named.
view Workplace(name: Str, detail: Str, row: RosterRow) {
  <div>{name}<small class="under">{detail}</small></div>
  if row.has_employer_left { <EmployerLeftBadge/> }
}
