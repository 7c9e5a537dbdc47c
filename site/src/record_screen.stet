// The coordinator's weekly job: every past week of a placement that has no hours yet.
import extra/data_table { DataTable }
import widgets/toasts
import ../../src/logbook { Entry }
import ../../src/timesheets
import ./layout { Shell }
import ./mix_views { MixLegend }
import ./timesheet_dialogs { entry_id, RecordDialog }
import ./week_ticks { week_ticks }
import ./wording { start_of, week_count, week_dates }

view RecordScreen() at "/record" in Shell {
  live due = await Server.logbook.due()
  live columns = [
    data_table.column("apprentice", "Apprentice", also_shows: ["company"]),
    data_table.column("monday", "Week", searchable: false),
    data_table.column("hours", "Planned hours", cell_class: "wrap", has_data: false),
    data_table.actions_column("Record", width: 110),
  ]
  live table =
    data_table.table(@due, entry_id, @columns, default_sort: "monday,apprentice", selectable: true)
  live ticks = week_ticks(@due, @table)
  var opened: Entry? = none

  fn record_selected() {
    slots = @ticks.ticked
    await Server.timesheets.record_as_planned(slots, @ticks.gone) catch e {
      if e.code == "other_placement" { @ticks.clear() }
      fail e
    }

    @ticks.clear()
    toasts.show("Recorded {week_count(slots.size)}.", kind: :success)
  }

  <title>"Record hours"</title>
  <header>
    <hgroup>
      <h1>"Record hours"</h1>
      <p>
        "Tick the weeks that went as planned, and open the others to enter what was really worked."
      </p>
    </hgroup>
  </header>
  <DataTable
    table={@table}
    label="Weeks to record"
    empty="Nothing is waiting. Each week of a placement shows here once it's over."
  >
    view buttons() {
      <button
        class="primary"
        disabled={not @ticks.has_any_to_send}
        on.click={await record_selected()}
      >
        "Record as planned"
      </button>
    }
    view cell(entry, field) {
      match field {
        "apprentice" => <div>
          <a href="/apprentices/{entry.slot.apprentice_id}">{entry.apprentice}</a>
          <small class="under">{entry.company}</small>
        </div>
        "monday" => "{week_dates(entry.slot.week)}"
        "hours" => <MixLegend kinds={entry.kinds} mix={entry.planned}/>
        else => <button
          class="small"
          aria-label="Record {entry.apprentice}'s week of {start_of(entry.slot.week)}"
          on.click={@opened = entry}
        >
          "Record…"
        </button>
      }
    }
  </DataTable>
  if @opened is some(opened) { <RecordDialog entry={opened} on.close={@opened = none}/> }
}
