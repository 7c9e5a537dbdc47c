// The coordinator's weekly job: every past week of a placement that has no hours yet.
import extra/data_table { DataTable }
import widgets/toasts
import ../../src/logbook { Entry }
import ../../src/timesheets { Slot }
import ./layout { Shell }
import ./mix_views { MixLegend }
import ./timesheet_dialogs { entry_id, RecordDialog }
import ./wording { start_of, week_count, week_dates }

fn week_of(slot: Slot) -> (Text, Int) { (slot.apprentice_id, slot.week) }

view RecordScreen() at "/record" in Shell {
  live due = await Server.logbook.due()
  live columns = [
    data_table.column("apprentice", "Apprentice", also_shows: ["company"]),
    data_table.column("monday", "Week", searchable: false),
    data_table.column("hours", "Planned hours", cell_class: "wrap", has_data: false),
    data_table.actions_column("Record", width: 110),
  ]
  live table =
    data_table.table(@due, entry_id, @columns, default_sort: "monday,apprentice", selectable: true)
  var opened: Entry? = none

  // The table forgets a tick when its row goes, as it does if the week is given to another
  // placement. So `gone` keeps those for the server to check, unless the week is ticked again.
  var ever_ticked = List<Slot>()
  live ticked = @table.selected_rows().map(entry => entry.slot)
  live listed = Map.of(@due, entry => (week_of(entry.slot), entry.slot))
  live ticked_weeks = Set.of(@ticked.map(week_of))
  live gone =
    @ever_ticked.filter(it => @listed.get(week_of(it)) != it and not @ticked_weeks.has(week_of(it)))

  task remember_ticks {
    restart on @ticked

    @ever_ticked = @gone + @ticked
  }

  fn clear_ticks() {
    @table.clear_selection()
    @ever_ticked = []
  }

  fn record_selected() {
    slots = @ticked
    await Server.timesheets.record_as_planned(slots, @gone) catch e {
      if e.code == "other_placement" { clear_ticks() }
      fail e
    }

    clear_ticks()
    toasts.show("Recorded {week_count(slots.size)}.", kind: :success)
  }

  <title>"Record hours"</title>
  <header>
    <hgroup>
      <h1>"Record hours"</h1>
      <p>
        "Tick the weeks that went as planned, and open the others to enter what was really worked."
      </p>
    </hgroup>
  </header>
  <DataTable
    table={@table}
    label="Weeks to record"
    empty="Nothing is waiting. Each week of a placement shows here once it's over."
  >
    view buttons() {
      <button
        class="primary"
        disabled={@ticked.is_empty() and not @gone.any(it => @listed.has(week_of(it)))}
        on.click={await record_selected()}
      >
        "Record as planned"
      </button>
    }
    view cell(entry, field) {
      match field {
        "apprentice" => <div>
          <a href="/apprentices/{entry.slot.apprentice_id}">{entry.apprentice}</a>
          <small class="under">{entry.company}</small>
        </div>
        "monday" => "{week_dates(entry.slot.week)}"
        "hours" => <MixLegend kinds={entry.kinds} mix={entry.planned}/>
        else => <button
          class="small"
          aria-label="Record {entry.apprentice}'s week of {start_of(entry.slot.week)}"
          on.click={@opened = entry}
        >
          "Record…"
        </button>
      }
    }
  </DataTable>
  if @opened is some(opened) { <RecordDialog entry={opened} on.close={@opened = none}/> }
}
