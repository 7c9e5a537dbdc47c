// One apprentice's hours, week by week.
import extra/data_table
import ../../share/hours
import ../../src/logbook { Entry, Logbook }
import ./layout { Shell }
import ./mix_views { MixLegend }
import ./timesheet_dialogs { CorrectDialog, entry_id, RecordDialog }
import ./wording { hours_text, start_of, week_dates }

view LogbookScreen() at "/logbook" in Shell {
  live book = await Server.logbook.of(none)

  <title>"Logbook"</title>
  <header>
    <hgroup>
      <h1>"Logbook"</h1>
      <p>"The hours that your coordinator has recorded. Tell them if a week looks wrong."</p>
    </hgroup>
  </header>
  <LogbookTable book={@book}/>
}

pub view LogbookTable(book: Logbook, is_editable: Bool = false) {
  live columns = [
    data_table.column("monday", "Week"),
    data_table.column("company", "Employer"),
    data_table.column("hours", "Hours", cell_class: "wrap", has_data: false),
    data_table.column("total", "In all", numeric: true, has_data: false),
    data_table.actions_column("Change", width: 110),
  ].filter(column => is_editable or not column.is_actions)
  live table = data_table.table(book.entries, entry_id, @columns, default_sort: "-monday")
  var opened: Entry? = none

  if hours.total(book.credit) > 0 {
    <div class="card stack credit">
      <h3>"{hours_text(hours.total(book.credit))} credited from earlier work"</h3>
      <MixLegend kinds={book.kinds} mix={book.credit}/>
    </div>
  }
  <data_table.Table
    table={@table}
    label="Past weeks"
    empty="Each week of a placement shows here once it's over."
  >
    view cell(entry, field) {
      match field {
        "monday" => "{week_dates(entry.slot.week)}"
        "company" => <div>{entry.company}<small class="under">{entry.placement}</small></div>
        "hours" => <Worked entry={entry}/>
        "total" => if entry.sheet is some(sheet) { {hours_text(hours.total(sheet.hours))} }
        else => {
          verb = if entry.sheet is none { "Record" } else { "Correct" }
          <button
            class="small"
            aria-label="{verb} the week of {start_of(entry.slot.week)}"
            on.click={@opened = entry}
          >
            "{verb}…"
          </button>
        }
      }
    }
  </data_table.Table>
  if book.entries.size > 10 { <data_table.Footer table={@table}/> }
  if @opened is some(opened) {
    // The form follows the saved hours, so that it can show another coordinator's correction.
    latest: read Entry? = book.entries.first_where(entry => entry.slot == opened.slot)
    if opened.sheet is some(sheet) {
      <CorrectDialog entry={opened} sheet={latest?.sheet else sheet} on.close={@opened = none}/>
    } else {
      <RecordDialog entry={opened} on.close={@opened = none}/>
    }
  }
}

view Worked(entry: Entry) {
  if entry.sheet is some(sheet) {
    <div>
      <MixLegend kinds={entry.kinds} mix={sheet.hours}/>
      if not sheet.note.is_blank() {
        <small class="under about">"{entry.note_author}: {sheet.note}"</small>
      }
    </div>
  } else {
    <span class="badge warning">"Not recorded yet"</span>
  }
}
