// The weeks that a coordinator has ticked on the Record screen.
import extra/data_table
import ../../src/logbook { Entry }
import ../../src/timesheets { Slot }

// The table forgets a tick when its row goes, as it does if the week is given to another placement.
// The server has to check those too, so this remembers them.
pub helper week_ticks(due: [Entry], table: data_table.table<Entry>) {
  var ever_ticked = List<Slot>()

  pub live ticked = table.selected_rows().map(entry => entry.slot)
  live ticked_weeks = Set.of(@ticked.map(week_of))
  live listed = Map.of(due, entry => (week_of(entry.slot), entry.slot))

  // The ticks whose rows have gone, unless the week has been ticked again.
  pub live gone =
    @ever_ticked.filter(it => @listed.get(week_of(it)) != it and not @ticked_weeks.has(week_of(it)))

  // If the only ticked week is now due under another placement, no row shows a tick. It's still
  // worth sending, since the refusal is what tells the coordinator.
  live has_changed_placement = @gone.any(it => @listed.has(week_of(it)))
  pub live has_any_to_send = not @ticked.is_empty() or @has_changed_placement

  task remember {
    restart on @ticked

    @ever_ticked = @gone + @ticked
  }

  pub fn clear() {
    table.clear_selection()
    @ever_ticked = []
  }
}

// Whose week it is and when, whichever placement it's under.
fn week_of(slot: Slot) -> (Text, Int) { (slot.apprentice_id, slot.week) }
