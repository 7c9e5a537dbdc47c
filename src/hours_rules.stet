// The store's rules about credited and recorded hours. state.stet says how to read them.
import server/saved_state { Checks, Tx }
import ../share/weeks
import ./roles { Role }
import ./state { State }

// Forbids anyone else from adding, changing or removing a credit or a recorded week.
pub fn only_coordinators_record(before: State, after: State, edit tx: Tx) {
  is_untouched = after.credits.all_changes(before.credits, (_, _, _) => false)
    and after.timesheets.all_changes(before.timesheets, (_, _, _) => false)
  holds = tx.role >= Role.coordinator.rank() or is_untouched
  kept = tx.keeps_rule("only a coordinator records hours", holds)
  proved require kept
}

// Forbids recording a week that isn't over, or in which the apprentice holds no placement.
pub fn only_past_held_weeks_are_recorded(before: State, after: State, edit tx: Tx) {
  holds = after.timesheets.all_changes(before.timesheets, (key, earlier, _) => {
    (apprentice_id, week) = key
    earlier is not none
      or (week < weeks.current(tx.now) and after.held_in(apprentice_id, week) is not none)
  })

  kept = tx.keeps_rule("only a placement's past weeks are recorded", holds)
  proved require kept
}

// Forbids canceling a placement that has a recorded week, or ending it before one.
pub fn recorded_weeks_are_never_cut(before: State, after: State, edit tx: Tx) {
  holds = after.applications.all_changes(before.applications, (_, earlier, edited) => {
    was = earlier else return true
    made = edited else return false
    was.status is not :accepted or after.recorded_weeks(was.apprentice_id).all(week => {
      not was.weeks.has(week) or (made.status is :accepted and made.weeks.has(week))
    })
  })

  kept = tx.keeps_rule("a recorded week stays in its placement", holds)
  proved require kept
}

// ## The invariant

// Forbids a row with another owner. It couldn't be opened, so its hours would go uncounted.
pub fn hours_belong_to_their_apprentice(before: State, after: State, edit checks: Checks) {
  holds = after.credits.all_changes(
    before.credits,
    (id, _, edited) => edited is none or edited?.owner == id,
  )
    and after.timesheets.all_changes(
      before.timesheets,
      (key, _, edited) => edited is none or edited?.owner == key.0,
    )
  kept = checks.keeps_rule("saved hours belong to their apprentice", holds)
  proved require kept
}
