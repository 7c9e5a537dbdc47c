// Recording the hours that an apprentice really worked in a week of a placement.
import calls { Edit, Seen }
import server/backend { Staff, Tx, User }
import server/private_rows { Private }
import ../share/hours { hours_of, Mix }
import ../share/posting { Note }
import ../share/weeks { Week }
import ./access
import ./account
import ./counting
import ./mixes
import ./rows { Application, Program, Timesheet }
import ./state { State }

// One apprentice's week.
pub data Slot { apprentice_id: Text, week: Week }

// What a coordinator fills in.
pub data Sheet { hours: Mix, note: Note = "" }

pub fn Sheet.new(trade: Program, saved: Timesheet) -> Sheet {
  Sheet { hours: mixes.for_form(trade, saved.hours), note: saved.note }
}

export mutation record(staff: Staff, edit db: State, edit tx: Tx, slot: Slot, sheet: Sheet) {
  _ = placement_to_record(db, slot, weeks.current(tx.now))
  save(edit db, staff, slot, sheet)
}

// Records the hours that were posted. If any of the weeks is refused, none is recorded.
export mutation record_as_planned(staff: Staff, edit db: State, edit tx: Tx, slots: List<Slot>) {
  this_week = weeks.current(tx.now)
  spec start = db
  for slot in slots {
    // Each week that has been added so far was held, and is over.
    invariant identical(db.applications, start.applications)
    invariant every key: (Text, Week) {
      if db.timesheets.row(key) is not none and start.timesheets.row(key) is none {
        key.1 < this_week and start.held_in(key.0, key.1) is not none
      }
    }

    // Each belongs to its apprentice, too.
    invariant every key: (Text, Week) {
      identical(db.timesheets.row(key), start.timesheets.row(key))
        or db.timesheets.row(key)?.owner == key.0
    }

    held = placement_to_record(db, slot, this_week)
    save(edit db, staff, slot, Sheet { hours: db.placement(held.placement_id).terms.weekly })
  }
}

export mutation correct(staff: Staff, edit db: State, slot: Slot, change: Edit<Sheet>) -> Sheet {
  sheet = change.over(saved_sheet(db, staff, slot))
  save(edit db, staff, slot, sheet)
  saved_sheet(db, staff, slot)
}

// Puts the week back among those that are waiting to be recorded.
export mutation erase(staff: Staff, edit db: State, slot: Slot, seen: Seen<Sheet>) {
  seen.check_unchanged(saved_sheet(db, staff, slot))
  db.timesheets.remove((slot.apprentice_id, slot.week))
}

fn placement_to_record(db: State, slot: Slot, this_week: Week) -> Application {
  name = account.name_of(db, slot.apprentice_id)
  held = db.held_in(slot.apprentice_id, slot.week)
    else fail calls.invalid("{name} had no placement in that week.")
  if slot.week >= this_week { fail calls.invalid("That week isn't over yet.") }
  if db.timesheets.has((slot.apprentice_id, slot.week)) {
    fail calls.invalid(
      "That week has already been recorded for {name}. You can correct it in their logbook."
    )
  }

  held
}

fn saved_sheet(db: State, staff: Staff, slot: Slot) -> Sheet {
  if not db.timesheets.has((slot.apprentice_id, slot.week)) {
    fail calls.invalid("That week's record has been erased.")
  }

  saved = access.records(db, User.of_staff(staff), slot.apprentice_id).timesheets[slot.week]
  Sheet(db.program_of(slot.apprentice_id), saved)
}

fn save(edit db: State, staff: Staff, slot: Slot, sheet: Sheet) {
  // What will be counted for this week is what was sent, and no other week changes.
  claim if succeeds {
    every kind_id: Int {
      counting.worked_in(db, slot.apprentice_id, slot.week, kind_id)
        == hours_of(sheet.hours, kind_id)
    }
  }

  claim db.timesheets.differs_only_at((old db).timesheets, (slot.apprentice_id, slot.week))

  worked = mixes.week_to_save(db.program_of(slot.apprentice_id), sheet.hours)
  timesheet = Timesheet { hours: worked, note: sheet.note, coordinator_id: staff.id }
  db.timesheets.put((slot.apprentice_id, slot.week), Private(slot.apprentice_id, timesheet))
}
