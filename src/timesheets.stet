// Recording the hours that an apprentice really worked in a week of a placement.
import calls { Edit, Seen }
import server/backend { Staff, Tx, User }
import server/private_rows { Private }
import ../share/hours { hours_of, Mix }
import ../share/posting { Note }
import ../share/weeks { Week }
import ./access
import ./account
import ./counting
import ./mixes
import ./rows { Application, Program, Timesheet }
import ./state { State }

// One apprentice's week, and the application for the placement that a coordinator was shown in it.
// Canceling and restoring can give a past week to another.
pub data Slot { apprentice_id: Text, week: Week, application_id: Text }

// Whether the week still belongs to that placement.
spec fn Slot.is_as_shown(self, db: State) -> Bool {
  db.holds(@apprentice_id, @application_id)
    and db.applications.row(@application_id) is some(held)
    and held.weeks.first <= @week <= held.weeks.last
}

fn Slot.placement(self, db: State) -> Application? {
  claim (result is not none) == @is_as_shown(db)
  claim result is none or result == db.applications.row(@application_id)

  made = try db.applications.get(@application_id)
  is_held = made.apprentice_id == @apprentice_id and made.status is :accepted
  if is_held and made.weeks.has(@week) { made } else { none }
}

// What a coordinator fills in.
pub data Sheet { hours: Mix, note: Note = "" }

pub fn Sheet.new(trade: Program, saved: Timesheet) -> Sheet {
  Sheet { hours: mixes.for_form(trade, saved.hours), note: saved.note }
}

export mutation record(staff: Staff, edit db: State, edit tx: Tx, slot: Slot, sheet: Sheet) {
  check_same_placements(db, [slot])
  _ = placement_to_record(db, slot, weeks.current(tx.now))
  save(edit db, slot, sheet, staff.id)
}

// Records the hours that were posted. If any of the weeks is refused, none is recorded. `gone` has
// the ticked weeks that have since left the screen's list, which are only checked.
export mutation record_as_planned(
  staff: Staff,
  edit db: State,
  edit tx: Tx,
  slots: List<Slot>,
  gone: List<Slot>,
) {
  check_same_placements(db, slots + gone)
  this_week = weeks.current(tx.now)
  spec start = db
  for slot in slots {
    // Each week that has been added so far was held, and is over.
    invariant identical(db.applications, start.applications)
    invariant every key: (Text, Week) {
      if db.timesheets.row(key) is not none and start.timesheets.row(key) is none {
        key.1 < this_week
          and (any id: Text {
            start.holds(key.0, id) and start.applications.row(id)?.weeks.has(key.1) == true
          })
      }
    }

    // Each belongs to its apprentice, too.
    invariant every key: (Text, Week) {
      identical(db.timesheets.row(key), start.timesheets.row(key))
        or db.timesheets.row(key)?.owner == key.0
    }

    held = placement_to_record(db, slot, this_week)
    save(edit db, slot, Sheet { hours: db.posting(held.placement_id).terms.weekly }, staff.id)
  }
}

export mutation correct(staff: Staff, edit db: State, slot: Slot, change: Edit<Sheet>) -> Sheet {
  saved = saved_week(db, staff, slot)
  sheet = change.over(Sheet(db.program_of(slot.apprentice_id), saved))
  has_same_words = sheet.note.words().list() == saved.note.words().list()
  save(edit db, slot, sheet, if has_same_words { saved.note_author_id } else { staff.id })
  saved_sheet(db, staff, slot)
}

// Puts the week back among those that are waiting to be recorded.
export mutation erase(staff: Staff, edit db: State, slot: Slot, seen: Seen<Sheet>) {
  claim if succeeds { slot.is_as_shown(old db) }

  seen.check_unchanged(saved_sheet(db, staff, slot))
  db.timesheets.remove((slot.apprentice_id, slot.week))
}

// Names everyone whose week now belongs to another placement than the one that was shown.
fn check_same_placements(db: State, slots: [Slot]) {
  var changed = Set<Text>()
  for slot in slots {
    if slot.placement(db) is none and db.held_in(slot.apprentice_id, slot.week) is not none {
      changed.add(slot.apprentice_id)
    }
  }

  if changed.is_empty() { return }
  names = changed.map(id => account.name_of(db, id)).join(", ")
  fail calls.invalid(
    "Nothing was saved, because a week now belongs to another placement for {names}. Look it over, and record it afresh."
  ).with_code("other_placement")
}

fn placement_to_record(db: State, slot: Slot, this_week: Week) -> Application {
  name = account.name_of(db, slot.apprentice_id)
  held = slot.placement(db) else fail calls.invalid("{name} had no placement in that week.")
  if slot.week >= this_week { fail calls.invalid("That week isn't over yet.") }
  if db.timesheets.has((slot.apprentice_id, slot.week)) {
    fail calls.invalid(
      "That week has already been recorded for {name}. You can correct it in their logbook."
    )
  }

  held
}

fn saved_week(db: State, staff: Staff, slot: Slot) -> Timesheet {
  check_same_placements(db, [slot])
  if slot.placement(db) is none or not db.timesheets.has((slot.apprentice_id, slot.week)) {
    fail calls.invalid("That week's record has been erased.")
  }

  access.records(db, User.of_staff(staff), slot.apprentice_id).timesheets[slot.week]
}

fn saved_sheet(db: State, staff: Staff, slot: Slot) -> Sheet {
  saved = saved_week(db, staff, slot)
  Sheet(db.program_of(slot.apprentice_id), saved)
}

fn save(edit db: State, slot: Slot, sheet: Sheet, note_author_id: Text) {
  proved require slot.is_as_shown(db)

  // What will be counted for this week is what was sent, and no other week changes.
  claim if succeeds {
    every kind_id: Int {
      counting.worked_in(db, slot.apprentice_id, slot.week, kind_id)
        == hours_of(sheet.hours, kind_id)
    }
  }

  claim db.timesheets.differs_only_at((old db).timesheets, (slot.apprentice_id, slot.week))

  worked = mixes.week_to_save(db.program_of(slot.apprentice_id), sheet.hours)
  timesheet = Timesheet { hours: worked, note: sheet.note, note_author_id }
  db.timesheets.put((slot.apprentice_id, slot.week), Private(slot.apprentice_id, timesheet))
}
