// What an apprentice's saved rows add up to, said as plainly as possible. None of this is built.
// `progress.tallies` claims to agree with it, so keep the two apart.
import server/private_rows
import ../share/hours { hours_of, Mix, Tally }
import ../share/weeks { Week }
import ./rows { Application, Credit, Timesheet }
import ./state { State }

pub spec fn credit(db: State, apprentice_id: Str) -> Credit? {
  stored = try db.credits.row(apprentice_id)
  stored.read(private_rows.read_as(apprentice_id))
}

pub spec fn timesheet(db: State, apprentice_id: Str, week: Int) -> Timesheet? {
  stored = try db.timesheets.row((apprentice_id, try Week.of(week)))
  stored.read(private_rows.read_as(apprentice_id))
}

pub spec fn worked_in(db: State, apprentice_id: Str, week: Int, kind_id: Int) -> Int {
  saved = timesheet(db, apprentice_id, week) else return 0
  hours_of(saved.hours, kind_id)
}

// The credit counts once, and so does each week that there could be.
pub spec fn recorded(db: State, apprentice_id: Str, kind_id: Int) -> Int {
  credited = if credit(db, apprentice_id) is some(saved) {
    hours_of(saved.hours, kind_id)
  } else {
    0
  }

  credited + range_list(0, 400_001).sum(week => worked_in(db, apprentice_id, week, kind_id))
}

// What one placement should give in its weeks that haven't been recorded.
pub spec fn booked_at(db: State, held: Application, kind_id: Int) -> Int {
  posted = db.placements.row(held.placement_id) else return 0
  hours_of(posted.terms.weekly, kind_id) * unrecorded_weeks(db, held)
}

spec fn is_recorded(db: State, apprentice_id: Str, number: Int) -> Bool {
  Week.of(number) is some(week) and db.timesheets.has((apprentice_id, week))
}

pub spec fn unrecorded_weeks(db: State, held: Application) -> Int {
  range_list(held.weeks.first, held.weeks.last + 1)
    .count(week => not is_recorded(db, held.apprentice_id, week))
}

// Each of their accepted applications counts once.
pub spec fn booked(db: State, apprentice_id: Str, kind_id: Int) -> Int {
  db.accepted_rows(apprentice_id).sum(held => booked_at(db, held, kind_id))
}

// The same, but only for the weeks that are over by the end of `last`.
pub spec fn booked_by(db: State, apprentice_id: Str, last: Week, kind_id: Int) -> Int {
  db.accepted_rows(apprentice_id).sum(held => booked_at_by(db, held, last, kind_id))
}

pub spec fn booked_at_by(db: State, held: Application, last: Week, kind_id: Int) -> Int {
  posted = db.placements.row(held.placement_id) else return 0
  hours_of(posted.terms.weekly, kind_id) * unrecorded_weeks_by(db, held, last)
}

pub spec fn unrecorded_weeks_by(db: State, held: Application, last: Week) -> Int {
  range_list(held.weeks.first, min(held.weeks.last, last) + 1)
    .count(week => not is_recorded(db, held.apprentice_id, week))
}

pub spec fn are_tallies_of(db: State, apprentice_id: Str, tallies: [Tally]) -> Bool {
  enrollment = db.enrollments.row(apprentice_id) else return false
  trade = db.programs.row(enrollment.program_id) else return false
  tallies.size == trade.kinds.size
    and (every i, kind in trade.kinds {
      tallies[i].kind_id == kind.id
        and tallies[i].required == kind.required
        and tallies[i].recorded == recorded(db, apprentice_id, kind.id)
        and tallies[i].booked == booked(db, apprentice_id, kind.id)
    })
}

// ## Lemmas

// A placement's unrecorded weeks can be counted by taking away the recorded ones.
pub proof fn counts_the_rest(db: State, held: Application, listed: [Week]) {
  require listed.all_distinct(week => week)
  require every week: Week {
    listed.has(week) == db.timesheets.has((held.apprentice_id, week))
  }

  claim unrecorded_weeks(db, held)
    == held.weeks.length() - listed.count(week => held.weeks.has(week))

  sum_of_listed(
    listed,
    held.weeks.first,
    held.weeks.last + 1,
    week => Int(is_recorded(db, held.apprentice_id, week)),
  )
}

pub proof fn counts_the_rest_by(db: State, held: Application, listed: [Week], last: Week) {
  require listed.all_distinct(week => week)
  require every week: Week {
    listed.has(week) == db.timesheets.has((held.apprentice_id, week))
  }

  claim unrecorded_weeks_by(db, held, last)
    == held.weeks.length_through(last) - listed.count(week => held.weeks.has(week) and week <= last)

  sum_of_listed(
    listed,
    held.weeks.first,
    min(held.weeks.last, last) + 1,
    week => Int(is_recorded(db, held.apprentice_id, week)),
  )
}

// A sum over a range of weeks only needs those that are `listed`, if the others add nothing.
pub proof fn sum_of_listed(listed: [Week], from: Int, to: Int, amount: fn(Int) -> Int) {
  require listed.all_distinct(week => week)
  require every week in from..to {
    amount(week) == 0 or (any it in listed { it == week })
  }

  claim range_list(from, to).sum(amount)
    == listed.sum(week => if from <= week < to { amount(week) } else { 0 })
  decreases to - from

  if from < to {
    sum_of_listed(listed, from, to - 1, amount)
    sum_with_next(listed, from, to - 1, amount)
  }
}

proof fn sum_with_next(listed: [Week], from: Int, next: Int, amount: fn(Int) -> Int) {
  require listed.all_distinct(week => week) and from <= next
  claim listed.sum(week => if from <= week < next + 1 { amount(week) } else { 0 })
    == listed.sum(week => if from <= week < next { amount(week) } else { 0 })
      + (if any it in listed { it == next } { amount(next) } else { 0 })

  if listed.size > 0 { sum_with_next(listed[..listed.size - 1], from, next, amount) }
}
