// How far each apprentice has got.
import fields
import time
import server/backend { Now, Staff, User }
import server/members { Members }
import ../share/hours { hours_of, Tally, WeeklyMix }
import ../share/weeks { Week }
import ./access
import ./account
import ./counting
import ./leaving
import ./roles { Role }
import ./rows { Application }
import ./state { database, State }

// Fails unless `user` may see this apprentice's hours.
pub fn tallies(db: State, user: User, this_week: Week, apprentice_id: Str) -> List<Tally> {
  claim if succeeds { counting.are_tallies_of(db, apprentice_id, result) }

  recorded = access.recorded_hours(db, user, this_week, apprentice_id)
  booked = booked_weeks(db, apprentice_id)
  db.program_of(apprentice_id).kinds.map(kind => Tally {
    kind_id: kind.id,
    name: kind.name,
    required: kind.required,
    recorded: recorded.sum(mix => Int(hours_of(mix, kind.id))),
    booked: booked.sum(((weekly, length)) => hours_of(weekly, kind.id) * length),
  })
}

// The weekly hours of each placement that they hold, and how many of its weeks aren't recorded.
fn booked_weeks(db: State, apprentice_id: Str) -> List<(WeeklyMix, Int)> {
  claim every kind_id: Int {
    result.sum(((weekly, length)) => hours_of(weekly, kind_id) * length)
      == counting.booked(db, apprentice_id, kind_id)
  }

  recorded = db.recorded_weeks(apprentice_id)
  theirs = db.held_by(apprentice_id)
  prove every held in theirs {
    held.weeks.length() - recorded.count(week => held.weeks.has(week))
      == counting.unrecorded_weeks(db, held)
  } by {
    counting.counts_the_rest(db, held, recorded)
  }

  booked = theirs.map(held => {
    weeks_left: Int = held.weeks.length() - recorded.count(week => held.weeks.has(week))
    (db.posting(held.placement_id).terms.weekly, weeks_left)
  })

  // The two sums have the same terms.
  prove every i, held in theirs {
    db.placements.row(held.placement_id)?.terms.weekly == booked[i].0
      and booked[i].1 == counting.unrecorded_weeks(db, held)
  }

  prove every kind_id: Int {
    booked.map(((weekly, length)) => hours_of(weekly, kind_id) * length)
      == theirs.map(held => counting.booked_at(db, held, kind_id))
  }

  booked
}

pub data Progress { name: Text, program: Text, tallies: List<Tally> }

// With no `apprentice_id`, this is the user's own.
export query of(user: User, now: Now, db: State, apprentice_id: Text?) -> Progress {
  // This goes by the calendar, and shares no test of what stands with the code.
  spec whose = apprentice_id else user.id
  claim if succeeds and user.id != whose and user.role != Role.coordinator.rank() {
    any key: Text {
      db.applications.row(key) is some(made)
        and made.apprentice_id == whose
        and made.employer_id == user.id
        and (made.status is :accepted
          or (made.status is :pending and time.date(now) <= weeks.sunday(made.weeks.first)))
    }
  }

  claim if succeeds { counting.are_tallies_of(db, whose, result.tallies) }

  id = apprentice_id else user.id
  Progress {
    tallies: tallies(db, user, weeks.current(now), id),
    name: account.name_of(db, id),
    program: db.program_of(id).name,
  }
}

// `biggest_gap` is the kind of work with the most hours still to find, if there are any. The two
// `next_` fields are only filled in for someone who has no placement this week.
// `has_employer_left` is about whichever workplace is given.
pub data RosterRow {
  key id: Text,
  name: Text,
  program: Text,
  percent: Int,
  missing: Int,
  biggest_gap: Text,
  workplace: Text,
  free_from: time.Date,
  next_workplace: Text,
  next_start: time.Date?,
  has_left: Bool,
  has_employer_left: Bool,
}

pub RosterRow is fields.Fields

export query roster(staff: Staff, now: Now) -> List<RosterRow> {
  (db, accounts) = (database.state(), database.members())
  db.enrollments.all()
    .keys()
    .map(id => RosterRow(db, accounts, User.of_staff(staff), weeks.current(now), id))
}

fn RosterRow.new(db: State, accounts: Members, user: User, this_week: Week, id: Str) -> RosterRow {
  theirs = tallies(db, user, this_week, id)
  current = db.held_in(id, this_week)
  next = if current is none { next_held(db, id, this_week) } else { none }
  given = current else next
  RosterRow {
    id,
    name: account.name_of(db, id),
    program: db.program_of(id).name,
    percent: hours.percent(hours.done(theirs), hours.required(theirs)),
    missing: hours.missing(theirs),
    biggest_gap: theirs.filter(it => it.to_find() > 0).max_by(it => it.to_find())?.name else "",
    workplace: workplace(db, current),
    free_from: weeks.monday(first_free_week(db, id, this_week)),
    next_workplace: workplace(db, next),
    next_start: next.map(held => weeks.monday(held.weeks.first)),
    has_left: leaving.has_apprentice_left(accounts, id),
    has_employer_left: given is some(held)
      and leaving.has_employer_left(accounts, held.employer_id),
  }
}

fn next_held(db: State, apprentice_id: Str, this_week: Week) -> Application? {
  db.held_by(apprentice_id)
    .filter(held => held.weeks.first > this_week)
    .min_by(held => held.weeks.first)
}

fn workplace(db: State, found: Application?) -> Text {
  held = found else return ""
  db.posting(held.placement_id).description.company
}

fn first_free_week(db: State, apprentice_id: Str, this_week: Week) -> Week {
  var week = this_week
  while db.held_in(apprentice_id, week) is some(held) { week = held.weeks.last + 1 }
  week
}
