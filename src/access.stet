// Who may see and do what. Queries and mutations get their rows from these functions, and don't
// test the user themselves.
import calls
import server/backend { Tx, User }
import server/members { Member }
import server/private_rows
import ../share/hours { hours_of, Mix }
import ../share/weeks { Week }
import ./counting
import ./roles { Role }
import ./rows { Application, Choices, SavedPosting, Program, Timesheet }
import ./state { State }

fn has_role(user: User, role: Role) -> Bool { user.role == role.rank() }

// ## Programs
// Everyone who has been given a role may read them.

fn check_has_a_role(user: User) {
  if has_role(user, :newcomer) {
    fail calls.forbidden("The coordinator hasn't given you a role yet.")
  }
}

pub fn programs(db: State, user: User) -> List<(Text, Program)> {
  claim succeeds == (user.role != Role.newcomer.rank())

  check_has_a_role(user)
  db.programs.all().to_list()
}

pub fn program_to_post_in(db: State, user: User, id: Str) -> Program {
  if not has_role(user, :employer) {
    fail calls.forbidden("Only an employer can post a placement.")
  }

  db.programs.get(id) else fail calls.not_found()
}

// ## Postings

fn is_employer_of(user: User, posted: SavedPosting) -> Bool {
  has_role(user, :employer) and posted.employer_id == user.id
}

// An employer manages their own postings, and a coordinator everyone's.
spec fn manages(user: User, employer_id: Str) -> Bool {
  user.role == Role.coordinator.rank()
    or (user.role == Role.employer.rank() and user.id == employer_id)
}

pub fn managed_postings(db: State, user: User) -> List<(Text, SavedPosting)> {
  claim if succeeds {
    every (_, saved) in result { manages(user, saved.employer_id) }
  }

  if has_role(user, :coordinator) { return db.placements.all().to_list() }
  if not has_role(user, :employer) {
    fail calls.forbidden("This is for employers and coordinators.")
  }

  db.placements.all_with_key(it => it.employer, user.id).to_list()
}

pub fn managed_posting(db: State, user: User, id: Str) -> SavedPosting {
  claim succeeds == (db.placements.row(id) is some(posted) and manages(user, posted.employer_id))
  claim if succeeds { db.placements.row(id) == result }

  saved = db.placements.get(id) else fail calls.not_found()
  if not (is_employer_of(user, saved) or has_role(user, :coordinator)) { fail calls.not_found() }
  saved
}

pub fn own_posting(db: State, user: User, id: Str) -> SavedPosting {
  claim succeeds
    == (user.role == Role.employer.rank() and db.placements.row(id)?.employer_id == user.id)
  claim if succeeds { db.placements.row(id) == result }

  saved = managed_posting(db, user, id)
  if not is_employer_of(user, saved) {
    fail calls.forbidden("Only its employer can edit or reopen a posting.")
  }

  saved
}

// `user.role` is from when the request arrived. The store refuses a change if that role has since
// been lowered, but not if it has been raised, and either one closes an employer's postings.
pub fn check_is_still_an_employer(tx: Tx, user: User) {
  if tx.members.get(user.id)?.role != Role.employer.rank() {
    fail calls.forbidden("You're no longer an employer.")
  }
}

// A ranking shows when an apprentice is booked, so their employers don't get it.
pub fn postings_open_to(db: State, user: User, apprentice_id: Str) -> List<(Text, SavedPosting)> {
  claim if succeeds { result.all_distinct(row => row.0) }
  claim if succeeds {
    every (id, saved) in result { db.placements.row(id) == saved }
  }

  claim if succeeds {
    every id: Text {
      (any row in result { row.0 == id })
        == (db.placements.row(id) is some(saved)
          and saved.is_open
          and db.enrollments.row(apprentice_id)?.program_id == saved.program_id)
    }
  }

  if not is_self_or_coordinator(user, apprentice_id) { fail calls.not_found() }
  enrollment = db.enrollments.get(apprentice_id) else fail calls.not_found()
  db.placements
    .all_with_key(it => it.program, enrollment.program_id)
    .to_list()
    .filter(((_, saved)) => saved.is_open)
}

// An apprentice only sees the postings of their own program, and one that's taken down only if
// they've applied for it, whatever came of that.
pub fn posting_to_apply_for(db: State, user: User, id: Str) -> SavedPosting {
  spec has_applied = any key: Text {
    db.applications.row(key) is some(made)
      and made.apprentice_id == user.id
      and made.placement_id == id
  }

  claim succeeds
    == (db.placements.row(id) is some(posted)
      and db.enrollments.row(user.id)?.program_id == posted.program_id
      and (not posted.is_taken_down or has_applied))
  claim if succeeds { db.placements.row(id) == result }

  enrollment = db.enrollments.get(user.id) else fail calls.forbidden("This is for apprentices.")
  saved = db.placements.get(id) else fail calls.not_found()
  if saved.program_id != enrollment.program_id { fail calls.not_found() }
  if saved.is_taken_down and not db.applications_of(user.id).any(made => made.placement_id == id) {
    fail calls.not_found()
  }

  saved
}

// ## Plans

pub fn choices(db: State, user: User, apprentice_id: Str) -> Choices {
  claim succeeds
    == (db.enrollments.has(apprentice_id)
      and (user.id == apprentice_id or user.role == Role.coordinator.rank()))
  claim if succeeds { result == (db.choices.row(apprentice_id) else Choices {}) }

  if not is_self_or_coordinator(user, apprentice_id) { fail calls.not_found() }
  if not db.enrollments.has(apprentice_id) { fail calls.not_found() }
  db.choices.get(apprentice_id) else Choices {}
}

pub fn choices_to_change(db: State, user: User) -> Choices {
  claim succeeds == db.enrollments.has(user.id)

  check_is_an_apprentice(db, user)
  choices(db, user, user.id)
}

pub fn check_is_an_apprentice(db: State, user: User) {
  if not db.enrollments.has(user.id) { fail calls.forbidden("This is for apprentices.") }
}

// ## Applications

pub type Step = answer | withdraw | end

type Party = apprentice | employer | coordinator | outsider

fn party(user: User, saved: Application) -> Party {
  if user.id == saved.apprentice_id { return :apprentice }
  if has_role(user, :employer) and user.id == saved.employer_id { return :employer }
  if has_role(user, :coordinator) { :coordinator } else { :outsider }
}

table refusal(step: Step, party: Party) -> Str? {
  :answer   | :employer   => none
  :answer   | _           => "Only the employer can answer an application."
  :withdraw | :apprentice => none
  :withdraw | _           => "Only the apprentice can withdraw an application."
  :end      | :outsider   => "That isn't your placement."
  :end      | _           => none
}

// A coordinator may have to set the past straight, as when an apprentice never turned up.
pub fn may_backdate(user: User) -> Bool { has_role(user, :coordinator) }

pub fn may(user: User, saved: Application, step: Step) -> Bool {
  refusal(step, party(user, saved)) is none
}

pub fn application(db: State, user: User, id: Str, step: Step) -> Application {
  claim succeeds
    == (db.applications.row(id) is some(made) and match step {
      :answer => user.role == Role.employer.rank()
        and user.id == made.employer_id
        and user.id != made.apprentice_id
      :withdraw => user.id == made.apprentice_id
      :end => user.id == made.apprentice_id or manages(user, made.employer_id)
    })

  claim if succeeds { db.applications.row(id) == result }

  saved = db.applications.get(id) else fail calls.not_found()
  if party(user, saved) is :outsider { fail calls.not_found() }
  if refusal(step, party(user, saved)) is some(reason) { fail calls.forbidden(reason) }
  saved
}

pub fn may_restore(user: User) -> Bool { has_role(user, :coordinator) }

pub fn application_to_restore(db: State, user: User, id: Str) -> Application {
  claim succeeds == (user.role == Role.coordinator.rank() and db.applications.has(id))
  claim if succeeds { db.applications.row(id) == result }

  if not may_restore(user) {
    fail calls.forbidden("Only a coordinator can restore a placement.")
  }

  db.applications.get(id) else fail calls.not_found()
}

pub fn applications_sent(db: State, user: User, apprentice_id: Str) -> List<(Text, Application)> {
  // Even an employer who has been applied to is refused, since these include their rivals'.
  claim succeeds
    == (db.enrollments.has(apprentice_id)
      and (user.id == apprentice_id or user.role == Role.coordinator.rank()))
  claim if succeeds {
    every (_, made) in result { made.apprentice_id == apprentice_id }
  }

  if not is_self_or_coordinator(user, apprentice_id) { fail calls.not_found() }
  if not db.enrollments.has(apprentice_id) { fail calls.not_found() }
  db.applications.all_with_key(it => it.apprentice, apprentice_id).to_list()
}

pub fn applications_received(
  db: State,
  user: User,
  posting_id: Text?,
) -> List<(Text, Application)> {
  claim if succeeds {
    every (_, made) in result {
      manages(user, made.employer_id)
        or (db.placements.row(made.placement_id) is some(posted)
          and manages(user, posted.employer_id))
    }
  }

  if posting_id is some(id) {
    _ = managed_posting(db, user, id)
    return db.applications.all_with_key(it => it.posting, id).to_list()
  }

  if not has_role(user, :employer) { fail calls.forbidden("This is for employers.") }
  db.applications.all_with_key(it => it.employer, user.id).to_list()
}

// The role in which someone may be mailed about an application, or none if they can't see it now.
pub fn role_to_mail(reader: Member, saved: Application) -> Role? {
  role = roles.with_rank(reader.role)
  may_see = match role {
    :newcomer => false
    :apprentice => reader.id == saved.apprentice_id
    :employer => reader.id == saved.employer_id
    :coordinator => true
  }

  if may_see and not reader.disabled { role } else { none }
}

// ## Hours
// These rows are private, and main.stet claims that only the two functions here can open them.

pub data Records { credit: Mix, timesheets: Map<Week, Timesheet> }

// All that has been recorded is for the apprentice themselves, and for coordinators.
pub fn records(db: State, user: User, apprentice_id: Str) -> Records {
  claim succeeds == (user.id == apprentice_id or user.role == Role.coordinator.rank())
  claim if succeeds {
    result.credit == (counting.credit(db, apprentice_id)?.hours else [])
      and (every week: Week {
        result.timesheets.get(week) == counting.timesheet(db, apprentice_id, week)
      })
  }

  if not is_self_or_coordinator(user, apprentice_id) { fail calls.not_found() }
  read_records(db, private_rows.read_as(apprentice_id))
}

// The bare hours, without when or where they were worked. An employer gets these too, for
// as long as an application to them stands.
pub fn recorded_hours(db: State, user: User, this_week: Week, apprentice_id: Str) -> List<Mix> {
  spec has_applied = any id: Text {
    db.applications.row(id) is some(made)
      and made.apprentice_id == apprentice_id
      and made.employer_id == user.id
      and (made.status is :accepted or (made.status is :pending and made.weeks.first >= this_week))
  }

  claim succeeds
    == (user.id == apprentice_id
      or user.role == Role.coordinator.rank()
      or (user.role == Role.employer.rank() and has_applied))

  claim if succeeds {
    every kind_id: Int {
      result.sum(mix => Int(hours_of(mix, kind_id)))
        == counting.recorded(db, apprentice_id, kind_id)
    }
  }

  is_their_employer = has_role(user, :employer)
    and db.applications_of(apprentice_id)
      .any(made => made.employer_id == user.id and made.is_standing(this_week))
  if not (is_self_or_coordinator(user, apprentice_id) or is_their_employer) {
    fail calls.not_found()
  }

  found = read_records(db, private_rows.read_as(apprentice_id))
  spec listed = found.timesheets.keys()
  var amounts: List<Mix> = [found.credit]
  for _, timesheet in found.timesheets { amounts.push(timesheet.hours) }

  // After the credit comes one amount for each recorded week, and the other weeks add nothing.
  prove amounts.size == listed.size + 1
  prove every i in 0..listed.size {
    counting.timesheet(db, apprentice_id, listed[i])?.hours == amounts[i + 1]
  }

  prove every kind_id: Int {
    amounts.sum(mix => Int(hours_of(mix, kind_id)))
      == hours_of(amounts[0], kind_id)
        + listed.sum(week => counting.worked_in(db, apprentice_id, week, kind_id))
  }

  prove every kind_id: Int {
    amounts.sum(mix => Int(hours_of(mix, kind_id))) == counting.recorded(db, apprentice_id, kind_id)
  } by {
    counting.sum_of_listed(
      listed,
      0,
      400_001,
      week => counting.worked_in(db, apprentice_id, week, kind_id),
    )
  }

  amounts
}

fn is_self_or_coordinator(user: User, apprentice_id: Str) -> Bool {
  user.id == apprentice_id or has_role(user, :coordinator)
}

fn read_records(db: State, reader: private_rows.Reader) -> Records {
  claim result.credit == (counting.credit(db, reader.owner)?.hours else [])
  claim every week: Week {
    result.timesheets.get(week) == counting.timesheet(db, reader.owner, week)
  }

  var found = Records { credit: [], timesheets: Map() }
  if db.credits.get(reader.owner) is some(stored) and stored.read(reader) is some(credit) {
    found.credit = credit.hours
  }

  for row in db.timesheets.all().under(reader.owner) {
    invariant every week: Week {
      if _rest.rows_left().has((reader.owner, week)) {
        not found.timesheets.has(week)
      } else {
        found.timesheets.get(week) == counting.timesheet(db, reader.owner, week)
      }
    }

    if row.value().read(reader) is some(timesheet) { found.timesheets[row.key().1] = timesheet }
  }

  found
}
