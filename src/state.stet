// What the server saves, and the rules that it follows. Rows are held in memory, and each change is
// synced to a log on disk before the reply is sent.
import calls
import server/members
import server/private_rows { Private }
import server/saved_state
import server/store
import ../share/program { Name }
import ../share/weeks { Span, Week }
import ./application_rules
import ./hours_rules
import ./people_rules
import ./posting_rules
import ./roles { Role }
import ./rows {
  Application, ApplicationIndexes, Backlog, Choices, Credit, Enrollment, EnrollmentIndexes,
  PostingIndexes, Program, SavedPosting, Timesheet,
}

pub type State {
  pub names: store.Table<Text, Name> = store.Table(),  // by user id
  pub programs: store.Table<Text, Program> = store.Table(),
  pub placements: store.Table<Text, SavedPosting, store.InMemory, PostingIndexes> = store.Table(),
  pub applications: store.Table<Text, Application, store.InMemory, ApplicationIndexes> =
    store.Table(),

  // By the apprentice's id.
  pub enrollments: store.Table<Text, Enrollment, store.InMemory, EnrollmentIndexes> = store.Table(),
  pub credits: store.Table<Text, Private<Credit>> = store.Table(),
  pub choices: store.Table<Text, Choices> = store.Table(),

  // An apprentice's week is the key, so it can't be counted twice.
  pub timesheets: store.Table<(Text, Week), Private<Timesheet>> = store.Table(),

  // The backlogs of mail, by the reader's id and the application's. This name is saved, so it
  // stays.
  pub mail_lines: store.Table<(Text, Text), Backlog> = store.Table(),
}

pub State is store.Tables

// Applications and postings are never removed, and other people's screens list them. So one person
// may only have this many for the weeks ahead, whatever has become of them. That's also the most
// that they can add in a week.
pub const max_applications_ahead = 200
pub const max_postings_ahead = 200

// This is for an id from a saved row.
pub fn State.program(self, id: Str) -> Program {
  @programs.get(id) else panic("programs are never removed")
}

pub fn State.program_of(self, apprentice_id: Str) -> Program {
  enrollment = @enrollments.get(apprentice_id) else fail calls.not_found()
  @program(enrollment.program_id)
}

pub fn State.posting(self, id: Str) -> SavedPosting {
  @placements.get(id) else panic("postings are never removed")
}

// The rules and the mutations share the lookups below, so each claims what it finds in terms of the
// rows themselves.

// Whether the application under `id` is this apprentice's, and has been accepted.
pub spec fn State.holds(self, apprentice_id: Str, id: Text) -> Bool {
  @applications.row(id) is some(made)
    and made.apprentice_id == apprentice_id
    and made.status is :accepted
}

pub fn State.applications_of(self, apprentice_id: Str) -> List<Application> {
  spec theirs = @applications.entries().filter(entry => entry.1.apprentice_id == apprentice_id)
  claim result == theirs.map(entry => entry.1)

  // It takes the ids to prove that no row comes twice, so this doesn't use `values`.
  found = @applications.all_with_key(it => it.apprentice, apprentice_id).to_list()
  proof same_members_sorted(found, theirs, (a, b) => a.0 < b.0)
  var values = List<Application>()
  for (_, made) in take found { values.push(made) }
  values
}

// What `held_by` finds, with no help from the index.
pub spec fn State.accepted_rows(self, apprentice_id: Str) -> [Application] {
  @applications.entries()
    .filter(entry => entry.1.apprentice_id == apprentice_id)
    .map(entry => entry.1)
    .filter(made => made.status is :accepted)
}

pub fn State.held_by(self, apprentice_id: Str) -> List<Application> {
  claim result == @accepted_rows(apprentice_id)
  claim every held in result {
    any id: Text { @holds(apprentice_id, id) and @applications.row(id) == held }
  }

  claim every id: Text {
    if @holds(apprentice_id, id) {
      any held in result { @applications.row(id) == held }
    }
  }

  @applications_of(apprentice_id).filter(made => made.status is :accepted)
}

pub fn State.held_in(self, apprentice_id: Str, week: Week) -> Application? {
  claim if result is some(held) {
    held.weeks.has(week)
      and (any id: Text { @holds(apprentice_id, id) and @applications.row(id) == held })
  } else {
    every id: Text {
      if @holds(apprentice_id, id) { @applications.row(id)?.weeks.has(week) == false }
    }
  }

  @held_by(apprentice_id).first_where(held => held.weeks.has(week))
}

pub fn State.recorded_weeks(self, apprentice_id: Str) -> List<Week> {
  claim every week: Week { result.has(week) == @timesheets.has((apprentice_id, week)) }
  claim result.all_distinct(week => week)

  @timesheets.all().under(apprentice_id).keys().map(key => key.1)
}

pub fn State.is_free(self, apprentice_id: Str, wanted: Span) -> Bool {
  claim result == every id: Text {
    if @holds(apprentice_id, id) { @applications.row(id)?.weeks.overlaps(wanted) == false }
  }

  @held_by(apprentice_id).all(held => not held.weeks.overlaps(wanted))
}

pub fn State.has_applicants(self, posting_id: Str, this_week: Week) -> Bool {
  claim result == any id: Text {
    @applications.row(id) is some(made)
      and made.placement_id == posting_id
      and (made.status is :accepted or (made.status is :pending and made.weeks.first >= this_week))
  }

  @applications
    .all_with_key(it => it.posting, posting_id)
    .values()
    .any(made => made.is_standing(this_week))
}

// What `applications_ahead` counts, with no help from the index.
pub spec fn State.rows_ahead(self, apprentice_id: Str, this_week: Week) -> Int {
  @applications.entries()
    .count(entry => entry.1.apprentice_id == apprentice_id and entry.1.weeks.first > this_week)
}

pub fn State.applications_ahead(self, apprentice_id: Str, this_week: Week) -> Int {
  claim result == @rows_ahead(apprentice_id, this_week)

  @applications_of(apprentice_id).count(made => made.weeks.first > this_week)
}

pub fn State.postings_ahead(self, employer_id: Str, this_week: Week) -> Int {
  claim result == @placements.entries()
    .count(entry => entry.1.employer_id == employer_id and entry.1.terms.weeks.last > this_week)

  spec theirs = @placements.entries().filter(entry => entry.1.employer_id == employer_id)
  found = @placements.all_with_key(it => it.employer, employer_id).to_list()
  prove every entry in theirs { @placements.row(entry.0) == entry.1 }
  prove every entry in theirs { found.has(entry) }
  proof same_members_sorted(found, theirs, (a, b) => a.0 < b.0)
  found.count(entry => entry.1.terms.weeks.last > this_week)
}

// Whether they have anything that would make no sense in another program.
pub fn State.is_tied_to_program(self, apprentice_id: Str, this_week: Week) -> Bool {
  spec has_applied = any id: Text {
    @applications.row(id) is some(made)
      and made.apprentice_id == apprentice_id
      and (made.status is :accepted or (made.status is :pending and made.weeks.first >= this_week))
  }

  claim result == (has_applied or @credits.has(apprentice_id))

  @credits.has(apprentice_id)
    or @applications_of(apprentice_id).any(made => made.is_standing(this_week))
}

pub fn State.is_program_in_use(self, id: Str) -> Bool {
  claim result == any key: Text {
    @enrollments.row(key)?.program_id == id or @placements.row(key)?.program_id == id
  }

  @enrollments.count_by(it => it.program, id) > 0 or @placements.count_by(it => it.program, id) > 0
}

pub spec fn State.has_no_overlap(self) -> Bool {
  every id: Text {
    every other_id: Text {
      if id != other_id
          and @applications.row(id) is some(one)
          and @applications.row(other_id) is some(other)
          and one.apprentice_id == other.apprentice_id
          and one.status is :accepted
          and other.status is :accepted {
        one.weeks.last < other.weeks.first or other.weeks.last < one.weeks.first
      }
    }
  }
}

pub proof fn new_state_has_no_overlap() { claim State {}.has_no_overlap() }

pub const database = saved_state.Database<State>.new()

// Users sign in with an email address that they've shown is theirs. Their session is in a cookie.
pub const store_options: saved_state.Options = saved_state.Options {
  members: members.Options {
    token_transport: :cookie,
    names: :confirmed_emails,
    top_role: Role.coordinator.rank(),  // so that one who leaves can be removed by another
  },

  // The reply to each save is kept in memory for a day, so this limits what one account can cost.
  max_idempotency_keys_per_caller: 5_000,
}

pub State is saved_state.Stored {
  keeps_members = true
  keeps_jobs = true
  staff_role = Role.coordinator.rank()

  // This runs after every change, whichever mutation, job or sign-up made it. If a rule is broken,
  // nothing is saved, and the log names the first that was.
  //
  // Each rule is a function, in the file for its subject. There `earlier` is none for a row that's
  // being added, and `edited` is none for one that's being removed. Its `proved require` has
  // `stet prove` show that no change can break it.
  fn rules(before: State, after: State, edit tx: saved_state.Tx) {
    // A new table won't compile until it's listed here, so think about what rules it needs.
    State {
      names: _,
      programs: _,
      enrollments: _,
      credits: _,
      choices: _,
      timesheets: _,
      placements: _,
      applications: _,
      mail_lines: _,
    } = after

    people_rules.only_coordinators_name_others(before, after, edit tx)
    people_rules.only_coordinators_change_programs(before, after, edit tx)
    people_rules.programs_in_use_keep_their_kinds(before, after, edit tx)
    people_rules.begun_apprentices_stay_enrolled(before, after, edit tx)
    people_rules.only_apprentices_change_their_choices(before, after, edit tx)

    posting_rules.only_its_employer_edits(before, after, edit tx)
    posting_rules.only_coordinators_take_down(before, after, edit tx)
    posting_rules.fixed_while_applied_for(before, after, edit tx)
    posting_rules.stay_within_limit(before, after, edit tx)

    application_rules.each_party_takes_only_its_own_steps(before, after, edit tx)
    application_rules.nobody_joins_a_posting_taken_down(before, after, edit tx)
    application_rules.restored_placements_still_fit(before, after, edit tx)
    application_rules.only_coordinators_change_the_past(before, after, edit tx)
    application_rules.lapsed_applications_never_change(before, after, edit tx)
    application_rules.canceling_saves_the_offer(before, after, edit tx)
    application_rules.stay_within_limit(before, after, edit tx)

    hours_rules.only_coordinators_record(before, after, edit tx)
    hours_rules.only_past_held_weeks_are_recorded(before, after, edit tx)
    hours_rules.recorded_weeks_are_never_cut(before, after, edit tx)

    // Without a line like this, each rule would have to hold for any `before` and `after` at all,
    // and not just for the changes that the server makes (`stet doc SPEC.18.2`).
    proved require true
  }

  // These run after every change too, and a new release tests them on the rows that it starts with.
  fn invariants(before: State, after: State, edit checks: saved_state.Checks) {
    hours_rules.hours_belong_to_their_apprentice(before, after, edit checks)
    application_rules.placements_never_overlap(before, after, edit checks)

    // So the whole table has no overlap, after each change and after a start on any saved rows.
    proved require if before.has_no_overlap() and checks.have_passed() { after.has_no_overlap() }
  }
}
