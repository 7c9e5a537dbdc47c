// What the server saves, and the rules that it follows. Rows are held in memory, and each change is
// synced to a log on disk before the reply is sent.
import calls
import server/members
import server/private_rows { Private }
import server/saved_state
import server/store
import ../share/program { Name }
import ../share/weeks { Span, Week }
import ./roles { Role }
import ./rows {
  Application, ApplicationIndexes, Backlog, Choices, Credit, Enrollment, EnrollmentIndexes,
  PostingIndexes, Program, SavedPosting, Timesheet,
}
import ./state_rules

pub type State {
  pub names: store.Table<Text, Name> = store.Table(),  // by user id
  pub programs: store.Table<Text, Program> = store.Table(),
  pub placements: store.Table<Text, SavedPosting, store.InMemory, PostingIndexes> = store.Table(),
  pub applications: store.Table<Text, Application, store.InMemory, ApplicationIndexes> =
    store.Table(),

  // By the apprentice's id.
  pub enrollments: store.Table<Text, Enrollment, store.InMemory, EnrollmentIndexes> = store.Table(),
  pub credits: store.Table<Text, Private<Credit>> = store.Table(),
  pub choices: store.Table<Text, Choices> = store.Table(),

  // An apprentice's week is the key, so it can't be counted twice.
  pub timesheets: store.Table<(Text, Week), Private<Timesheet>> = store.Table(),

  // The backlogs of mail, by the reader's id and the application's. This name is saved, so it
  // stays.
  pub mail_lines: store.Table<(Text, Text), Backlog> = store.Table(),
}

pub State is store.Tables

// Applications and postings are never removed, and other people's screens list them. So one person
// may only have this many for the weeks ahead, whatever has become of them. That's also the most
// that they can add in a week.
pub const max_applications_ahead = 200
pub const max_postings_ahead = 200

// This is for an id from a saved row.
pub fn State.program(self, id: Str) -> Program {
  @programs.get(id) else panic("programs are never removed")
}

pub fn State.program_of(self, apprentice_id: Str) -> Program {
  enrollment = @enrollments.get(apprentice_id) else fail calls.not_found()
  @program(enrollment.program_id)
}

pub fn State.posting(self, id: Str) -> SavedPosting {
  @placements.get(id) else panic("postings are never removed")
}

// The rules and the mutations share the lookups below, so each claims what it finds in terms of the
// rows themselves.

// Whether the application under `id` is this apprentice's, and has been accepted.
pub spec fn State.holds(self, apprentice_id: Str, id: Text) -> Bool {
  @applications.row(id) is some(made)
    and made.apprentice_id == apprentice_id
    and made.status is :accepted
}

pub fn State.applications_of(self, apprentice_id: Str) -> List<Application> {
  spec theirs = @applications.entries().filter(entry => entry.1.apprentice_id == apprentice_id)
  claim result == theirs.map(entry => entry.1)

  // It takes the ids to prove that no row comes twice, so this doesn't use `values`.
  found = @applications.all_with_key(it => it.apprentice, apprentice_id).to_list()
  proof same_members_sorted(found, theirs, (a, b) => a.0 < b.0)
  var values = List<Application>()
  for (_, made) in take found { values.push(made) }
  values
}

// What `held_by` finds, with no help from the index.
pub spec fn State.accepted_rows(self, apprentice_id: Str) -> [Application] {
  @applications.entries()
    .filter(entry => entry.1.apprentice_id == apprentice_id)
    .map(entry => entry.1)
    .filter(made => made.status is :accepted)
}

pub fn State.held_by(self, apprentice_id: Str) -> List<Application> {
  claim result == @accepted_rows(apprentice_id)
  claim every held in result {
    any id: Text { @holds(apprentice_id, id) and @applications.row(id) == held }
  }

  claim every id: Text {
    if @holds(apprentice_id, id) {
      any held in result { @applications.row(id) == held }
    }
  }

  @applications_of(apprentice_id).filter(made => made.status is :accepted)
}

pub fn State.held_in(self, apprentice_id: Str, week: Week) -> Application? {
  claim if result is some(held) {
    held.weeks.has(week)
      and (any id: Text { @holds(apprentice_id, id) and @applications.row(id) == held })
  } else {
    every id: Text {
      if @holds(apprentice_id, id) { @applications.row(id)?.weeks.has(week) == false }
    }
  }

  @held_by(apprentice_id).first_where(held => held.weeks.has(week))
}

pub fn State.recorded_weeks(self, apprentice_id: Str) -> List<Week> {
  claim every week: Week { result.has(week) == @timesheets.has((apprentice_id, week)) }
  claim result.all_distinct(week => week)

  @timesheets.all().under(apprentice_id).keys().map(key => key.1)
}

pub fn State.is_free(self, apprentice_id: Str, wanted: Span) -> Bool {
  claim result == every id: Text {
    if @holds(apprentice_id, id) { @applications.row(id)?.weeks.overlaps(wanted) == false }
  }

  @held_by(apprentice_id).all(held => not held.weeks.overlaps(wanted))
}

pub fn State.has_applicants(self, posting_id: Str, this_week: Week) -> Bool {
  claim result == any id: Text {
    @applications.row(id) is some(made)
      and made.placement_id == posting_id
      and (made.status is :accepted or (made.status is :pending and made.weeks.first >= this_week))
  }

  @applications
    .all_with_key(it => it.posting, posting_id)
    .values()
    .any(made => made.is_standing(this_week))
}

// What `applications_ahead` counts, with no help from the index.
pub spec fn State.rows_ahead(self, apprentice_id: Str, this_week: Week) -> Int {
  @applications.entries()
    .count(entry => entry.1.apprentice_id == apprentice_id and entry.1.weeks.first > this_week)
}

pub fn State.applications_ahead(self, apprentice_id: Str, this_week: Week) -> Int {
  claim result == @rows_ahead(apprentice_id, this_week)

  @applications_of(apprentice_id).count(made => made.weeks.first > this_week)
}

pub fn State.postings_ahead(self, employer_id: Str, this_week: Week) -> Int {
  claim result == @placements.entries()
    .count(entry => entry.1.employer_id == employer_id and entry.1.terms.weeks.last > this_week)

  spec theirs = @placements.entries().filter(entry => entry.1.employer_id == employer_id)
  found = @placements.all_with_key(it => it.employer, employer_id).to_list()
  prove every entry in theirs { @placements.row(entry.0) == entry.1 }
  prove every entry in theirs { found.has(entry) }
  proof same_members_sorted(found, theirs, (a, b) => a.0 < b.0)
  found.count(entry => entry.1.terms.weeks.last > this_week)
}

// Whether they have anything that would make no sense in another program.
pub fn State.is_tied_to_program(self, apprentice_id: Str, this_week: Week) -> Bool {
  spec has_applied = any id: Text {
    @applications.row(id) is some(made)
      and made.apprentice_id == apprentice_id
      and (made.status is :accepted or (made.status is :pending and made.weeks.first >= this_week))
  }

  claim result == (has_applied or @credits.has(apprentice_id))

  @credits.has(apprentice_id)
    or @applications_of(apprentice_id).any(made => made.is_standing(this_week))
}

pub fn State.is_program_in_use(self, id: Str) -> Bool {
  claim result == any key: Text {
    @enrollments.row(key)?.program_id == id or @placements.row(key)?.program_id == id
  }

  @enrollments.count_by(it => it.program, id) > 0 or @placements.count_by(it => it.program, id) > 0
}

pub spec fn State.has_no_overlap(self) -> Bool {
  every id: Text {
    every other_id: Text {
      if id != other_id
          and @applications.row(id) is some(one)
          and @applications.row(other_id) is some(other)
          and one.apprentice_id == other.apprentice_id
          and one.status is :accepted
          and other.status is :accepted {
        one.weeks.last < other.weeks.first or other.weeks.last < one.weeks.first
      }
    }
  }
}

pub proof fn new_state_has_no_overlap() { claim State {}.has_no_overlap() }

pub const database = saved_state.Database<State>.new()

// Users sign in with an email address that they've shown is theirs. Their session is in a cookie.
pub const store_options: saved_state.Options = saved_state.Options {
  members: members.Options {
    token_transport: :cookie,
    names: :confirmed_emails,
    top_role: Role.coordinator.rank(),  // so that one who leaves can be removed by another
  },

  // The reply to each save is kept in memory for a day, so this limits what one account can cost.
  max_idempotency_keys_per_caller: 5_000,
}

pub State is saved_state.Stored {
  keeps_members = true
  keeps_jobs = true
  staff_role = Role.coordinator.rank()

  // This runs after every change, whichever mutation, job or sign-up made it. If a rule is broken,
  // nothing is saved. Each `proved require` has `stet prove` show that no change can break one.
  fn rules(before: State, after: State, edit tx: saved_state.Tx) {
    // A new table won't compile until it's listed here.
    State {
      names,
      programs,
      enrollments,
      credits,
      choices,
      timesheets,
      placements,
      applications,
      mail_lines: _,
    } = after

    is_coordinator = tx.role >= Role.coordinator.rank()

    only_own_name = names.all_changes(before.names, (member_id, _, _) => member_id == tx.user_id)
    tx.guard_rule("only a coordinator sets someone else's name", is_coordinator or only_own_name)

    same_programs = programs.all_changes(before.programs, (_, _, _) => false)
      and enrollments.all_changes(before.enrollments, (_, _, _) => false)
    kept_programs = tx.keeps_rule(
      "only a coordinator changes a program, or who is in it",
      is_coordinator or same_programs,
    )
    proved require kept_programs

    kinds_stay = programs.all_changes(before.programs, (id, earlier, edited) => {
      state_rules.keeps_kinds(before, id, earlier, edited)
    })

    kept_kinds = tx.keeps_rule("a program that's in use keeps its kinds of work", kinds_stay)
    proved require kept_kinds

    stays_enrolled = enrollments.all_changes(before.enrollments, (id, earlier, _) => {
      earlier is none or not before.is_tied_to_program(id, weeks.current(tx.now))
    })

    kept_enrolled =
      tx.keeps_rule("an apprentice who has begun stays in their program", stays_enrolled)
    proved require kept_enrolled

    same_hours = credits.all_changes(before.credits, (_, _, _) => false)
      and timesheets.all_changes(before.timesheets, (_, _, _) => false)
    kept_hours = tx.keeps_rule("only a coordinator records hours", is_coordinator or same_hours)
    proved require kept_hours

    were_worked = timesheets.all_changes(before.timesheets, (key, earlier, _) => {
      (apprentice_id, week) = key
      earlier is not none
        or (week < weeks.current(tx.now) and after.held_in(apprentice_id, week) is not none)
    })

    kept_worked = tx.keeps_rule("only a placement's past weeks are recorded", were_worked)
    proved require kept_worked

    only_own_choices = choices.all_changes(before.choices, (id, _, _) => id == tx.user_id)
    kept_choices =
      tx.keeps_rule("only the apprentice changes their plan's choices", only_own_choices)
    proved require kept_choices

    by_employer = placements.all_changes(before.placements, (_, earlier, edited) => {
      state_rules.may_change_posting(tx.user_id, tx.role, earlier, edited)
    })

    kept_postings = tx.keeps_rule("only its employer changes what a posting says", by_employer)
    proved require kept_postings

    same_takedowns = placements.all_changes(before.placements, (_, earlier, edited) => {
      (earlier?.is_taken_down else false) == (edited?.is_taken_down else false)
    })

    kept_takedowns = tx.keeps_rule(
      "only a coordinator takes a posting down, or releases it",
      is_coordinator or same_takedowns,
    )
    proved require kept_takedowns

    offers_stay = placements.all_changes(before.placements, (id, earlier, edited) => {
      state_rules.says_the_same(earlier, edited)
        or not before.has_applicants(id, weeks.current(tx.now))
    })

    kept_offers = tx.keeps_rule("what was applied for doesn't change", offers_stay)
    proved require kept_offers

    in_order = applications.all_changes(before.applications, (_, earlier, edited) => {
      made = edited else return false
      was = earlier else return state_rules.may_apply(before, tx.user_id, made)
      state_rules.may_change_application(tx.user_id, tx.role, was, made)
    })

    kept_order = tx.keeps_rule("the apprentice applies, and the employer answers", in_order)
    proved require kept_order

    none_join = applications.all_changes(before.applications, (_, earlier, edited) => {
      not state_rules.joins_a_takedown(before, earlier, edited)
    })

    kept_down =
      tx.keeps_rule("nobody applies or is accepted for a posting that's taken down", none_join)
    proved require kept_down

    still_fits = applications.all_changes(before.applications, (_, earlier, edited) => {
      state_rules.still_fits_if_restored(after, earlier, edited)
    })

    kept_fit = tx.keeps_rule("a restored placement still fits its posting", still_fits)
    proved require kept_fit

    records_stay = applications.all_changes(before.applications, (_, earlier, edited) => {
      was = earlier else return true
      edited is some(made) and state_rules.keeps_recorded_weeks(after, was, made)
    })

    kept_records = tx.keeps_rule("a recorded week stays in its placement", records_stay)
    proved require kept_records

    past_stays = applications.all_changes(before.applications, (_, earlier, edited) => {
      state_rules.keeps_the_past(weeks.current(tx.now), tx.role, earlier, edited)
    })

    kept_past = tx.keeps_rule("it's too late to accept or cut those weeks", past_stays)
    proved require kept_past

    lapsed_stay = applications.all_changes(before.applications, (_, earlier, _) => {
      was = earlier else return true
      was.status is not :pending or was.weeks.first >= weeks.current(tx.now)
    })

    kept_lapsed = tx.keeps_rule("a lapsed application isn't answered or withdrawn", lapsed_stay)
    proved require kept_lapsed

    offers_kept = applications.all_changes(before.applications, (_, _, edited) => {
      state_rules.keeps_offer_if_canceled(before, edited)
    })

    kept_canceled = tx.keeps_rule("a canceled placement keeps what its posting said", offers_kept)
    proved require kept_canceled

    has_room = applications.all_changes(before.applications, (_, earlier, edited) => {
      state_rules.has_room_for_application(after, weeks.current(tx.now), earlier, edited)
    })
      and placements.all_changes(before.placements, (_, earlier, edited) => {
        state_rules.has_room_for_posting(before, weeks.current(tx.now), earlier, edited)
      })

    kept_room = tx.keeps_rule("nobody goes on adding rows without limit", has_room)
    proved require kept_room
  }

  // These run after every change too, and a new release tests them on the rows that it starts with.
  fn invariants(before: State, after: State, edit checks: saved_state.Checks) {
    // A row with another owner couldn't be opened, so its hours would silently go uncounted.
    are_theirs = after.credits.all_changes(
      before.credits,
      (id, _, edited) => edited is none or edited?.owner == id,
    )
      and after.timesheets.all_changes(
        before.timesheets,
        (key, _, edited) => edited is none or edited?.owner == key.0,
      )
    kept_owners = checks.keeps_rule("saved hours belong to their apprentice", are_theirs)
    proved require kept_owners

    no_overlap = after.applications.all_changes(before.applications, (id, earlier, edited) => {
      made = edited else return true
      state_rules.was_held_already(earlier, made)
        or state_rules.overlaps_nothing_held(after, id, made)
    })

    kept_apart =
      checks.keeps_rule("an apprentice never holds two placements in one week", no_overlap)
    proved require kept_apart

    // A start's `before` is empty. Its proof can't follow the rule above, but can follow this walk.
    starts_apart = before.applications.size() > 0 or state_rules.finds_no_overlap(after)
    checks.guard_rule("no two saved placements overlap", starts_apart)
    prove if checks.have_passed() { starts_apart }

    // So it's true of the whole table, after each change and after a start on any saved rows.
    proved require if before.has_no_overlap() and checks.have_passed() { after.has_no_overlap() }
  }
}
