// What the server saves, and the rules that it follows. Rows are held in memory, and each change is
// synced to a log on disk before the reply is sent.
import calls
import server/members
import server/private_rows { Private }
import server/saved_state
import server/store
import ../share/program { Name }
import ./roles { Role }
import ./rows { Credit, Enrollment, EnrollmentIndexes, Placement, PlacementIndexes, Program }
import ./state_rules

pub type State {
  pub names: store.Table<Text, Name> = store.Table(),  // by user id
  pub programs: store.Table<Text, Program> = store.Table(),
  pub placements: store.Table<Text, Placement, store.InMemory, PlacementIndexes> = store.Table(),

  // By the apprentice's id.
  pub enrollments: store.Table<Text, Enrollment, store.InMemory, EnrollmentIndexes> = store.Table(),
  pub credits: store.Table<Text, Private<Credit>> = store.Table(),
}

pub State is store.Tables

// This is for an id from a saved row.
pub fn State.program(self, id: Str) -> Program {
  @programs.get(id) else panic("programs are never removed")
}

pub fn State.program_of(self, apprentice_id: Str) -> Program {
  enrollment = @enrollments.get(apprentice_id) else fail calls.not_found()
  @program(enrollment.program_id)
}

// Whether they have anything that would make no sense in another program.
pub fn State.is_tied_to_program(self, apprentice_id: Str) -> Bool { @credits.has(apprentice_id) }

pub fn State.is_program_in_use(self, id: Str) -> Bool {
  @enrollments.count_by(it => it.program, id) > 0 or @placements.count_by(it => it.program, id) > 0
}

pub const database = saved_state.Database<State>.new()

// Users sign in with an email address that they've shown is theirs. Their session is in a cookie.
pub const store_options: saved_state.Options = saved_state.Options {
  members: members.Options {
    token_transport: :cookie,
    names: :confirmed_emails,
    top_role: Role.coordinator.rank(),  // so that one who leaves can be removed by another
  },
}

pub State is saved_state.Stored {
  keeps_members = true
  keeps_jobs = true
  staff_role = Role.coordinator.rank()

  // This runs after every change, whichever mutation, job or sign-up made it. If a rule is broken,
  // nothing is saved. Each `proved require` has `stet prove` show that no change can break one.
  fn rules(before: State, after: State, edit tx: saved_state.Tx) {
    // A new table won't compile until it's listed here.
    State { names, programs, enrollments, credits, placements } = after
    is_coordinator = tx.role >= Role.coordinator.rank()

    only_own_name = names.all_changes(before.names, (member_id, _, _) => member_id == tx.user_id)
    tx.guard_rule("only a coordinator sets someone else's name", is_coordinator or only_own_name)

    same_programs = programs.all_changes(before.programs, (_, _, _) => false)
      and enrollments.all_changes(before.enrollments, (_, _, _) => false)
    kept_programs = tx.keeps_rule(
      "only a coordinator changes a program, or who is in it",
      is_coordinator or same_programs,
    )
    proved require kept_programs

    kinds_stay = programs.all_changes(before.programs, (id, earlier, edited) => {
      state_rules.keeps_kinds(before, id, earlier, edited)
    })

    kept_kinds = tx.keeps_rule("a program that's in use keeps its kinds of work", kinds_stay)
    proved require kept_kinds

    stays_enrolled = enrollments.all_changes(before.enrollments, (id, earlier, _) => {
      earlier is none or not before.is_tied_to_program(id)
    })

    kept_enrolled =
      tx.keeps_rule("an apprentice who has begun stays in their program", stays_enrolled)
    proved require kept_enrolled

    same_hours = credits.all_changes(before.credits, (_, _, _) => false)
    kept_hours = tx.keeps_rule("only a coordinator records hours", is_coordinator or same_hours)
    proved require kept_hours

    by_employer = placements.all_changes(before.placements, (_, earlier, edited) => {
      state_rules.may_change_placement(tx.user_id, tx.role, earlier, edited)
    })

    kept_postings = tx.keeps_rule("only its employer changes what a posting says", by_employer)
    proved require kept_postings
  }
}
