// What the server saves, and the rules that it follows. Rows are held in memory, and each change is
// synced to a log on disk before the reply is sent.
import server/members
import server/saved_state
import server/store
import ../share/program { Kinds, Name }
import ./roles { Role }

pub data Program { name: Name, kinds: Kinds }

pub fn Program.has_kind(self, kind_id: Int) -> Bool { @kinds.any(kind => kind.id == kind_id) }

pub fn Program.keeps_kinds_of(self, earlier: Program) -> Bool {
  earlier.kinds.all(kind => @has_kind(kind.id))
}

pub data Enrollment { program_id: Text }
pub data EnrollmentIndexes { program: store.Index<Text> }

pub EnrollmentIndexes is store.Indexes<Text, Enrollment> {
  fn add_keys(edit self, _id: Text, enrollment: Enrollment) { @program.add(enrollment.program_id) }
}

pub type State {
  pub names: store.Table<Text, Name> = store.Table(),  // by user id
  pub programs: store.Table<Text, Program> = store.Table(),

  // By the apprentice's id.
  pub enrollments: store.Table<Text, Enrollment, store.InMemory, EnrollmentIndexes> = store.Table(),
}

pub State is store.Tables

pub fn State.is_program_in_use(self, id: Str) -> Bool {
  @enrollments.count_by(it => it.program, id) > 0
}

pub const database = saved_state.Database<State>.new()

// Users sign in with an email address that they've shown is theirs. Their session is in a cookie.
pub const store_options: saved_state.Options = saved_state.Options {
  members: members.Options {
    token_transport: :cookie,
    names: :confirmed_emails,
    top_role: Role.coordinator.rank(),  // so that one who leaves can be removed by another
  },
}

pub State is saved_state.Stored {
  keeps_members = true
  keeps_jobs = true
  staff_role = Role.coordinator.rank()

  // This runs after every change, whichever mutation, job or sign-up made it. If a rule is broken,
  // nothing is saved. Each `proved require` has `stet prove` show that no change can break one.
  fn rules(before: State, after: State, edit tx: saved_state.Tx) {
    // A new table won't compile until it's listed here.
    State { names, programs, enrollments } = after
    is_coordinator = tx.role >= Role.coordinator.rank()

    only_own_name = names.all_changes(before.names, (member_id, _, _) => member_id == tx.user_id)
    tx.guard_rule("only a coordinator sets someone else's name", is_coordinator or only_own_name)

    same_programs = programs.all_changes(before.programs, (_, _, _) => false)
      and enrollments.all_changes(before.enrollments, (_, _, _) => false)
    kept_programs = tx.keeps_rule(
      "only a coordinator changes a program, or who is in it",
      is_coordinator or same_programs,
    )
    proved require kept_programs

    kinds_stay = programs.all_changes(before.programs, (id, old_program, new_program) => {
      earlier = old_program else return true
      new_program is some(edited)
        and (edited.keeps_kinds_of(earlier) or not before.is_program_in_use(id))
    })

    kept_kinds = tx.keeps_rule("a program that's in use keeps its kinds of work", kinds_stay)
    proved require kept_kinds
  }
}
