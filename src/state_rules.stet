// What each of the rules in state.stet asks of one changed row. `earlier` is none for a row that's
// being added, and `edited` is none for one that's being removed.
import ./roles { Role }
import ./rows { Application, Placement, Program }
import ./state { State }

pub fn keeps_kinds(before: State, id: Str, earlier: Program?, edited: Program?) -> Bool {
  was = earlier else return true
  not before.is_program_in_use(id) or (edited is some(program) and program.keeps_kinds_of(was))
}

pub fn may_change_placement(
  user_id: Str,
  rank: Int,
  earlier: Placement?,
  edited: Placement?,
) -> Bool {
  placement = edited else return false
  is_theirs = rank == Role.employer.rank() and placement.employer_id == user_id
  was = earlier else return is_theirs
  if rank >= Role.coordinator.rank() { return placement == Placement { ..was, is_open: false } }
  is_theirs and was.employer_id == user_id and was.program_id == placement.program_id
}

pub fn may_apply(before: State, user_id: Str, made: Application) -> Bool {
  placement = before.placements.get(made.placement_id) else return false
  made.apprentice_id == user_id
    and made.status is :pending
    and made.employer_id == placement.employer_id
    and placement.is_open
    and placement.terms.weeks.contains(made.weeks)
    and before.enrollments.get(user_id)?.program_id == placement.program_id
}

pub fn may_change_application(user_id: Str, was: Application, made: Application) -> Bool {
  match (was.status, made.status) {
    (:pending, :accepted) | (:pending, :declined) => user_id == was.employer_id
      and made == Application { ..was, status: made.status, reply: made.reply }
    (:pending, :withdrawn) => user_id == was.apprentice_id
      and made == Application { ..was, status: :withdrawn }
    else => false
  }
}

pub fn overlaps_nothing_held(after: State, id: Str, made: Application) -> Bool {
  if made.status is not :accepted { return true }
  theirs = after.applications.all_with_key(it => it.apprentice, made.apprentice_id).to_list()
  theirs.all(((other_id, other)) => {
    other_id == id or other.status is not :accepted or not other.weeks.overlaps(made.weeks)
  })
}
