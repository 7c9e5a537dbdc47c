// What each of the rules in state.stet asks of one changed row. `earlier` is none for a row that's
// being added, and `edited` is none for one that's being removed.
import ./roles { Role }
import ./rows { Placement, Program }
import ./state { State }

pub fn keeps_kinds(before: State, id: Str, earlier: Program?, edited: Program?) -> Bool {
  was = earlier else return true
  not before.is_program_in_use(id) or (edited is some(program) and program.keeps_kinds_of(was))
}

pub fn may_change_placement(
  user_id: Str,
  rank: Int,
  earlier: Placement?,
  edited: Placement?,
) -> Bool {
  placement = edited else return false
  is_theirs = rank == Role.employer.rank() and placement.employer_id == user_id
  was = earlier else return is_theirs
  if rank >= Role.coordinator.rank() { return placement == Placement { ..was, is_open: false } }
  is_theirs and was.employer_id == user_id and was.program_id == placement.program_id
}
