// The store's rules about people and their programs. state.stet says how to read them.
import server/saved_state { Tx }
import ../share/weeks
import ./roles { Role }
import ./state { State }

// This one is checked on every change, and isn't proved.
pub fn only_coordinators_name_others(before: State, after: State, edit tx: Tx) {
  is_own_name = after.names.all_changes(before.names, (id, _, _) => id == tx.user_id)
  holds = tx.role >= Role.coordinator.rank() or is_own_name
  tx.guard_rule("only a coordinator sets someone else's name", holds)
}

pub fn only_coordinators_change_programs(before: State, after: State, edit tx: Tx) {
  is_untouched = after.programs.all_changes(before.programs, (_, _, _) => false)
    and after.enrollments.all_changes(before.enrollments, (_, _, _) => false)
  holds = tx.role >= Role.coordinator.rank() or is_untouched
  kept = tx.keeps_rule("only a coordinator changes a program, or who is in it", holds)
  proved require kept
}

// Forbids removing a kind of work, or the whole program, once it has an apprentice or a posting.
pub fn programs_in_use_keep_their_kinds(before: State, after: State, edit tx: Tx) {
  holds = after.programs.all_changes(before.programs, (id, earlier, edited) => {
    was = earlier else return true
    not before.is_program_in_use(id) or (edited is some(program) and program.keeps_kinds_of(was))
  })

  kept = tx.keeps_rule("a program that's in use keeps its kinds of work", holds)
  proved require kept
}

// Forbids moving or removing an apprentice who has credit, or an application that stands.
pub fn begun_apprentices_stay_enrolled(before: State, after: State, edit tx: Tx) {
  holds = after.enrollments.all_changes(before.enrollments, (id, earlier, _) => {
    earlier is none or not before.is_tied_to_program(id, weeks.current(tx.now))
  })

  kept = tx.keeps_rule("an apprentice who has begun stays in their program", holds)
  proved require kept
}

pub fn only_apprentices_change_their_choices(before: State, after: State, edit tx: Tx) {
  holds = after.choices.all_changes(before.choices, (id, _, _) => id == tx.user_id)
  kept = tx.keeps_rule("only the apprentice changes their plan's choices", holds)
  proved require kept
}
