// The store's rules about postings. state.stet says how to read them.
import server/saved_state { Tx }
import ../share/weeks
import ./roles { Role }
import ./rows { SavedPosting }
import ./state { max_postings_ahead, State }

// Forbids posting for someone else, and editing or opening their posting. A coordinator may only
// leave it closed. Nobody may remove one, or give it to another employer or program.
pub fn only_its_employer_edits(before: State, after: State, edit tx: Tx) {
  holds = after.placements.all_changes(before.placements, (_, earlier, edited) => {
    posted = edited else return false
    is_theirs = tx.role == Role.employer.rank() and posted.employer_id == tx.user_id
    was = earlier else return is_theirs
    if tx.role >= Role.coordinator.rank() {
      return says_the_same(was, posted) and not posted.is_open
    }

    is_theirs and was.employer_id == tx.user_id and was.program_id == posted.program_id
  })

  kept = tx.keeps_rule("only its employer changes what a posting says", holds)
  proved require kept
}

pub fn only_coordinators_take_down(before: State, after: State, edit tx: Tx) {
  has_same_takedowns = after.placements.all_changes(before.placements, (_, earlier, edited) => {
    (earlier?.is_taken_down else false) == (edited?.is_taken_down else false)
  })

  holds = tx.role >= Role.coordinator.rank() or has_same_takedowns
  kept = tx.keeps_rule("only a coordinator takes a posting down, or releases it", holds)
  proved require kept
}

// Forbids changing what a posting says while an application for it stands.
pub fn fixed_while_applied_for(before: State, after: State, edit tx: Tx) {
  holds = after.placements.all_changes(before.placements, (id, earlier, edited) => {
    says_the_same(earlier, edited) or not before.has_applicants(id, weeks.current(tx.now))
  })

  kept = tx.keeps_rule("what was applied for doesn't change", holds)
  proved require kept
}

// Forbids an employer who is at the limit from adding a posting, or giving an expired one new
// weeks. None may be posted in the past or moved there, where it wouldn't count.
pub fn stay_within_limit(before: State, after: State, edit tx: Tx) {
  holds = after.placements.all_changes(before.placements, (_, earlier, edited) => {
    posted = edited else return true
    if earlier?.terms == posted.terms { return true }
    this_week = weeks.current(tx.now)
    was_ahead = earlier is some(was) and was.terms.weeks.last > this_week
    posted.terms.weeks.last > this_week
      and (was_ahead or before.postings_ahead(posted.employer_id, this_week) < max_postings_ahead)
  })

  kept = tx.keeps_rule("nobody goes on adding postings without limit", holds)
  proved require kept
}

// This names what may differ, so a field that's added to a posting later is fixed too.
fn says_the_same(earlier: SavedPosting?, edited: SavedPosting?) -> Bool {
  was = earlier else return true
  edited is some(posted)
    and posted
      == SavedPosting { ..was, is_open: posted.is_open, is_taken_down: posted.is_taken_down }
}
