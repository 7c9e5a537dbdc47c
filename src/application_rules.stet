// The store's rules about applications, and the placements that they become. state.stet says how to
// read them.
import server/saved_state { Checks, Tx }
import ../share/weeks
import ./roles { Role }
import ./rows { Application }
import ./state { max_applications_ahead, State }

// Forbids removing an application, and any change but those that the next two functions allow.
pub fn each_party_takes_only_its_own_steps(before: State, after: State, edit tx: Tx) {
  holds = after.applications.all_changes(before.applications, (_, earlier, edited) => {
    made = edited else return false
    was = earlier else return may_apply(before, tx.user_id, made)
    may_change(tx.user_id, tx.role, was, made)
  })

  kept = tx.keeps_rule("the apprentice applies, and the employer answers", holds)
  proved require kept
}

fn may_apply(before: State, user_id: Str, made: Application) -> Bool {
  posted = before.placements.get(made.placement_id) else return false
  made.apprentice_id == user_id
    and made.status is :pending
    and made.employer_id == posted.employer_id
    and posted.is_open
    and posted.terms.weeks.contains(made.weeks)
    and before.enrollments.get(user_id)?.program_id == posted.program_id
}

fn may_change(user_id: Str, rank: Int, was: Application, made: Application) -> Bool {
  may_end =
    user_id == was.apprentice_id or user_id == was.employer_id or rank >= Role.coordinator.rank()
  match (was.status, made.status) {
    (:pending, :accepted) | (:pending, :declined) => user_id == was.employer_id
      and made == Application { ..was, status: made.status, reply: made.reply }
    (:pending, :withdrawn) => user_id == was.apprentice_id
      and made == Application { ..was, status: :withdrawn }
    (:accepted, :canceled) => may_end
      and made
        == Application { ..was, status: :canceled, offer_when_canceled: made.offer_when_canceled }
    (:canceled, :accepted) => rank >= Role.coordinator.rank()
      and made == Application { ..was, status: :accepted, offer_when_canceled: none }
    (:accepted, :accepted) => may_end and is_cut_short(was, made)
    else => false
  }
}

fn is_cut_short(was: Application, made: Application) -> Bool {
  made == Application { ..was, weeks: made.weeks }
    and made.weeks.first == was.weeks.first
    and made.weeks.last <= was.weeks.last
}

// Forbids a new application, an acceptance or a restoring, while the posting is taken down.
pub fn nobody_joins_a_posting_taken_down(before: State, after: State, edit tx: Tx) {
  holds = after.applications.all_changes(before.applications, (_, earlier, edited) => {
    made = edited else return true
    is_joining = earlier is none or (made.status is :accepted and earlier?.status != :accepted)
    not (is_joining and before.placements.get(made.placement_id)?.is_taken_down == true)
  })

  kept = tx.keeps_rule("nobody applies or is accepted for a posting that's taken down", holds)
  proved require kept
}

// Forbids restoring a placement whose posting has been edited, or whose apprentice has changed
// programs. Either can happen while it's canceled.
pub fn restored_placements_still_fit(before: State, after: State, edit tx: Tx) {
  holds = after.applications.all_changes(before.applications, (_, earlier, edited) => {
    if earlier?.status != :canceled { return true }
    made = edited else return false
    posted = after.placements.get(made.placement_id) else return false
    posted.terms.weeks.contains(made.weeks)
      and after.enrollments.get(made.apprentice_id)?.program_id == posted.program_id
      and (earlier?.offer_when_canceled is none or earlier?.offer_when_canceled == posted.offer())
  })

  kept = tx.keeps_rule("a restored placement still fits its posting", holds)
  proved require kept
}

// Forbids newly placing anyone in a week that's over. And a week that has begun may have been
// worked, so only a coordinator can take it away, or give it back.
pub fn only_coordinators_change_the_past(before: State, after: State, edit tx: Tx) {
  holds = after.applications.all_changes(before.applications, (_, earlier, edited) => {
    was = earlier else return true
    made = edited else return false
    (this_week, is_coordinator) = (weeks.current(tx.now), tx.role >= Role.coordinator.rank())
    if was.status is :canceled and is_coordinator { return true }
    if was.status is not :accepted {
      return made.status is not :accepted or made.weeks.first >= this_week
    }

    if is_coordinator or was.weeks.first > this_week { return true }
    made.status is :accepted and made.weeks.last >= min(was.weeks.last, this_week)
  })

  kept = tx.keeps_rule("it's too late to accept or cut those weeks", holds)
  proved require kept
}

// Forbids any change to an unanswered application once its first week is over.
pub fn lapsed_applications_never_change(before: State, after: State, edit tx: Tx) {
  holds = after.applications.all_changes(before.applications, (_, earlier, _) => {
    was = earlier else return true
    was.status is not :pending or was.weeks.first >= weeks.current(tx.now)
  })

  kept = tx.keeps_rule("a lapsed application isn't answered or withdrawn", holds)
  proved require kept
}

// Forbids canceling a placement without saving what its posting says, which a restoring goes by.
pub fn canceling_saves_the_offer(before: State, after: State, edit tx: Tx) {
  holds = after.applications.all_changes(before.applications, (_, _, edited) => {
    made = edited else return true
    made.status is not :canceled
      or made.offer_when_canceled == before.placements.get(made.placement_id)?.offer()
  })

  kept = tx.keeps_rule("a canceled placement keeps what its posting said", holds)
  proved require kept
}

// Forbids going past the limit, and applying for a week that has begun, which wouldn't count toward
// it. One change may add several applications, so they're counted after it.
pub fn stay_within_limit(before: State, after: State, edit tx: Tx) {
  holds = after.applications.all_changes(before.applications, (_, earlier, edited) => {
    if earlier is not none { return true }
    made = edited else return true
    this_week = weeks.current(tx.now)
    made.weeks.first > this_week
      and after.applications_ahead(made.apprentice_id, this_week) <= max_applications_ahead
  })

  kept = tx.keeps_rule("nobody goes on adding applications without limit", holds)
  proved require kept
}

// ## The invariant

// Forbids an apprentice from holding two placements in one week.
pub fn placements_never_overlap(before: State, after: State, edit checks: Checks) {
  holds = after.applications.all_changes(before.applications, (id, earlier, edited) => {
    made = edited else return true
    was_held_already(earlier, made) or overlaps_nothing_held(after, id, made)
  })

  kept = checks.keeps_rule("an apprentice never holds two placements in one week", holds)
  proved require kept

  // A start's `before` is empty. Its proof can't follow the rule above, but can follow this walk.
  starts_apart = before.applications.size() > 0 or finds_no_overlap(after)
  checks.guard_rule("no two saved placements overlap", starts_apart)
  prove if checks.have_passed() { starts_apart }
}

// Cutting a placement short can't make an overlap.
fn was_held_already(earlier: Application?, made: Application) -> Bool {
  was = earlier else return false
  was.status is :accepted
    and was.apprentice_id == made.apprentice_id
    and was.weeks.contains(made.weeks)
}

fn overlaps_nothing_held(after: State, id: Str, made: Application) -> Bool {
  // The mutations use the same index and the same test, so this says it without either.
  claim if result and made.status is :accepted {
    every other_id: Text {
      if other_id != id
          and after.applications.row(other_id) is some(other)
          and other.apprentice_id == made.apprentice_id
          and other.status is :accepted {
        other.weeks.last < made.weeks.first or made.weeks.last < other.weeks.first
      }
    }
  }

  claim result or made.status is :accepted

  if made.status is not :accepted { return true }
  for row in after.applications.all_with_key(it => it.apprentice, made.apprentice_id) {
    other = row.value()
    if row.key() != id and other.status is :accepted and other.weeks.overlaps(made.weeks) {
      return false
    }
  }

  true
}

// A start's proof has to know that this returns, so neither it nor what it calls may build a list.
pub fn finds_no_overlap(db: State) -> Bool {
  claim result == db.has_no_overlap()

  for row in db.applications.all() {
    if not overlaps_nothing_held(db, row.key(), row.value()) { return false }
  }

  true
}
