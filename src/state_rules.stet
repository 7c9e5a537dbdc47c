// What each of the rules in state.stet asks of one changed row. `earlier` is none for a row that's
// being added, and `edited` is none for one that's being removed.
import ../share/weeks { Week }
import ./roles { Role }
import ./rows { Application, SavedPosting, Program }
import ./state { max_applications_ahead, max_postings_ahead, State }

pub fn keeps_kinds(before: State, id: Str, earlier: Program?, edited: Program?) -> Bool {
  was = earlier else return true
  not before.is_program_in_use(id) or (edited is some(program) and program.keeps_kinds_of(was))
}

pub fn may_change_posting(
  user_id: Str,
  rank: Int,
  earlier: SavedPosting?,
  edited: SavedPosting?,
) -> Bool {
  posted = edited else return false
  is_theirs = rank == Role.employer.rank() and posted.employer_id == user_id
  was = earlier else return is_theirs
  if rank >= Role.coordinator.rank() { return says_the_same(was, posted) and not posted.is_open }

  is_theirs and was.employer_id == user_id and was.program_id == posted.program_id
}

// This names what may differ, so a field that's added to a posting later is fixed too.
pub fn says_the_same(earlier: SavedPosting?, edited: SavedPosting?) -> Bool {
  was = earlier else return true
  edited is some(posted)
    and posted
      == SavedPosting { ..was, is_open: posted.is_open, is_taken_down: posted.is_taken_down }
}

pub fn may_apply(before: State, user_id: Str, made: Application) -> Bool {
  posted = before.placements.get(made.placement_id) else return false
  made.apprentice_id == user_id
    and made.status is :pending
    and made.employer_id == posted.employer_id
    and posted.is_open
    and posted.terms.weeks.contains(made.weeks)
    and before.enrollments.get(user_id)?.program_id == posted.program_id
}

// Whether the change is a new application, an acceptance or a restoring, for a posting that's taken
// down.
pub fn joins_a_takedown(db: State, earlier: Application?, edited: Application?) -> Bool {
  made = edited else return false
  is_joining = earlier is none or (made.status is :accepted and earlier?.status != :accepted)
  is_joining and db.placements.get(made.placement_id)?.is_taken_down == true
}

pub fn may_change_application(
  user_id: Str,
  rank: Int,
  was: Application,
  made: Application,
) -> Bool {
  may_end =
    user_id == was.apprentice_id or user_id == was.employer_id or rank >= Role.coordinator.rank()
  match (was.status, made.status) {
    (:pending, :accepted) | (:pending, :declined) => user_id == was.employer_id
      and made == Application { ..was, status: made.status, reply: made.reply }
    (:pending, :withdrawn) => user_id == was.apprentice_id
      and made == Application { ..was, status: :withdrawn }
    (:accepted, :canceled) => may_end
      and made
        == Application { ..was, status: :canceled, offer_when_canceled: made.offer_when_canceled }
    (:canceled, :accepted) => rank >= Role.coordinator.rank()
      and made == Application { ..was, status: :accepted, offer_when_canceled: none }
    (:accepted, :accepted) => may_end and is_cut_short(was, made)
    else => false
  }
}

fn is_cut_short(was: Application, made: Application) -> Bool {
  made == Application { ..was, weeks: made.weeks }
    and made.weeks.first == was.weeks.first
    and made.weeks.last <= was.weeks.last
}

// While a placement is canceled, its posting may be edited and its apprentice may change programs.
pub fn still_fits_if_restored(after: State, earlier: Application?, edited: Application?) -> Bool {
  if earlier?.status != :canceled { return true }
  made = edited else return false
  posted = after.placements.get(made.placement_id) else return false
  posted.terms.weeks.contains(made.weeks)
    and after.enrollments.get(made.apprentice_id)?.program_id == posted.program_id
    and (earlier?.offer_when_canceled is none or earlier?.offer_when_canceled == posted.offer())
}

pub fn keeps_offer_if_canceled(before: State, edited: Application?) -> Bool {
  made = edited else return true
  made.status is not :canceled
    or made.offer_when_canceled == before.placements.get(made.placement_id)?.offer()
}

pub fn keeps_recorded_weeks(after: State, was: Application, made: Application) -> Bool {
  was.status is not :accepted or after.recorded_weeks(was.apprentice_id).all(week => {
    not was.weeks.has(week) or (made.status is :accepted and made.weeks.has(week))
  })
}

// Nobody is newly placed in a week that's over. And a week that has begun may have been worked, so
// only a coordinator can take it away, or give it back.
pub fn keeps_the_past(
  this_week: Week,
  rank: Int,
  earlier: Application?,
  edited: Application?,
) -> Bool {
  was = earlier else return true
  made = edited else return false
  if was.status is :canceled and rank >= Role.coordinator.rank() { return true }
  if was.status is not :accepted {
    return made.status is not :accepted or made.weeks.first >= this_week
  }

  if rank >= Role.coordinator.rank() or was.weeks.first > this_week { return true }
  made.status is :accepted and made.weeks.last >= min(was.weeks.last, this_week)
}

// A new row has to be for the weeks ahead, or it wouldn't count toward the limit. One change may
// add several, so they're counted after it.
pub fn has_room_for_application(
  after: State,
  this_week: Week,
  earlier: Application?,
  edited: Application?,
) -> Bool {
  if earlier is not none { return true }
  made = edited else return true
  made.weeks.first > this_week
    and after.applications_ahead(made.apprentice_id, this_week) <= max_applications_ahead
}

// An expired posting that's given new weeks needs room too, and none is moved into the past.
pub fn has_room_for_posting(
  before: State,
  this_week: Week,
  earlier: SavedPosting?,
  edited: SavedPosting?,
) -> Bool {
  posted = edited else return true
  if earlier?.terms == posted.terms { return true }
  was_ahead = earlier is some(was) and was.terms.weeks.last > this_week
  posted.terms.weeks.last > this_week
    and (was_ahead or before.postings_ahead(posted.employer_id, this_week) < max_postings_ahead)
}

// Cutting a placement short can't make an overlap.
pub fn was_held_already(earlier: Application?, made: Application) -> Bool {
  was = earlier else return false
  was.status is :accepted
    and was.apprentice_id == made.apprentice_id
    and was.weeks.contains(made.weeks)
}

pub fn overlaps_nothing_held(after: State, id: Str, made: Application) -> Bool {
  // The mutations use the same index and the same test, so this says it without either.
  claim if result and made.status is :accepted {
    every other_id: Text {
      if other_id != id
          and after.applications.row(other_id) is some(other)
          and other.apprentice_id == made.apprentice_id
          and other.status is :accepted {
        other.weeks.last < made.weeks.first or made.weeks.last < other.weeks.first
      }
    }
  }

  claim result or made.status is :accepted

  if made.status is not :accepted { return true }
  for row in after.applications.all_with_key(it => it.apprentice, made.apprentice_id) {
    other = row.value()
    if row.key() != id and other.status is :accepted and other.weeks.overlaps(made.weeks) {
      return false
    }
  }

  true
}

// A start's proof has to know that this returns, so neither it nor what it calls may build a list.
pub fn finds_no_overlap(db: State) -> Bool {
  claim result == db.has_no_overlap()

  for row in db.applications.all() {
    if not overlaps_nothing_held(db, row.key(), row.value()) { return false }
  }

  true
}
