// Applying for a placement, and answering an application.
import calls { Seen }
import server/backend { Tx, User }
import ../share/posting { Note, Offer }
import ../share/weeks { Span, Week }
import ./access
import ./news
import ./placements
import ./rows { Application, Status }
import ./state { max_applications_ahead, State }

// An application as someone saw it when they decided on it. Their screen may be out of date, so
// the page passes this back in place of an id.
pub data Agreement { key id: Text, weeks: Span, status: Status }

pub fn Agreement.new(id: Str, saved: Application) -> Agreement {
  Agreement { id, weeks: saved.weeks, status: saved.status }
}

export mutation apply(
  user: User,
  edit db: State,
  edit tx: Tx,
  placement_id: Text,
  seen: Seen<Offer>,
  wanted: Span,
  note: Note,
) -> Text {
  claim if succeeds {
    (old db).placements.row(placement_id) is some(posted)
      and posted.description == seen.value.description
      and posted.terms == seen.value.terms
  }

  placement = access.placement_to_apply_for(db, user, placement_id)
  placements.check_not_taken_down(placement)
  if not placement.is_open {
    fail calls.invalid("This placement is no longer taking applications.")
  }

  seen.check_unchanged(
    placement.offer(),
    "The employer has changed this posting. Look it over, and apply again if it still suits you.",
  )

  this_week = weeks.current(tx.now)
  if not placement.terms.weeks.contains(wanted) {
    fail calls.invalid("This placement doesn't run in all of those weeks.")
  }

  if wanted.first <= this_week {
    fail calls.invalid("That week has already begun. Choose a start from next Monday on.")
  }

  if not db.is_free(user.id, wanted) {
    fail calls.invalid("You already have a placement in some of those weeks.")
  }

  if is_waiting_on(db, user.id, placement_id, this_week) {
    fail calls.invalid(
      "You've already applied for this. Withdraw that application to ask for other weeks."
    )
  }

  if db.applications_ahead(user.id, this_week) >= max_applications_ahead {
    fail calls.invalid(
      "You've made {max_applications_ahead} applications for weeks that haven't begun. You can make more as those begin."
    )
  }

  id = tx.new_id()
  made = Application {
    apprentice_id: user.id,
    placement_id,
    employer_id: placement.employer_id,
    weeks: wanted,
    note,
  }

  db.applications.insert(id, made)
  news.tell(edit tx, id, made, :applied)
  id
}

// Whether they've applied for this placement, and the employer still has time to accept.
pub fn is_waiting_on(db: State, apprentice_id: Str, placement_id: Str, this_week: Week) -> Bool {
  db.applications_of(apprentice_id)
    .any(made => made.placement_id == placement_id and made.is_unanswered(this_week))
}

export mutation accept(
  user: User,
  edit db: State,
  edit tx: Tx,
  seen: Seen<Agreement>,
  reply: Note,
) {
  id = seen.value.id
  saved = access.application(db, user, id, :answer)
  check_unanswered(seen, saved, weeks.current(tx.now))
  placements.check_not_taken_down(db.placement(saved.placement_id))
  if tx.members.get(saved.apprentice_id)?.disabled == true {
    fail calls.invalid("They're no longer at the school.")
  }

  if not db.is_free(saved.apprentice_id, saved.weeks) {
    fail calls.invalid("They've taken another placement in some of those weeks.")
  }

  db.applications.put(id, Application { ..saved, status: :accepted, reply })
  news.tell(edit tx, id, saved, :accepted)
}

export mutation decline(
  user: User,
  edit db: State,
  edit tx: Tx,
  seen: Seen<Agreement>,
  reply: Note,
) {
  id = seen.value.id
  saved = access.application(db, user, id, :answer)
  check_unanswered(seen, saved, weeks.current(tx.now))
  db.applications.put(id, Application { ..saved, status: :declined, reply })
  news.tell(edit tx, id, saved, :declined)
}

export mutation withdraw(user: User, edit db: State, edit tx: Tx, seen: Seen<Agreement>) {
  id = seen.value.id
  saved = access.application(db, user, id, :withdraw)
  check_unanswered(seen, saved, weeks.current(tx.now))
  db.applications.put(id, Application { ..saved, status: :withdrawn })
}

fn check_unanswered(seen: Seen<Agreement>, saved: Application, this_week: Week) {
  if saved.status is not :pending { fail calls.invalid(what_happened(saved.status)) }
  if not saved.is_unanswered(this_week) {
    fail calls.invalid("That application has lapsed, because its first week is over.")
  }

  seen.check_unchanged(Agreement(seen.value.id, saved))
}

pub table what_happened(status: Status) -> Str {
  :pending   => "That application hasn't been answered yet."
  :accepted  => "That application has already been accepted."
  :declined  => "That application has already been declined."
  :withdrawn => "That application has been withdrawn."
  :canceled  => "That placement has been canceled."
}
