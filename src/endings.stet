// Canceling an accepted placement, or ending it early. Either one frees the apprentice's weeks.
import calls { Seen }
import server/backend { Tx, User }
import ../share/weeks { Span, Week }
import ./access
import ./applications { Agreement }
import ./news
import ./rows { Application }
import ./state { State }

// The weeks that `user` may cut from a placement, if there are any. A recorded week always stays.
pub fn cuttable(db: State, user: User, this_week: Week, held: Application) -> Span? {
  var rest = held.weeks
  if not access.may_backdate(user) { rest = try rest.after(this_week) }
  for week in db.recorded_weeks(held.apprentice_id) {
    if rest.has(week) { rest = try rest.after(week) }
  }

  rest
}

export mutation cancel(user: User, edit db: State, edit tx: Tx, seen: Seen<Agreement>) {
  held = held_as_seen(db, user, seen)
  check_can_cut(db, user, weeks.current(tx.now), held, held.weeks)
  db.applications.put(seen.value.id, Application {
    ..held,
    status: :canceled,
    offer_when_canceled: db.posting(held.placement_id).offer(),
  })

  news.tell(edit db, edit tx, seen.value.id, held, :canceled)
}

export mutation end_early(
  user: User,
  edit db: State,
  edit tx: Tx,
  seen: Seen<Agreement>,
  last: Week,
) {
  held = held_as_seen(db, user, seen)
  if not (held.weeks.first <= last < held.weeks.last) {
    fail calls.invalid("Choose one of the placement's earlier weeks.")
  }

  check_can_cut(db, user, weeks.current(tx.now), held, Span {
    first: last + 1,
    last: held.weeks.last,
  })

  db.applications.put(seen.value.id, Application {
    ..held,
    weeks: Span { first: held.weeks.first, last },
  })

  news.tell(edit db, edit tx, seen.value.id, held, :shortened)
}

fn held_as_seen(db: State, user: User, seen: Seen<Agreement>) -> Application {
  saved = access.application(db, user, seen.value.id, :end)
  if saved.status is not :accepted { fail calls.invalid(applications.what_happened(saved.status)) }
  seen.check_unchanged(Agreement(seen.value.id, saved))
  saved
}

fn check_can_cut(db: State, user: User, this_week: Week, held: Application, cut: Span) {
  if cut.first <= this_week and not access.may_backdate(user) {
    fail calls.forbidden("Only the coordinator can take back a week that has already begun.")
  }

  if db.recorded_weeks(held.apprentice_id).any(week => cut.has(week)) {
    fail calls.invalid("Hours have been recorded in those weeks. Erase them first.")
  }
}
