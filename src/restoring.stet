// Restoring a canceled placement, on the strength of its employer's earlier answer.
import calls { Seen }
import server/backend { Tx, User }
import ./access
import ./applications { Agreement }
import ./leaving
import ./news
import ./roles { Role }
import ./rows { Application, Status }
import ./state { State }

export mutation restore(user: User, edit db: State, edit tx: Tx, seen: Seen<Agreement>) {
  claim if fails { identical(db, old db) and news.tell never called }
  claim if succeeds { is_restored(db, old db, seen.value.id) }

  // Nothing else stands in the way, such as the date, or a posting that's closed or has expired.
  claim succeeds
    == (user.role == Role.coordinator.rank()
      and (old db).applications.row(seen.value.id) is some(was)
      and was.status is :canceled
      and seen.value == Agreement(seen.value.id, was)
      and (old tx).members.get(was.apprentice_id)?.disabled != true
      and still_fits(old db, was))

  id = seen.value.id
  saved = access.application_to_restore(db, user, id)
  if refusal(saved.status) is some(reason) { fail calls.invalid(reason) }
  seen.check_unchanged(Agreement(id, saved))
  if leaving.has_apprentice_left(tx.members, saved.apprentice_id) {
    fail calls.invalid("The apprentice is no longer at the school.")
  }

  check_still_fits(db, saved)
  db.applications.put(id, Application { ..saved, status: :accepted, offer_when_canceled: none })
  news.tell(edit db, edit tx, id, saved, :restored)
}

// Whether all that has changed, apart from the mail, is that this application is accepted again. So
// it has the weeks that it had, and no posting has been reopened.
spec fn is_restored(db: State, before: State, id: Text) -> Bool {
  identical(db, State { ..before, applications: db.applications, mail_lines: db.mail_lines })
    and db.applications.differs_only_at(before.applications, id)
    and before.applications.row(id) is some(was)
    and db.applications.row(id)
      == Application { ..was, status: :accepted, offer_when_canceled: none }
}

spec fn still_fits(db: State, canceled: Application) -> Bool {
  db.placements.row(canceled.placement_id) is some(posted)
    and not posted.is_taken_down
    and db.enrollments.row(canceled.apprentice_id)?.program_id == posted.program_id
    and posted.terms.weeks.contains(canceled.weeks)
    and (canceled.offer_when_canceled is none or canceled.offer_when_canceled == posted.offer())
    and db.is_free(canceled.apprentice_id, canceled.weeks)
}

table refusal(status: Status) -> Str? {
  :canceled => none
  :accepted => "That placement is no longer canceled."
  else      => "That application was never accepted, so there's no placement to restore."
}

// A canceled placement holds nothing in place, so any of these may have changed since.
fn check_still_fits(db: State, canceled: Application) {
  claim succeeds == still_fits(db, canceled)

  posted = db.posting(canceled.placement_id)
  if posted.is_taken_down {
    fail calls.invalid("The school has taken this posting down. Release it first.")
  }

  if db.enrollments.get(canceled.apprentice_id)?.program_id != posted.program_id {
    fail calls.invalid("They're no longer an apprentice in this posting's program.")
  }

  if not posted.terms.weeks.contains(canceled.weeks) {
    fail calls.invalid("The posting no longer runs in all of those weeks.")
  }

  if canceled.offer_when_canceled is some(agreed) and agreed != posted.offer() {
    fail calls.invalid(
      "The employer has changed this posting since the placement was canceled, so it isn't what the apprentice applied for."
    )
  }

  if not db.is_free(canceled.apprentice_id, canceled.weeks) {
    fail calls.invalid("The apprentice has another placement in some of those weeks.")
  }
}
