// Restoring a canceled placement, on the strength of its employer's earlier answer.
import calls { Seen }
import server/backend { Tx, User }
import ./access
import ./applications { Agreement }
import ./news
import ./rows { Application, Status }
import ./state { State }

export mutation restore(user: User, edit db: State, edit tx: Tx, seen: Seen<Agreement>) {
  id = seen.value.id
  saved = access.application_to_restore(db, user, id)
  if refusal(saved.status) is some(reason) { fail calls.invalid(reason) }
  seen.check_unchanged(Agreement(id, saved))
  if tx.members.get(saved.apprentice_id)?.disabled == true {
    fail calls.invalid("The apprentice is no longer at the school.")
  }

  check_still_fits(db, saved)
  db.applications.put(id, Application { ..saved, status: :accepted, offer_when_canceled: none })
  news.tell(edit tx, id, saved, :restored)
}

table refusal(status: Status) -> Str? {
  :canceled => none
  :accepted => "That placement is no longer canceled."
  else      => "That application was never accepted, so there's no placement to restore."
}

// A canceled placement holds nothing in place, so any of these may have changed since.
fn check_still_fits(db: State, canceled: Application) {
  posted = db.placement(canceled.placement_id)
  if posted.is_taken_down {
    fail calls.invalid("The school has taken this posting down. Release it first.")
  }

  if db.enrollments.get(canceled.apprentice_id)?.program_id != posted.program_id {
    fail calls.invalid("They're no longer an apprentice in this posting's program.")
  }

  if not posted.terms.weeks.contains(canceled.weeks) {
    fail calls.invalid("The posting no longer runs in all of those weeks.")
  }

  if canceled.offer_when_canceled is some(agreed) and agreed != posted.offer() {
    fail calls.invalid(
      "The employer has changed this posting since the placement was canceled, so it isn't what the apprentice applied for."
    )
  }

  if not db.is_free(canceled.apprentice_id, canceled.weeks) {
    fail calls.invalid("The apprentice has another placement in some of those weeks.")
  }
}
