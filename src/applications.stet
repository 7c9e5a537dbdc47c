// Applying for a posting, and answering an application.
import calls { Seen }
import server/backend { Tx, User }
import ../share/posting { Note, Offer }
import ../share/weeks { Span, Week }
import ./access
import ./leaving
import ./news
import ./placements
import ./rows { Application, Status }
import ./state { max_applications_ahead, State }

// An application as someone saw it when they decided on it. Their screen may be out of date, so
// the page passes this back in place of an id.
pub data Agreement { key id: Text, weeks: Span, status: Status }

pub fn Agreement.new(id: Str, saved: Application) -> Agreement {
  Agreement { id, weeks: saved.weeks, status: saved.status }
}

export mutation apply(
  user: User,
  edit db: State,
  edit tx: Tx,
  placement_id: Text,
  seen: Seen<Offer>,
  wanted: Span,
  note: Note,
) -> Text {
  claim if succeeds {
    (old db).placements.row(placement_id) is some(posted)
      and posted.description == seen.value.description
      and posted.terms == seen.value.terms
  }

  // It's for just the weeks that were sent, or it isn't made.
  claim if succeeds { db.applications.row(result)?.weeks == wanted }
  claim if fails { identical(db, old db) and news.tell never called }

  request = Request { placement_id, offer: seen.value, wanted }
  this_week = weeks.current(tx.now)
  check_request(db, user, this_week, request)
  if db.applications_ahead(user.id, this_week) >= max_applications_ahead {
    fail calls.invalid(
      "You've made {max_applications_ahead} applications for weeks that haven't begun. You can make more as those begin."
    )
  }

  add(edit db, edit tx, user.id, request, note)
}

// The weeks that an apprentice wants of a posting, and that posting as they saw it.
pub data Request { placement_id: Text, offer: Offer, wanted: Span }

// Applies for several steps of a plan. If any is refused, the message says why for each that is.
export mutation apply_together(
  user: User,
  edit db: State,
  edit tx: Tx,
  seen: Seen<List<Request>>,
  note: Note,
) {
  // It adds none and mails nobody, or else it adds just one application for each step.
  claim if fails { identical(db, old db) and news.tell never called }
  claim if succeeds { has_added(db, old db, user.id, seen.value, note) }
  claim if succeeds {
    db.rows_ahead(user.id, weeks.current(tx.now)) <= max_applications_ahead
  }

  claim if succeeds {
    seen.value.all_distinct(it => it.placement_id)
      and (every it in seen.value {
        is_offered_as_seen(old db, user.id, weeks.current(tx.now), it)
      })
  }

  access.check_is_an_apprentice(db, user)
  requests = seen.value
  if requests.is_empty() {
    fail calls.invalid("Tick the steps that you want to apply for.")
  }

  this_week = weeks.current(tx.now)
  room = max_applications_ahead - db.applications_ahead(user.id, this_week)
  var refusals = List<Text>()
  for i, request in requests {
    invariant if refusals.is_empty() {
      i <= max(0, room)
        and (every j in 0..i {
          is_offered_as_seen(db, user.id, this_week, requests[j])
            and (every k in 0..j { requests[k].placement_id != requests[j].placement_id })
        })
    }

    check_step(db, user, this_week, requests, i, room) catch e {
      refusals.push("{request.label()}: {reason(e)}")
    }
  }

  if not refusals.is_empty() {
    fail calls.invalid("No application was made.\n{refusals.join("\n")}")
  }

  add_all(edit db, edit tx, user.id, requests, note)
}

fn add_all(edit db: State, edit tx: Tx, apprentice_id: Str, requests: [Request], note: Note) {
  claim has_added(db, old db, apprentice_id, requests, note)

  spec start = db
  for at, request in requests {
    invariant has_added(db, start, apprentice_id, requests[..at], note)

    _ = add(edit db, edit tx, apprentice_id, request, note)
  }
}

// Whether all that has changed, apart from the mail, is that there's one new application for each
// request.
spec fn has_added(
  db: State,
  before: State,
  apprentice_id: Str,
  requests: [Request],
  note: Str,
) -> Bool {
  identical(db, State { ..before, applications: db.applications, mail_lines: db.mail_lines })
    and db.applications.entries().size == before.applications.entries().size + requests.size
    and (every it in requests {
      any id: Text { is_new_for(db, before, id, apprentice_id, it, note) }
    })
    and (every id: Text {
      identical(db.applications.row(id), before.applications.row(id))
        or (any it in requests { is_new_for(db, before, id, apprentice_id, it, note) })
    })
    and (every week: Week {
      db.rows_ahead(apprentice_id, week) <= before.rows_ahead(apprentice_id, week) + requests.size
    })
}

spec fn is_new_for(
  db: State,
  before: State,
  id: Text,
  apprentice_id: Str,
  request: Request,
  note: Str,
) -> Bool {
  before.applications.row(id) is none
    and db.applications.row(id) is some(made)
    and made.apprentice_id == apprentice_id
    and made.placement_id == request.placement_id
    and before.placements.row(request.placement_id)?.employer_id == made.employer_id
    and made.weeks == request.wanted
    and made.note == note
    and made.status is :pending
}

// `room` is how many more applications they may make.
fn check_step(db: State, user: User, this_week: Week, requests: [Request], at: Size, room: Int) {
  claim if succeeds { at < room }
  claim if succeeds and at < max_applications_ahead {
    is_offered_as_seen(db, user.id, this_week, requests[at])
      and (every i in 0..at { requests[i].placement_id != requests[at].placement_id })
  }

  // However many are sent, only as many as could ever fit cost a look at the rows.
  if at < max_applications_ahead {
    check_request(db, user, this_week, requests[at])
    if requests[..at].any(other => other.placement_id == requests[at].placement_id) {
      fail calls.invalid("An earlier step is at the same posting, and the two can't go together.")
    }
  }

  if at >= room {
    fail calls.invalid(
      "This would take you past {max_applications_ahead} applications for weeks that haven't begun."
    )
  }
}

// These are the words that the page sent, since the saved ones may be hidden from them by now. The
// Plan screen looks for the date, to write it in the reader's way.
fn Request.label(self) -> Text {
  description = @offer.description
  "{description.title}, at {description.company}, from {weeks.monday(@wanted.first)}"
}

fn reason(refusal: calls.CallError) -> Text {
  if refusal.kind is :not_found { no_longer_open } else { refusal.message }
}

const no_longer_open = "This placement is no longer taking applications."

// Whether an open posting of their program says what they saw, and has those weeks still to begin.
spec fn is_offered_as_seen(
  db: State,
  apprentice_id: Str,
  this_week: Week,
  request: Request,
) -> Bool {
  db.placements.row(request.placement_id) is some(posted)
    and posted.is_open
    and db.enrollments.row(apprentice_id)?.program_id == posted.program_id
    and posted.offer() == request.offer
    and posted.terms.weeks.contains(request.wanted)
    and request.wanted.first > this_week
}

// Every rule about applying, apart from the limit.
fn check_request(db: State, user: User, this_week: Week, request: Request) {
  claim if succeeds { is_offered_as_seen(db, user.id, this_week, request) }

  Request { placement_id, offer, wanted } = request
  posted = access.posting_to_apply_for(db, user, placement_id)
  placements.check_not_taken_down(posted)
  if not posted.is_open { fail calls.invalid(no_longer_open) }

  Seen.of(offer).check_unchanged(
    posted.offer(),
    "The employer has changed this posting. Look it over, and apply again if it still suits you.",
  )

  if not posted.terms.weeks.contains(wanted) {
    fail calls.invalid("This placement doesn't run in all of those weeks.")
  }

  if wanted.first <= this_week {
    fail calls.invalid("That week has already begun. Choose a start from next Monday on.")
  }

  if not db.is_free(user.id, wanted) {
    fail calls.invalid("You already have a placement in some of those weeks.")
  }

  if weeks_asked_for(db, user.id, placement_id, this_week) is not none {
    fail calls.invalid(
      "You've already applied for this. Withdraw that application to ask for other weeks."
    )
  }
}

fn add(edit db: State, edit tx: Tx, apprentice_id: Str, request: Request, note: Note) -> Text {
  claim is_new_for(db, old db, result, apprentice_id, request, note)
  claim db.applications.differs_only_at((old db).applications, result)
  claim identical(db, State { ..old db, applications: db.applications, mail_lines: db.mail_lines })
  claim db.applications.entries().size == (old db).applications.entries().size + 1
  claim every week: Week {
    db.rows_ahead(apprentice_id, week) <= (old db).rows_ahead(apprentice_id, week) + 1
  }

  id = tx.new_id()
  made = Application {
    apprentice_id,
    placement_id: request.placement_id,
    employer_id: db.posting(request.placement_id).employer_id,
    weeks: request.wanted,
    note,
  }

  db.applications.insert(id, made)
  news.tell(edit db, edit tx, id, made, :applied)
  id
}

// The weeks that they've applied for at this posting, if the employer still has time to accept.
pub fn weeks_asked_for(db: State, apprentice_id: Str, posting_id: Str, this_week: Week) -> Span? {
  db.applications_of(apprentice_id)
    .first_where(made => made.placement_id == posting_id and made.is_unanswered(this_week))?.weeks
}

export mutation accept(
  user: User,
  edit db: State,
  edit tx: Tx,
  seen: Seen<Agreement>,
  reply: Note,
) {
  id = seen.value.id
  saved = access.application(db, user, id, :answer)
  check_unanswered(seen, saved, weeks.current(tx.now))
  placements.check_not_taken_down(db.posting(saved.placement_id))
  if leaving.has_apprentice_left(tx.members, saved.apprentice_id) {
    fail calls.invalid("They're no longer at the school.")
  }

  if not db.is_free(saved.apprentice_id, saved.weeks) {
    fail calls.invalid("They've taken another placement in some of those weeks.")
  }

  db.applications.put(id, Application { ..saved, status: :accepted, reply })
  news.tell(edit db, edit tx, id, saved, :accepted)
}

export mutation decline(
  user: User,
  edit db: State,
  edit tx: Tx,
  seen: Seen<Agreement>,
  reply: Note,
) {
  id = seen.value.id
  saved = access.application(db, user, id, :answer)
  check_unanswered(seen, saved, weeks.current(tx.now))
  db.applications.put(id, Application { ..saved, status: :declined, reply })
  news.tell(edit db, edit tx, id, saved, :declined)
}

export mutation withdraw(user: User, edit db: State, edit tx: Tx, seen: Seen<Agreement>) {
  id = seen.value.id
  saved = access.application(db, user, id, :withdraw)
  check_unanswered(seen, saved, weeks.current(tx.now))
  db.applications.put(id, Application { ..saved, status: :withdrawn })
}

fn check_unanswered(seen: Seen<Agreement>, saved: Application, this_week: Week) {
  if saved.status is not :pending { fail calls.invalid(what_happened(saved.status)) }
  if not saved.is_unanswered(this_week) {
    fail calls.invalid("That application has lapsed, because its first week is over.")
  }

  seen.check_unchanged(Agreement(seen.value.id, saved))
}

pub table what_happened(status: Status) -> Str {
  :pending   => "That application hasn't been answered yet."
  :accepted  => "That application has already been accepted."
  :declined  => "That application has already been declined."
  :withdrawn => "That application has been withdrawn."
  :canceled  => "That placement has been canceled."
}
