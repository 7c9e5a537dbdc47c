// Applications as they're shown to the apprentice, the employer and the coordinator.
import server/backend { Now, User }
import server/members { Members }
import ../share/hours { Tally }
import ../share/weeks { Span, Week }
import ./access
import ./account
import ./applications { Agreement }
import ./endings
import ./leaving
import ./news
import ./placements { Posting }
import ./progress
import ./rows { Application }
import ./state { database, State }

// Where an application stands this week. One that's pending is `clashing` if the apprentice has
// since been placed in some of its weeks, and has `lapsed` once its first week is over. It's
// `on_hold` while its posting is taken down, and only `waiting` if it could be accepted now.
pub type Stage =
  | waiting
  | clashing
  | on_hold
  | lapsed
  | apprentice_left
  | employer_left
  | upcoming
  | under_way
  | finished
  | declined
  | withdrawn
  | canceled

fn stage_of(db: State, accounts: Members, this_week: Week, saved: Application) -> Stage {
  match saved.status {
    :pending if not saved.is_unanswered(this_week) => :lapsed
    :pending if leaving.has_apprentice_left(accounts, saved.apprentice_id) => :apprentice_left
    :pending if leaving.has_employer_left(accounts, saved.employer_id) => :employer_left
    :pending if not db.is_free(saved.apprentice_id, saved.weeks) => :clashing
    :pending if db.posting(saved.placement_id).is_taken_down => :on_hold
    :pending => :waiting
    :accepted if this_week < saved.weeks.first => :upcoming
    :accepted if this_week <= saved.weeks.last => :under_way
    :accepted => :finished
    :declined => :declined
    :withdrawn => :withdrawn
    :canceled => :canceled
  }
}

// Who would be mailed about a restoring. It's `nobody` if the apprentice has left, since it would
// be refused.
pub type Told = nobody | apprentice | both

// What a coordinator is shown before they restore a placement.
pub data Restoring { has_employer_left: Bool, told: Told }

fn Restoring.new(accounts: Members, user: User, saved: Application) -> Restoring {
  told: Told = if leaving.has_canceled_apprentice_left(accounts, saved.apprentice_id, user.id) {
    :nobody
  } else if news.would_tell(accounts, user.id, saved.employer_id, saved) {
    :both
  } else {
    :apprentice
  }

  Restoring { has_employer_left: leaving.has_employer_left(accounts, saved.employer_id), told }
}

// `has_employer_left` is only set for an accepted placement that isn't over. `restoring` is none
// unless this user may restore it. `cuttable` has the weeks that they may cut from a placement.
// `tallies` is only there to help with a decision, so it's empty unless one is being waited for.
pub data Card {
  agreement: Agreement,
  stage: Stage,
  is_standing: Bool,
  has_employer_left: Bool,
  apprentice_id: Text,
  apprentice: Text,
  posting: Posting,
  note: Text,
  reply: Text,
  may_answer: Bool,
  may_withdraw: Bool,
  restoring: Restoring?,
  cuttable: Span?,
  tallies: List<Tally>,
}

fn Card.new(
  db: State,
  accounts: Members,
  user: User,
  this_week: Week,
  id: Str,
  saved: Application,
) -> Card {
  stage = stage_of(db, accounts, this_week, saved)
  Card {
    agreement: Agreement(id, saved),
    stage,
    is_standing: saved.is_standing(this_week),
    has_employer_left: stage is :upcoming | :under_way
      and leaving.has_employer_left(accounts, saved.employer_id),
    apprentice_id: saved.apprentice_id,
    apprentice: account.name_of(db, saved.apprentice_id),
    posting: Posting(db, this_week, saved.placement_id, db.posting(saved.placement_id)),
    note: saved.note,
    reply: saved.reply,
    may_answer: saved.is_unanswered(this_week) and access.may(user, saved, :answer),
    may_withdraw: saved.is_unanswered(this_week) and access.may(user, saved, :withdraw),
    restoring: if saved.status is :canceled and access.may_restore(user) {
      Restoring(accounts, user, saved)
    } else {
      none
    },
    cuttable: if saved.status is :accepted {
      endings.cuttable(db, user, this_week, saved)
    } else {
      none
    },
    tallies: if stage is :waiting {
      progress.tallies(db, user, this_week, saved.apprentice_id)
    } else {
      []
    },
  }
}

// The cards are in the order of their first weeks.
pub data Inbox { this_week: Week, cards: List<Card> }

fn Inbox.new(db: State, user: User, now: Moment, found: [(Text, Application)]) -> Inbox {
  (accounts, this_week) = (database.members(), weeks.current(now))
  cards = found.map(((id, saved)) => Card(db, accounts, user, this_week, id, saved))
  Inbox { this_week, cards: cards.sorted_by(card => card.agreement.weeks.first) }
}

// With no `apprentice_id`, these are the user's own.
export query sent(user: User, now: Now, apprentice_id: Text?) -> Inbox {
  db = database.state()
  Inbox(db, user, now, access.applications_sent(db, user, apprentice_id else user.id))
}

// With no `placement_id`, these are for all of the user's postings.
export query received(user: User, now: Now, placement_id: Text?) -> Inbox {
  db = database.state()
  Inbox(db, user, now, access.applications_received(db, user, placement_id))
}

export query waiting_count(user: User, now: Now) -> Int {
  (db, accounts) = (database.state(), database.members())
  access.applications_received(db, user, none)
    .count(((_, saved)) => stage_of(db, accounts, weeks.current(now), saved) is :waiting)
}
