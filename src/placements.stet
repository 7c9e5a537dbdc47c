// The postings that employers post.
import calls { Edit }
import fields
import time
import server/backend { Now, Staff, Tx, User }
import ../share/hours { Mix }
import ../share/posting { Description, Terms }
import ../share/program { Kinds, Name }
import ../share/weeks { Span, Week }
import ./access
import ./account
import ./mixes
import ./rows { SavedPosting, Program }
import ./state { max_postings_ahead, State }

pub type WeekCount = Int where 1 <= it <= 208, "Enter from 1 to 208 weeks."

const max_weeks_ahead = 104

// What an employer fills in. `starts` may be any day of the first week.
pub data Details { description: Description, starts: time.Date, length: WeekCount, weekly: Mix }

fn Details.new(trade: Program, saved: SavedPosting) -> Details {
  Details {
    description: saved.description,
    starts: weeks.monday(saved.terms.weeks.first),
    length: saved.terms.weeks.length(),
    weekly: mixes.for_form(trade, saved.terms.weekly),
  }
}

// A posting has expired once none of its weeks is left to apply for. One that's taken down says
// so, even if it has expired too.
pub type Availability = open | closed | taken_down | expired

fn availability_of(saved: SavedPosting, this_week: Week) -> Availability {
  if saved.is_taken_down { return :taken_down }
  if saved.terms.weeks.last <= this_week { return :expired }
  if saved.is_open { :open } else { :closed }
}

// A posting as it's shown.
pub data Posting {
  key id: Text,
  description: Description,
  terms: Terms,
  employer: Text,
  program: Text,
  kinds: Kinds,
  availability: Availability,
}

pub Posting is fields.Fields

pub fn Posting.new(db: State, this_week: Week, id: Str, saved: SavedPosting) -> Posting {
  trade = db.program(saved.program_id)
  Posting {
    id,
    description: saved.description,
    terms: saved.terms,
    employer: account.name_of(db, saved.employer_id),
    program: trade.name,
    kinds: trade.kinds,
    availability: availability_of(saved, this_week),
  }
}

export query list(user: User, now: Now, db: State) -> List<Posting> {
  access.managed_postings(db, user).map(((id, saved)) => Posting(db, weeks.current(now), id, saved))
}

export query one(user: User, now: Now, db: State, id: Text) -> Posting {
  Posting(db, weeks.current(now), id, access.managed_posting(db, user, id))
}

pub data PostingForm { program: Text, kinds: Kinds, details: Details, has_applicants: Bool = false }

// A new posting starts with the company and the place of the employer's latest.
export query new_form(user: User, now: Now, db: State, program_id: Text) -> PostingForm {
  trade = access.program_to_post_in(db, user, program_id)
  latest = access.managed_postings(db, user).last().map(((_, saved)) => saved.description)
  description = Description {
    title: Name.of("{trade.name} apprentice") else trade.name,
    company: latest?.company else account.name_of(db, user.id),
    location: latest?.location else "",
  }

  starts = weeks.monday(weeks.current(now) + 1)
  details = Details { description, starts, length: 12, weekly: mixes.for_form(trade, []) }
  PostingForm { program: trade.name, kinds: trade.kinds, details }
}

export query edit_form(user: User, now: Now, db: State, id: Text) -> PostingForm {
  saved = access.own_posting(db, user, id)
  trade = db.program(saved.program_id)
  PostingForm {
    program: trade.name,
    kinds: trade.kinds,
    details: Details(trade, saved),
    has_applicants: db.has_applicants(id, weeks.current(now)),
  }
}

export mutation post(
  user: User,
  edit db: State,
  edit tx: Tx,
  program_id: Text,
  details: Details,
) -> Text {
  terms = terms_from(access.program_to_post_in(db, user, program_id), details)
  this_week = weeks.current(tx.now)
  check_dates(terms.weeks, this_week)
  check_has_room(db, user.id, this_week)
  access.check_is_still_an_employer(tx, user)
  id = tx.new_id()
  db.placements.insert(id, SavedPosting {
    employer_id: user.id,
    program_id,
    description: details.description,
    terms,
    is_open: true,
  })

  id
}

export mutation update(
  user: User,
  edit db: State,
  edit tx: Tx,
  id: Text,
  change: Edit<Details>,
) -> Details {
  saved = access.own_posting(db, user, id)
  trade = db.program(saved.program_id)
  details = change.over(Details(trade, saved))
  edited = SavedPosting {
    ..saved,
    description: details.description,
    terms: terms_from(trade, details),
  }

  this_week = weeks.current(tx.now)
  if edited != saved and db.has_applicants(id, this_week) {
    fail calls.invalid(
      "Someone has applied for this posting, so it can't be changed. Close it and post a new one."
    )
  }

  if edited.terms != saved.terms {
    check_dates(edited.terms.weeks, this_week)
    if saved.terms.weeks.last <= this_week { check_has_room(db, user.id, this_week) }
  }

  db.placements.put(id, edited)
  Details(trade, edited)
}

// Closing stops new applications. Those that have been made can still be answered.
export mutation close(user: User, edit db: State, id: Text) {
  db.placements.put(id, SavedPosting { ..access.managed_posting(db, user, id), is_open: false })
}

export mutation reopen(user: User, edit db: State, edit tx: Tx, id: Text) {
  saved = access.own_posting(db, user, id)
  access.check_is_still_an_employer(tx, user)
  check_not_taken_down(saved)
  db.placements.put(id, SavedPosting { ..saved, is_open: true })
}

export mutation take_down(staff: Staff, edit db: State, id: Text) {
  claim if succeeds { db.placements.row(id)?.is_taken_down == true }

  saved = access.managed_posting(db, User.of_staff(staff), id)
  db.placements.put(id, SavedPosting { ..saved, is_open: false, is_taken_down: true })
}

// This leaves it closed. If another coordinator got there first, it may have been reopened since.
export mutation release(staff: Staff, edit db: State, id: Text) {
  saved = access.managed_posting(db, User.of_staff(staff), id)
  if saved.is_taken_down {
    db.placements.put(id, SavedPosting { ..saved, is_taken_down: false })
  }
}

pub fn check_not_taken_down(saved: SavedPosting) {
  if saved.is_taken_down {
    fail calls.invalid("The school has taken this posting down.")
  }
}

// The store's rules let a coordinator release a posting, so they can't tell if one does it by
// accident.
pub spec fn has_same_takedowns(db: State, before: State) -> Bool {
  every id: Text {
    db.placements.row(id)?.is_taken_down == before.placements.row(id)?.is_taken_down
  }
}

pub spec fn are_all_closed(db: State, employer_id: Str) -> Bool {
  every id: Text {
    if db.placements.row(id) is some(saved) and saved.employer_id == employer_id {
      not saved.is_open
    }
  }
}

// Keeps apprentices from applying to someone who can no longer answer.
pub fn close_all_of(edit db: State, employer_id: Str) {
  claim are_all_closed(db, employer_id) and has_same_takedowns(db, old db)
  claim every id: Text {
    (old db).placements.row(id)?.employer_id == employer_id
      or db.placements.row(id) == (old db).placements.row(id)
  }

  for id in db.placements.all_with_key(it => it.employer, employer_id).keys() {
    _ = db.placements.update(id, posted => { posted.is_open = false })
  }
}

fn terms_from(trade: Program, details: Details) -> Terms {
  weekly = mixes.week_to_save(trade, details.weekly)
  if weekly.is_empty() {
    fail calls.invalid("Enter the weekly hours of at least one kind of work.")
  }

  first = weeks.containing(details.starts) else fail bad_start()
  last = Week.of(first + details.length - 1) else fail bad_start()
  Terms { weeks: Span { first, last }, weekly }
}

// A posting may be under way already, as long as some of it is left to apply for.
fn check_dates(offered: Span, this_week: Week) {
  if offered.last <= this_week {
    fail calls.invalid("Those weeks have passed. A placement has to run until next week at least.")
  }

  if offered.first > this_week + max_weeks_ahead { fail bad_start() }
}

fn check_has_room(db: State, employer_id: Str, this_week: Week) {
  if db.postings_ahead(employer_id, this_week) >= max_postings_ahead {
    fail calls.invalid(
      "You have {max_postings_ahead} postings that haven't expired, counting the closed ones. Edit one of those, or wait for one to expire."
    )
  }
}

fn bad_start() -> calls.CallError { calls.invalid("Choose a start within the next two years.") }
