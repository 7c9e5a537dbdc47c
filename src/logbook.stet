// What has been recorded for each apprentice, and what's waiting to be.
import calls { Edit }
import fields
import time
import server/backend { Now, Staff, User }
import server/private_rows { Private }
import ../share/hours { Mix }
import ../share/program { Kinds }
import ../share/weeks { Week }
import ./access
import ./account
import ./mixes
import ./rows { Application, Credit }
import ./state { State }
import ./timesheets { Sheet, Slot }

// A past week of a placement. Its `sheet` is none until it has been recorded.
pub data Entry {
  slot: Slot,
  monday: time.Date,
  apprentice: Text,
  placement: Text,
  company: Text,
  kinds: Kinds,
  planned: Mix,
  sheet: Sheet? = none,
  note_author: Text = "",
}

pub Entry is fields.Fields

fn Entry.new(db: State, application_id: Str, held: Application, week: Week) -> Entry {
  (posted, trade) = (db.posting(held.placement_id), db.program_of(held.apprentice_id))
  Entry {
    slot: Slot { apprentice_id: held.apprentice_id, week, application_id },
    monday: weeks.monday(week),
    apprentice: account.name_of(db, held.apprentice_id),
    placement: posted.description.title,
    company: posted.description.company,
    kinds: trade.kinds,
    planned: mixes.for_form(trade, posted.terms.weekly),
  }
}

fn past_weeks(held: Application, now: Moment) -> List<Week> {
  past = held.weeks.before(weeks.current(now)) else return []
  List.filled_by(past.length(), i => past.first + i)
}

pub data Logbook { kinds: Kinds, credit: Mix, entries: List<Entry> = [] }

// With no `apprentice_id`, this is the user's own.
export query of(user: User, now: Now, db: State, apprentice_id: Text?) -> Logbook {
  id = apprentice_id else user.id
  records = access.records(db, user, id)
  trade = db.program_of(id)
  var book = Logbook { kinds: trade.kinds, credit: mixes.for_form(trade, records.credit) }
  for (application_id, held) in accepted(access.applications_sent(db, user, id)) {
    for week in past_weeks(held, now) {
      var entry = Entry(db, application_id, held, week)
      if records.timesheets.get(week) is some(saved) {
        entry.sheet = Sheet(trade, saved)
        entry.note_author = account.name_of(db, saved.note_author_id)
      }

      book.entries.push(entry)
    }
  }

  book
}

fn accepted(found: [(Text, Application)]) -> List<(Text, Application)> {
  found.filter(((_, made)) => made.status is :accepted)
}

fn all_held(db: State) -> List<(Text, Application)> { accepted(db.applications.all().to_list()) }

fn weeks_due(db: State, held: Application, now: Moment) -> List<Week> {
  past_weeks(held, now).filter(week => not db.timesheets.has((held.apprentice_id, week)))
}

// Everyone's past weeks that haven't been recorded.
export query due(_: Staff, now: Now, db: State) -> List<Entry> {
  all_held(db)
    .flat_map(((id, held)) => weeks_due(db, held, now).map(week => Entry(db, id, held, week)))
}

export query due_count(_: Staff, now: Now, db: State) -> Int {
  all_held(db).sum(((_, held)) => Int(weeks_due(db, held, now).size))
}

export mutation set_credit(
  staff: Staff,
  edit db: State,
  apprentice_id: Text,
  change: Edit<Mix>,
) -> Mix {
  saved = access.records(db, User.of_staff(staff), apprentice_id).credit
  trade = db.program_of(apprentice_id)
  credit = mixes.to_save(trade, change.over(mixes.for_form(trade, saved)))
  if credit.is_empty() {
    db.credits.remove(apprentice_id)
  } else {
    db.credits.put(apprentice_id, Private(apprentice_id, Credit { hours: credit }))
  }

  mixes.for_form(trade, credit)
}
