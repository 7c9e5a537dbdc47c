// The hours that a coordinator records.
import calls { Edit }
import server/backend { Staff, User }
import server/private_rows { Private }
import ../share/hours { Mix }
import ../share/program { Kinds }
import ./access
import ./mixes
import ./rows { Credit }
import ./state { State }

pub data Logbook { kinds: Kinds, credit: Mix }

// With no `apprentice_id`, this is the user's own.
export query of(user: User, db: State, apprentice_id: Text?) -> Logbook {
  id = apprentice_id else user.id
  records = access.records(db, user, id)
  trade = db.program_of(id)
  Logbook { kinds: trade.kinds, credit: mixes.for_form(trade, records.credit) }
}

export mutation set_credit(
  staff: Staff,
  edit db: State,
  apprentice_id: Text,
  change: Edit<Mix>,
) -> Mix {
  saved = access.records(db, User.of_staff(staff), apprentice_id).credit
  trade = db.program_of(apprentice_id)
  credit = mixes.to_save(trade, change.over(mixes.for_form(trade, saved)))
  if credit.is_empty() {
    db.credits.remove(apprentice_id)
  } else {
    db.credits.put(apprentice_id, Private(apprentice_id, Credit { hours: credit }))
  }

  mixes.for_form(trade, credit)
}
