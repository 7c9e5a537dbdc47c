// Ranks the open postings for an apprentice.
import server/backend { Now, User }
import ../share/hours { Tally }
import ../share/matching { Fit }
import ../share/weeks { Span, Week }
import ./access
import ./applications
import ./counting
import ./placements { Posting }
import ./progress
import ./roles { Role }
import ./state { State }

// `free` has the weeks that the apprentice could apply for, and `fit` is none if there aren't any.
// `applied` has the weeks of their unanswered application for it.
pub data Match { posting: Posting, free: List<Span>, fit: Fit?, applied: Span? }

// Whether the posting runs in these weeks, they haven't begun, and the apprentice is free in them.
spec fn could_take_weeks(
  db: State,
  this_week: Week,
  apprentice_id: Str,
  posting: Posting,
  wanted: Span,
) -> Bool {
  posting.terms.weeks.contains(wanted)
    and wanted.first > this_week
    and (every held in db.accepted_rows(apprentice_id) { not wanted.overlaps(held.weeks) })
}

// Whether its figures are the true ones, for the best weeks that the apprentice could take.
spec fn Match.is_right(
  self,
  db: State,
  this_week: Week,
  apprentice_id: Str,
  tallies: [Tally],
) -> Bool {
  opaque
  weekly = @posting.terms.weekly
  fit = @fit else return every wanted: Span {
    not could_take_weeks(db, this_week, apprentice_id, @posting, wanted)
  }

  could_take_weeks(db, this_week, apprentice_id, @posting, fit.free)
    and fit.is_right_for(tallies, weekly)
    and (every wanted: Span {
      if could_take_weeks(db, this_week, apprentice_id, @posting, wanted) {
        matching.is_as_good(fit.free, wanted, tallies, weekly)
      }
    })
}

fn Match.new(
  db: State,
  this_week: Week,
  apprentice_id: Str,
  tallies: [Tally],
  posting: Posting,
) -> Match {
  claim result.posting == posting and result.is_right(db, this_week, apprentice_id, tallies)
  claim every wanted: Span {
    could_take_weeks(db, this_week, apprentice_id, posting, wanted)
      == (any run in result.free { run.contains(wanted) })
  }

  applied = applications.weeks_asked_for(db, apprentice_id, posting.id, this_week)
  ahead = posting.terms.weeks.after(this_week)
    else return Match { posting, free: [], fit: none, applied }
  taken = db.held_by(apprentice_id).map(held => held.weeks)
  Match {
    posting,
    free: ahead.without(taken),
    fit: matching.best_fit(ahead, taken, tallies, posting.terms.weekly),
    applied,
  }
}

fn Match.useful_hours(self) -> Int { @fit?.useful_hours else 0 }

// The part of the first week's work that would count, in millionths.
fn Match.useful_share(self) -> Int {
  (@fit?.useful_at_first else 0) * 1_000_000 / hours.total(@posting.terms.weekly)
}

// The week by which all of its useful hours would have been worked.
fn Match.done_by(self) -> Int {
  if @fit is some(fit) { Int(fit.free.first) + fit.helpful_weeks } else { Int.max_value() }
}

pub type Order = total | share

// This is above 0 if `a` has the better everyday fit, with no rounding.
spec fn lead_in_share(a: Match, b: Match) -> Int {
  (a.fit?.useful_at_first else 0) * hours.total(b.posting.terms.weekly)
    - (b.fit?.useful_at_first else 0) * hours.total(a.posting.terms.weekly)
}

// Whether `a` may be listed above `b`. This uses none of the keys that they're sorted by.
spec fn may_precede(a: Match, b: Match, order: Order) -> Bool {
  lead = lead_in_share(a, b)
  if order is :share and lead != 0 { return lead > 0 }

  gain = (a.fit?.useful_hours else 0) - (b.fit?.useful_hours else 0)
  if gain != 0 { return gain > 0 }

  later = b.fit else return true
  sooner = a.fit else return false
  sooner.free.first + sooner.helpful_weeks <= later.free.first + later.helpful_weeks
}

spec fn are_ranked(found: [Match], order: Order) -> Bool {
  every j in 0..found.size {
    every i in 0..j { may_precede(found[i], found[j], order) }
  }
}

fn by_total(found: [Match]) -> List<Match> {
  claim is_permutation(result, found) and are_ranked(result, :total)

  found.sorted_by(it => (-it.useful_hours(), it.done_by()))
}

fn by_share(found: [Match]) -> List<Match> {
  claim is_permutation(result, found) and are_ranked(result, :share)

  sorted = by_total(found).sorted_by(it => -it.useful_share())

  // The sort is stable, so matches with the same share stay in the order of their totals.
  prove every j in 0..sorted.size {
    every i in 0..j { sorted[i].useful_share() >= sorted[j].useful_share() }
  }

  prove every j in 0..sorted.size {
    every i in 0..j {
      sorted[i].useful_share() > sorted[j].useful_share()
        or may_precede(sorted[i], sorted[j], :total)
    }
  }

  prove every a in sorted {
    every b in sorted {
      (a.useful_share() > b.useful_share()) == (lead_in_share(a, b) > 0)
    }
  } by {
    millionths_are_exact(
      a.fit?.useful_at_first else 0,
      hours.total(a.posting.terms.weekly),
      b.fit?.useful_at_first else 0,
      hours.total(b.posting.terms.weekly),
    )
  }

  sorted
}

// Rounding to millionths never makes two shares of a week tie, or parts two that do.
proof fn millionths_are_exact(a: Int, of_a: Int, b: Int, of_b: Int) {
  require 1 <= of_a <= 60 and 1 <= of_b <= 60
  claim (a * 1_000_000 / of_a > b * 1_000_000 / of_b) == (a * of_b > b * of_a)
}

pub data Ranking { tallies: List<Tally>, matches: List<Match> }

// Whether it's an open posting of the apprentice's program, with a week that hasn't begun.
pub spec fn belongs_in_ranking(db: State, this_week: Week, apprentice_id: Str, id: Text) -> Bool {
  db.placements.row(id) is some(saved)
    and db.enrollments.row(apprentice_id)?.program_id == saved.program_id
    and saved.is_open
    and saved.terms.weeks.last > this_week
}

// With no `apprentice_id`, this is the user's own.
export query ranked(
  user: User,
  now: Now,
  db: State,
  apprentice_id: Text?,
  order: Order,
) -> Ranking {
  spec whose = apprentice_id else user.id
  claim succeeds
    == (db.enrollments.has(whose) and (user.id == whose or user.role == Role.coordinator.rank()))
  claim if succeeds { counting.are_tallies_of(db, whose, result.tallies) }
  claim if succeeds { are_ranked(result.matches, order) }

  // Each posting that belongs is listed once, and no other is.
  claim if succeeds { result.matches.all_distinct(it => it.posting.id) }
  claim if succeeds {
    every id: Text {
      belongs_in_ranking(db, weeks.current(now), whose, id)
        == (any it in result.matches { it.posting.id == id })
    }
  }

  claim if succeeds {
    every it in result.matches {
      db.placements.row(it.posting.id)?.terms == it.posting.terms
        and it.is_right(db, weeks.current(now), whose, result.tallies)
    }
  }

  (for_id, this_week) = (apprentice_id else user.id, weeks.current(now))
  tallies = progress.tallies(db, user, this_week, for_id)
  found = access.postings_open_to(db, user, for_id)
    .map(((id, saved)) => Posting(db, this_week, id, saved))
    .filter(posting => posting.availability is :open)
    .map(posting => Match(db, this_week, for_id, tallies, posting))

  Ranking { tallies, matches: if order is :total { by_total(found) } else { by_share(found) } }
}

pub data Prospect { tallies: List<Tally>, found: Match }

export query one(user: User, now: Now, db: State, id: Text) -> Prospect {
  claim if succeeds {
    counting.are_tallies_of(db, user.id, result.tallies)
      and db.placements.row(id)?.terms == result.found.posting.terms
      and result.found.is_right(db, weeks.current(now), user.id, result.tallies)
  }

  this_week = weeks.current(now)
  posting = Posting(db, this_week, id, access.posting_to_apply_for(db, user, id))
  tallies = progress.tallies(db, user, this_week, user.id)
  Prospect { tallies, found: Match(db, this_week, user.id, tallies, posting) }
}
