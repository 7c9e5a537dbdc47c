// An apprentice's plan to finish. It's worked out afresh each time, and never saved.
import calls { Edit }
import server/backend { Now, Tx, User }
import server/members { Members }
import ../share/finishing { Finish, Schedule }
import ../share/hours { hours_of, Tally }
import ../share/planning { PostingTerms, Stay, Step }
import ../share/posting { Offer, Terms }
import ../share/weeks { Span, Week }
import ./access
import ./account
import ./counting
import ./leaving
import ./matches
import ./progress
import ./roles { Role }
import ./rows { Application, Choices, SavedPosting }
import ./state { database, State }

// A step, with its posting. `applied` has the weeks of their unanswered application for that.
pub data Proposal { step: Step, offer: Offer, employer: Text, applied: Span? }

fn Proposal.new(db: State, unanswered: [Application], step: Step) -> Proposal {
  saved = db.posting(step.job_id)
  Proposal {
    step,
    offer: saved.offer(),
    employer: account.name_of(db, saved.employer_id),
    applied: unanswered.first_where(made => made.placement_id == step.job_id)?.weeks,
  }
}

// A posting in brief, with some of its weeks.
pub data Mention { id: Text, title: Text, company: Text, weeks: Span, has_employer_left: Bool }

fn Mention.new(accounts: Members, id: Str, saved: SavedPosting, span: Span) -> Mention {
  Mention {
    id,
    title: saved.description.title,
    company: saved.description.company,
    weeks: span,
    has_employer_left: leaving.has_employer_left(accounts, saved.employer_id),
  }
}

// `booked` has just the weeks that haven't begun. Each posting in the apprentice's ranking is
// either `included` or `left_out`.
pub data Plan {
  this_week: Week,
  tallies: List<Tally>,
  finish: Finish,
  proposals: List<Proposal>,
  booked: List<Mention>,
  shortest_stay: Stay,
  included: List<Mention>,
  left_out: List<Mention>,
}

// Whether a posting in their ranking offers its weeks and hours, the weeks haven't begun, and the
// apprentice is free in them.
spec fn could_take_step(db: State, this_week: Week, apprentice_id: Str, step: Step) -> Bool {
  matches.belongs_in_ranking(db, this_week, apprentice_id, step.job_id)
    and db.placements.row(step.job_id) is some(saved)
    and saved.terms.weekly == step.terms.weekly
    and saved.terms.weeks.contains(step.terms.weeks)
    and step.terms.weeks.first > this_week
    and (every held in db.accepted_rows(apprentice_id) {
      not step.terms.weeks.overlaps(held.weeks)
    })
}

// The hours of one kind in their unrecorded booked weeks and these steps, up to the end of `last`.
spec fn to_come(db: State, apprentice_id: Str, steps: [Step], last: Week, kind_id: Int) -> Int {
  counting.booked_by(db, apprentice_id, last, kind_id)
    + steps.sum(it => hours_of(it.terms.weekly, kind_id) * it.terms.weeks.length_through(last))
}

// With no `apprentice_id`, this is the user's own.
export query of(user: User, now: Now, apprentice_id: Text?) -> Plan {
  // It gives just what `plan_for` makes of this request, and refuses no more.
  claim fails == (plan_for failed)
  claim if succeeds {
    any plan_for(_, _, asker, at, whose) returned plan {
      identical((asker, at, whose, plan), (user, now, apprentice_id, result))
    }
  }

  plan_for(database.state(), database.members(), user, now, apprentice_id)
}

fn plan_for(db: State, accounts: Members, user: User, now: Moment, apprentice_id: Text?) -> Plan {
  spec whose = apprentice_id else user.id
  claim succeeds
    == (db.enrollments.has(whose) and (user.id == whose or user.role == Role.coordinator.rank()))
  claim if succeeds {
    steps = result.proposals.map(it => it.step)
    counting.are_tallies_of(db, whose, result.tallies)
      and planning.follow_one_another(steps)
      and planning.all_help(steps, result.tallies)
      and result.finish.is_right(
        result.tallies,
        (last, kind_id) => to_come(db, whose, steps, last, kind_id),
      )
  }

  claim if succeeds {
    every it in result.proposals {
      could_take_step(db, weeks.current(now), whose, it.step)
        and not (db.choices.row(whose)?.left_out.has(it.step.job_id) else false)
    }
  }

  claim if succeeds {
    every it in result.included + result.left_out {
      matches.belongs_in_ranking(db, weeks.current(now), whose, it.id)
    }
  }

  (for_id, this_week) = (apprentice_id else user.id, weeks.current(now))
  choices = access.choices(db, user, for_id)
  ranked = postings_in_ranking(db, user, this_week, for_id)
  tallies = progress.tallies(db, user, this_week, for_id)
  steps = steps_of(db, this_week, for_id, tallies, ranked, choices)
  unanswered = db.applications_of(for_id).filter(made => made.is_unanswered(this_week))
  proposals = steps.map(step => Proposal(db, unanswered, step))
  prove proposals.map(it => it.step) == steps

  mentions = ranked.map(((id, saved)) => Mention(accounts, id, saved, saved.terms.weeks))
  Plan {
    this_week,
    finish: finish_of(db, for_id, tallies, steps),
    tallies,
    proposals,
    booked: db.held_by(for_id).filter_map(it => {
      ahead = try it.weeks.after(this_week)
      Mention(accounts, it.placement_id, db.posting(it.placement_id), ahead)
    }),
    shortest_stay: choices.shortest_stay,
    included: mentions.filter(it => not choices.left_out.has(it.id)),
    left_out: mentions.filter(it => choices.left_out.has(it.id)),
  }
}

// `ranked` comes in the order of its ids, which is the order that they were posted in.
fn steps_of(
  db: State,
  this_week: Week,
  apprentice_id: Str,
  tallies: [Tally],
  ranked: [(Text, SavedPosting)],
  choices: Choices,
) -> List<Step> {
  proved require all_belong_in_ranking(db, this_week, apprentice_id, ranked)
  claim planning.follow_one_another(result) and planning.all_help(result, tallies)
  claim every step in result {
    could_take_step(db, this_week, apprentice_id, step) and not choices.left_out.has(step.job_id)
  }

  included = ranked
    .filter(((id, _)) => not choices.left_out.has(id))
    .map(((id, saved)) => PostingTerms { id, terms: saved.terms })
  taken = db.held_by(apprentice_id).map(held => held.weeks)
  planning.plan(tallies, included, taken, this_week, choices.shortest_stay)
}

fn finish_of(db: State, apprentice_id: Str, tallies: [Tally], steps: [Step]) -> Finish {
  claim result.is_right(
    tallies,
    (last, kind_id) => to_come(db, apprentice_id, steps, last, kind_id),
  )

  theirs = db.held_by(apprentice_id)
  schedule = Schedule {
    booked: theirs.map(it => Terms {
      weeks: it.weeks,
      weekly: db.posting(it.placement_id).terms.weekly,
    }),
    recorded: db.recorded_weeks(apprentice_id),
    planned: steps.map(step => step.terms),
  }

  prove every last: Week {
    every kind_id: Int {
      schedule.adds_by(last, kind_id) == to_come(db, apprentice_id, steps, last, kind_id)
    }
  } by {
    adds_what_the_rows_do(db, apprentice_id, steps, schedule, last, kind_id)
  }

  finishing.finish(tallies, schedule)
}

proof fn adds_what_the_rows_do(
  db: State,
  apprentice_id: Str,
  steps: [Step],
  schedule: Schedule,
  last: Week,
  kind_id: Int,
) {
  spec theirs = db.accepted_rows(apprentice_id)

  require schedule.planned == steps.map(step => step.terms)
  require schedule.recorded.all_distinct(week => week)
  require every week: Week {
    schedule.recorded.has(week) == db.timesheets.has((apprentice_id, week))
  }

  require schedule.booked.size == theirs.size
  require every i, held in theirs {
    held.apprentice_id == apprentice_id
      and schedule.booked[i].weeks == held.weeks
      and db.placements.row(held.placement_id)?.terms.weekly == schedule.booked[i].weekly
  }

  claim schedule.adds_by(last, kind_id) == to_come(db, apprentice_id, steps, last, kind_id)

  prove every held in theirs {
    counting.unrecorded_weeks_by(db, held, last)
      == held.weeks.length_through(last)
        - schedule.recorded.count(week => held.weeks.has(week) and week <= last)
  } by {
    counting.counts_the_rest_by(db, held, schedule.recorded, last)
  }

  prove schedule.booked.map(it => {
    hours_of(it.weekly, kind_id) * (
      it.weeks.length_through(last)
        - schedule.recorded.count(week => it.weeks.has(week) and week <= last)
    )
  }) == theirs.map(held => counting.booked_at_by(db, held, last, kind_id))
}

spec fn all_belong_in_ranking(
  db: State,
  this_week: Week,
  apprentice_id: Str,
  found: [(Text, SavedPosting)],
) -> Bool {
  every (id, saved) in found {
    db.placements.row(id) == saved and matches.belongs_in_ranking(db, this_week, apprentice_id, id)
  }
}

fn postings_in_ranking(
  db: State,
  user: User,
  this_week: Week,
  apprentice_id: Str,
) -> List<(Text, SavedPosting)> {
  claim if succeeds { all_belong_in_ranking(db, this_week, apprentice_id, result) }

  access.postings_open_to(db, user, apprentice_id)
    .filter(((_, saved)) => saved.terms.weeks.last > this_week)
}

export mutation set_shortest_stay(user: User, edit db: State, change: Edit<Stay>) -> Stay {
  var choices = access.choices_to_change(db, user)
  choices.shortest_stay = change.over(choices.shortest_stay)
  db.choices.put(user.id, choices)
  choices.shortest_stay
}

export mutation leave_out(user: User, edit db: State, edit tx: Tx, placement_id: Text) {
  var choices = access.choices_to_change(db, user)
  ranked = postings_in_ranking(db, user, weeks.current(tx.now), user.id)
  if not ranked.any(((id, _)) => id == placement_id) {
    fail calls.not_found("That posting is no longer among your matches.")
  }

  if not choices.left_out.has(placement_id) { choices.left_out.push(placement_id) }
  db.choices.put(user.id, choices)
}

export mutation put_back(user: User, edit db: State, placement_id: Text) {
  var choices = access.choices_to_change(db, user)
  choices.left_out.retain(id => id != placement_id)
  db.choices.put(user.id, choices)
}
