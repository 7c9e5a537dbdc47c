// An apprentice's plan to finish. It's worked out afresh each time, and never saved.
import calls { Edit }
import server/backend { Now, Tx, User }
import ../share/finishing { Finish, Schedule }
import ../share/planning { Job, Stay, Step }
import ../share/posting { Offer, Terms }
import ../share/program { Kinds }
import ../share/weeks { Span, Week }
import ./access
import ./account
import ./progress
import ./rows { Application, Placement }
import ./state { State }

// A step, with its posting. `applied` has the weeks of their unanswered application for that.
pub data Proposal { step: Step, offer: Offer, employer: Text, applied: Span? }

fn Proposal.new(db: State, unanswered: [Application], step: Step) -> Proposal {
  saved = db.placement(step.job_id)
  Proposal {
    step,
    offer: saved.offer(),
    employer: account.name_of(db, saved.employer_id),
    applied: unanswered.first_where(made => made.placement_id == step.job_id)?.weeks,
  }
}

// A posting in brief, with some of its weeks.
pub data Mention { id: Text, title: Text, company: Text, weeks: Span }

fn Mention.new(id: Str, saved: Placement, span: Span) -> Mention {
  Mention { id, title: saved.description.title, company: saved.description.company, weeks: span }
}

// `booked` has just the weeks that haven't begun. Each posting in the apprentice's ranking is
// either `included` or `left_out`.
pub data Plan {
  this_week: Week,
  kinds: Kinds,
  finish: Finish,
  proposals: List<Proposal>,
  booked: List<Mention>,
  shortest_stay: Stay,
  included: List<Mention>,
  left_out: List<Mention>,
}

// With no `apprentice_id`, this is the user's own.
export query of(user: User, now: Now, db: State, apprentice_id: Text?) -> Plan {
  (for_id, this_week) = (apprentice_id else user.id, weeks.current(now))
  choices = access.choices(db, user, for_id)
  ranked = postings_in_ranking(db, user, this_week, for_id)
  included = ranked.filter(((id, _)) => not choices.left_out.has(id))
  tallies = progress.tallies(db, user, this_week, for_id)
  held = db.held_by(for_id)

  // The rows come in the order of their ids, which is the order that they were posted in.
  jobs = included.map(((id, saved)) => Job { id, terms: saved.terms })
  steps = planning.plan(tallies, jobs, held.map(it => it.weeks), this_week, choices.shortest_stay)
  schedule = Schedule {
    booked: held.map(it => Terms {
      weeks: it.weeks,
      weekly: db.placement(it.placement_id).terms.weekly,
    }),
    recorded: db.recorded_weeks(for_id),
    planned: steps.map(step => step.terms),
  }

  unanswered = db.applications_of(for_id).filter(made => made.is_unanswered(this_week))
  Plan {
    this_week,
    kinds: db.program_of(for_id).kinds,
    finish: finishing.finish(tallies, schedule),
    proposals: steps.map(step => Proposal(db, unanswered, step)),
    booked: held.filter_map(it => {
      Mention(it.placement_id, db.placement(it.placement_id), try it.weeks.after(this_week))
    }),
    shortest_stay: choices.shortest_stay,
    included: included.map(((id, saved)) => Mention(id, saved, saved.terms.weeks)),
    left_out: ranked
      .filter(((id, _)) => choices.left_out.has(id))
      .map(((id, saved)) => Mention(id, saved, saved.terms.weeks)),
  }
}

fn postings_in_ranking(
  db: State,
  user: User,
  this_week: Week,
  apprentice_id: Str,
) -> List<(Text, Placement)> {
  access.placements_open_to(db, user, apprentice_id)
    .filter(((_, saved)) => saved.terms.weeks.last > this_week)
}

export mutation set_shortest_stay(user: User, edit db: State, change: Edit<Stay>) -> Stay {
  var choices = access.choices_to_change(db, user)
  choices.shortest_stay = change.over(choices.shortest_stay)
  db.choices.put(user.id, choices)
  choices.shortest_stay
}

export mutation leave_out(user: User, edit db: State, edit tx: Tx, placement_id: Text) {
  var choices = access.choices_to_change(db, user)
  ranked = postings_in_ranking(db, user, weeks.current(tx.now), user.id)
  if not ranked.any(((id, _)) => id == placement_id) {
    fail calls.not_found("That posting is no longer among your matches.")
  }

  if not choices.left_out.has(placement_id) { choices.left_out.push(placement_id) }
  db.choices.put(user.id, choices)
}

export mutation put_back(user: User, edit db: State, placement_id: Text) {
  var choices = access.choices_to_change(db, user)
  choices.left_out.retain(id => id != placement_id)
  db.choices.put(user.id, choices)
}
