// Works out a plan: a series of steps, each a run of weeks at one posting. It's the best of a few
// greedy drafts, so a faster plan may exist.
import ./hours { hours_of, KindHours, Mix, Tally }
import ./matching
import ./posting { Terms }
import ./program { Hours }
import ./weeks { Span, Week }

// The weeks that an apprentice stays at a posting before they'd leave it for a better one.
pub type Stay = Int where 1 <= it <= 52, "Enter from 1 to 52 whole weeks."

// A posting that a plan may use.
pub data Job { id: Text, terms: Terms }

// `terms` has the step's own weeks, and its posting's hours.
pub data Step { job_id: Text, terms: Terms, useful: Mix }

// `jobs` are in the order that they were posted.
pub fn plan(
  tallies: [Tally],
  jobs: [Job],
  held: [Span],
  this_week: Week,
  stay: Stay,
) -> List<Step> {
  options = jobs.map(job => Option(job, tallies))
  latest = jobs.map(job => job.terms.weeks.last).max() else 0
  ahead = Span { first: 0, last: latest }.after(this_week) else return []
  free = ahead.without(held)

  var best = draft(tallies, options, free, Strategy { stay, focus: none })
  for position in 0..tallies.size {
    other = draft(tallies, options, free, Strategy { stay, focus: position })
    if other.cost() < best.cost() { best = other }
  }

  best.steps
}

// A draft with a `focus` puts first the kind of work at that position in the program.
data Strategy { stay: Stay, focus: Size? }

// `tallies` counts the hours of the steps as booked.
data Draft { steps: List<Step>, tallies: List<Tally> }

fn Draft.cost(self) -> (Int, Int, Int) {
  (hours.to_find(@tallies), @steps.last()?.terms.weeks.last else 0, @steps.size)
}

fn draft(tallies: [Tally], options: [Option], free: [Span], strategy: Strategy) -> Draft {
  var made = Draft { steps: [], tallies }
  for run in free {
    var week: Int = run.first
    while week <= run.last {
      rest = Span { first: week, last: run.last }
      if next_step(made.tallies, options, rest, strategy) is some(step) {
        week = step.terms.weeks.last
        made.tallies = with_booked(made.tallies, step.terms)
        made.steps.push(step)
      }

      week += 1
    }
  }

  made
}

fn with_booked(tallies: [Tally], terms: Terms) -> List<Tally> {
  tallies.map(tally => Tally {
    ..tally,
    booked: tally.booked + hours_of(terms.weekly, tally.kind_id) * terms.weeks.length(),
  })
}

// The step that starts in the first of the `free` weeks, if any posting would help in that.
fn next_step(tallies: [Tally], options: [Option], free: Span, strategy: Strategy) -> Step? {
  var needs = tallies.map(tally => tally.to_find())
  chosen = options[try best_in(free.first, options, needs, strategy.focus)]
  weekly = chosen.job.terms.weekly
  latest = min(
    min(free.last, chosen.job.terms.weeks.last),
    free.first + matching.helpful_weeks(tallies, weekly) - 1,
  )

  var span = Span { first: free.first, last: free.first }
  while span.last < latest {
    for i in 0..needs.size { needs[i] = max(0, needs[i] - chosen.weekly[i]) }
    if span.length() >= strategy.stay
        and is_outdone(chosen, span.last + 1, options, needs, strategy.focus) {
      break
    }

    span.last += 1
  }

  Step {
    job_id: chosen.job.id,
    terms: Terms { weeks: span, weekly },
    useful: tallies.map(tally => KindHours {
      kind_id: tally.kind_id,
      hours: matching.useful_of_kind(tally, weekly, span.length()),
    }),
  }
}

// ## Comparing postings
// Every draft may compare every posting in every week. So that this needn't search a Mix, hours are
// listed here in the program's order, and so are the `needs` that are still to find.

data Option { job: Job, weekly: List<Hours> }

fn Option.new(job: Job, tallies: [Tally]) -> Option {
  Option { job, weekly: tallies.map(tally => hours_of(job.terms.weekly, tally.kind_id)) }
}

// The useful hours of one week: those of the kind in focus, and then those of all kinds.
fn Option.gain(self, needs: [Hours], focus: Size?) -> (Int, Int) {
  var total = 0
  for i, need in needs { total += min(need, @weekly[i]) }
  (if focus is some(i) { min(needs[i], @weekly[i]) } else { 0 }, total)
}

// The position of the posting that gives the most in `week`, if any gives a useful hour.
fn best_in(week: Week, options: [Option], needs: [Hours], focus: Size?) -> Size? {
  var best: Size? = none, best_score = ((0, 0), 0)
  for i, option in options {
    if not option.job.terms.weeks.has(week) { continue }
    gain = option.gain(needs, focus)
    score = (gain, -Int(option.job.terms.weeks.last))
    if gain.1 > 0 and score > best_score {
      best = i
      best_score = score
    }
  }

  best
}

fn is_outdone(chosen: Option, week: Week, options: [Option], needs: [Hours], focus: Size?) -> Bool {
  gain = chosen.gain(needs, focus)
  options.any(other => other.job.terms.weeks.has(week) and other.gain(needs, focus) > gain)
}
