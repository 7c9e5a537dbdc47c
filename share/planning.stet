// Works out a plan: a series of steps, each a run of weeks at one posting. It's the best of a few
// greedy drafts, so a faster plan may exist.
import ./hours { hours_of, KindHours, Mix, Tally }
import ./matching
import ./posting { Terms }
import ./program { Hours }
import ./weeks { Span, Week }

// The weeks that an apprentice stays at a posting before they'd leave it for a better one.
pub type Stay = Int where 1 <= it <= 52, "Enter from 1 to 52 whole weeks."

// As much of a posting as a plan needs.
pub data PostingTerms { id: Text, terms: Terms }

// `terms` has the step's own weeks, and its posting's hours.
pub data Step { job_id: Text, terms: Terms, useful: Mix }

// ## What's true of every plan

// The hours of one kind that would be worked in these steps, whether or not they'd count.
pub spec fn worked(steps: [Step], kind_id: Int) -> Int {
  steps.sum(step => hours_of(step.terms.weekly, kind_id) * step.terms.weeks.length())
}

// The hours of one kind that would still be to find after these steps.
spec fn left_after(steps: [Step], tally: Tally) -> Int {
  max(0, tally.required - tally.recorded - tally.booked - worked(steps, tally.kind_id))
}

// Whether, coming after `earlier`, it calls useful just the hours that fit under each requirement,
// and has some of those in every week. It's enough that it has in its last.
spec fn Step.helps_after(self, earlier: [Step], tallies: [Tally]) -> Bool {
  length = @terms.weeks.length()
  @useful.size == tallies.size
    and (every i, tally in tallies {
      @useful[i].kind_id == tally.kind_id
        and @useful[i].hours
          == min(left_after(earlier, tally), hours_of(@terms.weekly, tally.kind_id) * length)
    })
    and (any tally in tallies {
      each_week = hours_of(@terms.weekly, tally.kind_id)
      each_week > 0 and each_week * (length - 1) < left_after(earlier, tally)
    })
}

pub spec fn all_help(steps: [Step], tallies: [Tally]) -> Bool {
  every i in 0..steps.size { steps[i].helps_after(steps[..i], tallies) }
}

// However the steps share them out, no hour beyond a requirement is called useful.
pub proof fn never_pass_a_requirement(steps: [Step], tallies: [Tally], at: Size) {
  require all_help(steps, tallies) and at < tallies.size
  claim steps.sum(step => Int(step.useful[at].hours))
    == left_after([], tallies[at]) - left_after(steps, tallies[at])

  if steps.size > 0 {
    earlier = steps[..steps.size - 1]
    prove every i in 0..earlier.size { earlier[..i] == steps[..i] }
    never_pass_a_requirement(earlier, tallies, at)
    prove steps[steps.size - 1].helps_after(earlier, tallies)
  }
}

// Whether they're in order, with no week in two of them.
pub spec fn follow_one_another(steps: [Step]) -> Bool {
  every j in 0..steps.size {
    every i in 0..j { steps[i].terms.weeks.last < steps[j].terms.weeks.first }
  }
}

pub spec fn PostingTerms.offers(self, step: Step) -> Bool {
  step.job_id == @id
    and step.terms.weekly == @terms.weekly
    and @terms.weeks.contains(step.terms.weeks)
}

// ## Drafts

// `postings` are in the order that they were posted.
pub fn plan(
  tallies: [Tally],
  postings: [PostingTerms],
  held: [Span],
  this_week: Week,
  stay: Stay,
) -> List<Step> {
  claim follow_one_another(result) and all_help(result, tallies)
  claim every step in result {
    (any posting in postings { posting.offers(step) })
      and step.terms.weeks.first > this_week
      and (every taken in held { not step.terms.weeks.overlaps(taken) })
  }

  options = postings.map(posting => Option(posting, tallies))
  latest = postings.map(posting => posting.terms.weeks.last).max() else 0
  ahead = Span { first: 0, last: latest }.after(this_week) else return []
  free = ahead.without(held)

  var best = draft(tallies, options, free, Strategy { stay, focus: none })
  for position in 0..tallies.size {
    other = draft(tallies, options, free, Strategy { stay, focus: position })
    if other.cost() < best.cost() { best = other }
  }

  best.steps
}

// A draft with a `focus` puts first the kind of work at that position in the program.
data Strategy { stay: Stay, focus: Size? }

// `tallies` counts the hours of the steps as booked.
data Draft { steps: List<Step>, tallies: List<Tally> }

fn Draft.cost(self) -> (Int, Int, Int) {
  (hours.to_find(@tallies), @steps.last()?.terms.weeks.last else 0, @steps.size)
}

fn draft(tallies: [Tally], options: [Option], free: [Span], strategy: Strategy) -> Draft {
  proved require weeks.are_in_order(free) and are_listed_by(options, tallies)
  claim follow_one_another(result.steps) and all_help(result.steps, tallies)
  claim every step in result.steps {
    (any option in options { option.posting.offers(step) })
      and (any run in free { run.contains(step.terms.weeks) })
  }

  var made = Draft { steps: [], tallies }
  for at, run in free {
    invariant made.adds_up_from(tallies) and follow_one_another(made.steps)
    invariant every step in made.steps {
      (any option in options { option.posting.offers(step) })
        and (any i in 0..at { free[i].contains(step.terms.weeks) })
    }

    var week: Int = run.first
    while week <= run.last {
      invariant made.adds_up_from(tallies) and follow_one_another(made.steps)
      invariant week >= run.first
      invariant every step in made.steps {
        step.terms.weeks.last < week
          and (any option in options { option.posting.offers(step) })
          and (any i in 0..at + 1 { free[i].contains(step.terms.weeks) })
      }

      rest = Span { first: week, last: run.last }
      if next_step(made.tallies, options, rest, strategy) is some(step) {
        week = step.terms.weeks.last
        spec before = made
        made.add(step)
        proof still_adds_up(before, made, step, tallies)
      }

      week += 1
    }
  }

  made
}

fn Draft.add(edit self, step: Step) {
  claim @extends(old self, step)

  for edit tally in @tallies {
    tally.booked += hours_of(step.terms.weekly, tally.kind_id) * step.terms.weeks.length()
  }

  @steps.push(step)
}

spec fn Draft.extends(self, before: Draft, step: Step) -> Bool {
  @steps == before.steps + [step]
    and @tallies.size == before.tallies.size
    and (every i, was in before.tallies {
      @tallies[i].kind_id == was.kind_id and left_after([], @tallies[i]) == left_after([step], was)
    })
}

// Whether every step helps someone who began with `start`, and `tallies` has what they leave.
spec fn Draft.adds_up_from(self, start: [Tally]) -> Bool {
  all_help(@steps, start)
    and @tallies.size == start.size
    and (every i, tally in start {
      @tallies[i].kind_id == tally.kind_id
        and left_after([], @tallies[i]) == left_after(@steps, tally)
    })
}

proof fn still_adds_up(before: Draft, after: Draft, step: Step, start: [Tally]) {
  require before.adds_up_from(start) and after.extends(before, step)
  require step.helps_after([], before.tallies)
  claim after.adds_up_from(start)

  prove step.helps_after(before.steps, start)
  prove every i in 0..after.steps.size { after.steps[..i] == before.steps[..i] }
  prove all_help(after.steps, start)
}

// The step that starts in the first of the `free` weeks, if any posting would help in that.
fn next_step(tallies: [Tally], options: [Option], free: Span, strategy: Strategy) -> Step? {
  proved require are_listed_by(options, tallies)
  claim if result is some(step) {
    step.terms.weeks.first == free.first
      and free.contains(step.terms.weeks)
      and (any option in options { option.posting.offers(step) })
      and step.helps_after([], tallies)
  }

  var needs = tallies.map(tally => tally.to_find())
  chosen = options[try best_in(free.first, options, needs, strategy.focus)]
  weekly = chosen.posting.terms.weekly
  latest = min(
    min(free.last, chosen.posting.terms.weeks.last),
    free.first + matching.helpful_weeks(tallies, weekly) - 1,
  )

  var span = Span { first: free.first, last: free.first }
  while span.last < latest {
    for i in 0..needs.size { needs[i] = max(0, needs[i] - chosen.weekly[i]) }
    if span.length() >= strategy.stay
        and is_outdone(chosen, span.last + 1, options, needs, strategy.focus) {
      break
    }

    span.last += 1
  }

  Step {
    job_id: chosen.posting.id,
    terms: Terms { weeks: span, weekly },
    useful: tallies.map(tally => KindHours {
      kind_id: tally.kind_id,
      hours: matching.useful_of_kind(tally, weekly, span.length()),
    }),
  }
}

// ## Comparing postings
// Every draft may compare every posting in every week. So that this needn't search a Mix, hours are
// listed here in the program's order, and so are the `needs` that are still to find.

data Option { posting: PostingTerms, weekly: List<Hours> }

spec fn are_listed_by(options: [Option], tallies: [Tally]) -> Bool {
  every option in options {
    option.weekly.size == tallies.size
      and (every i, tally in tallies {
        option.weekly[i] == hours_of(option.posting.terms.weekly, tally.kind_id)
      })
  }
}

fn Option.new(posting: PostingTerms, tallies: [Tally]) -> Option {
  Option { posting, weekly: tallies.map(tally => hours_of(posting.terms.weekly, tally.kind_id)) }
}

// The useful hours of one week: those of the kind in focus, and then those of all kinds.
fn Option.gain(self, needs: [Hours], focus: Size?) -> (Int, Int) {
  claim if result.1 > 0 {
    any i in 0..needs.size { needs[i] > 0 and @weekly[i] > 0 }
  }

  var total = 0
  for i, need in needs { total += min(need, @weekly[i]) }
  (if focus is some(i) { min(needs[i], @weekly[i]) } else { 0 }, total)
}

// The position of the posting that gives the most in `week`, if any gives a useful hour.
fn best_in(week: Week, options: [Option], needs: [Hours], focus: Size?) -> Size? {
  claim if result is some(at) {
    at < options.size
      and options[at].posting.terms.weeks.has(week)
      and (any i in 0..needs.size { needs[i] > 0 and options[at].weekly[i] > 0 })
  }

  var best: Size? = none, best_score = ((0, 0), 0)
  for i, option in options {
    if not option.posting.terms.weeks.has(week) { continue }
    gain = option.gain(needs, focus)
    score = (gain, -Int(option.posting.terms.weeks.last))
    if gain.1 > 0 and score > best_score {
      best = i
      best_score = score
    }
  }

  best
}

fn is_outdone(chosen: Option, week: Week, options: [Option], needs: [Hours], focus: Size?) -> Bool {
  gain = chosen.gain(needs, focus)
  options.any(other => other.posting.terms.weeks.has(week) and other.gain(needs, focus) > gain)
}
