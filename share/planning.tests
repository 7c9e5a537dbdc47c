import ./hours { mix }
import ./weeks { span }

fn needing(amounts: [Int]) -> List<Tally> {
  List.filled_by(amounts.size, i => Tally {
    kind_id: i + 1,
    name: "",
    required: amounts[i],
    recorded: 0,
  })
}

fn terms_of(id: Str, first: Int, last: Int, weekly: [Int]) -> PostingTerms {
  PostingTerms { id, terms: Terms { weeks: span(first, last), weekly: mix(weekly) } }
}

fn outline(steps: [Step]) -> Text {
  steps.map(it => "{it.job_id} {it.terms.weeks.first}-{it.terms.weeks.last}").join(", ")
}

test "a draft for one kind catches work that's scarce" {
  postings = [
    terms_of("Houses", 1, 100, [36, 0, 4]),
    terms_of("Hospital", 1, 30, [10, 30]),
    terms_of("Plant", 12, 15, [0, 0, 40]),
  ]
  steps = plan(needing([400, 300, 200]), postings, [], 0, 8)
  expect outline(steps) == "Houses 1-11, Plant 12-15, Hospital 16-25"
  expect steps.map(step => step.useful) == [mix([396, 0, 44]), mix([0, 0, 156]), mix([4, 300, 0])]
}

test "a tie goes to the posting that ends sooner and then the first, and doesn't end a step" {
  postings = [
    terms_of("Slow", 1, 50, [10]),
    terms_of("B", 3, 20, [40]),
    terms_of("C", 3, 18, [40]),
    terms_of("D", 3, 18, [40]),
  ]
  expect outline(plan(needing([400]), postings, [], 0, 8)) == "Slow 1-8, C 9-16"
  expect outline(plan(needing([400]), postings, [], 0, 1)) == "Slow 1-2, C 3-12"
  expect outline(
    plan(needing([400]), [terms_of("B", 1, 20, [40]), terms_of("C", 3, 18, [40])], [], 0, 1)
  ) == "B 1-10"
}

test "weeks that have begun, are held or have no work are skipped, and a stay starts afresh" {
  postings = [
    terms_of("A", 0, 9, [10]),
    terms_of("B", 7, 9, [20]),
    terms_of("C", 399_999, 400_000, [5]),
  ]
  expect outline(plan(needing([400]), postings, [span(5, 5), span(0, 1)], 2, 3))
    == "A 3-4, A 6-8, B 9-9, C 399999-400000"
}

test "there are no steps with nothing to find, or nowhere to find it" {
  expect plan(needing([0, 0]), [terms_of("A", 1, 9, [10])], [], 0, 8).is_empty()
  expect plan(needing([0, 5]), [terms_of("A", 1, 9, [10])], [], 0, 8).is_empty()
  expect plan(needing([5]), [terms_of("A", 1, 9, [10])], [], 9, 8).is_empty()
  expect plan(needing([5]), [], [], 0, 8).is_empty()
}

// ## A plain model of "How a plan is worked out" in NOTES.md

// Small numbers make ties common.
type Few = Int where 0 <= it <= 3
type Some = Int where 0 <= it <= 12
type Shapes = List<(Some, Some, [Few; 3])> where it.size <= 6
type Holdings = List<(Some, Few)> where it.size <= 3

test "a plan agrees with going through each draft a week at a time" (
  kinds: [(Some, Few, Few); 3],
  shapes: Shapes,
  holdings: Holdings,
  this_week: Few,
  extra_stay: Few,
) {
  var tallies = List<Tally>(), postings = List<PostingTerms>()
  for i, (required, recorded, booked) in kinds {
    tallies.push(Tally { kind_id: i + 1, name: "", required: required * 2, recorded, booked })
  }

  for i, (first, extra, weekly) in shapes {
    postings.push(terms_of("{i}", first, first + extra, weekly.map(it => Int(it))))
  }

  held = holdings.map(((first, extra)) => span(first, first + extra))
  needs = tallies.map(it => max(0, it.required - it.recorded - it.booked))
  drafts =
    [-1, 0, 1, 2].map(kind => plain_draft(needs, postings, held, this_week, extra_stay + 1, kind))
  expected = drafts.sorted_by(
    steps => (
      -steps.sum(step => hours.total(step.useful)),
      Int(steps.last()?.terms.weeks.last else 0),
      Int(steps.size),
    )
  )

  expect plan(tallies, postings, held, this_week, extra_stay + 1) == expected[0]
}

// `kind` is -1 for the first draft.
fn plain_draft(
  needs: [Int],
  postings: [PostingTerms],
  held: [Span],
  this_week: Int,
  stay: Int,
  kind: Int,
) -> List<Step> {
  var left: List<Int> = needs, steps = List<Step>(), current: PostingTerms? = none
  for week in this_week + 1..30 {
    helpful = postings.filter(it => {
      it.terms.weeks.has(week)
        and not held.any(taken => taken.has(week))
        and useful_in(it, left).sum() > 0
    })

    goes_on = current is some(here)
      and helpful.has(here)
      and (steps[steps.size - 1].terms.weeks.length() < stay
        or helpful.all(other => worth(other, left, kind) <= worth(here, left, kind)))
    if not goes_on {
      best = helpful.filter(
        it => helpful.all(other => worth(other, left, kind) <= worth(it, left, kind))
      )
      current = best.sorted_by(it => it.terms.weeks.last).first()
    }

    at = current else continue
    if not goes_on {
      terms = Terms { weeks: span(week, week), weekly: at.terms.weekly }
      steps.push(Step { job_id: at.id, terms, useful: mix([0, 0, 0]) })
    }

    edit step = steps[steps.size - 1]
    step.terms.weeks.last = week
    for i, amount in useful_in(at, left) {
      step.useful[i].hours += amount
      left[i] -= amount
    }
  }

  steps
}

fn useful_in(posted: PostingTerms, left: [Int]) -> List<Int> {
  List.filled_by(3, i => min(left[i], posted.terms.weekly[i].hours))
}

fn worth(posted: PostingTerms, left: [Int], kind: Int) -> Int {
  useful = useful_in(posted, left)
  useful.sum() + if kind >= 0 { useful[kind] * 1_000 } else { 0 }
}
