pub fn span(first: Week, last: Week) -> Span { Span { first, last } }

fn week_of(day: Str) -> Week? { containing(try time.Date.parse(day)) }

test "a week runs from Monday to Sunday, even over New Year" {
  week = week_of(each("2026-12-28", "2027-01-01", "2027-01-03")) else never
  expect "{monday(week)} to {sunday(week)}" == "2026-12-28 to 2027-01-03"
  expect week_of("2027-01-04") == week + 1
}

expect week_of(each("1970-01-04", "9999-12-31")) is none

type EarlyWeek = Int where 0 <= it <= 30

test "the free runs are the free weeks, in order and unbroken" (
  ends: List<(EarlyWeek, EarlyWeek)>,
) {
  taken = ends.map(((first, extra)) => span(first, first + extra % 4))
  runs = span(3, 27).without(taken)
  var free = List<Int>(), covered = List<Int>()
  for week in 3..=27 {
    if taken.all(gap => week < gap.first or week > gap.last) { free.push(week) }
  }

  for run in runs {
    expect not covered.has(run.first - 1)
    for week in run.first..=run.last { covered.push(week) }
  }

  expect covered == free
}
