// Placements and their hours go by whole weeks, each from a Monday to a Sunday.
import time

// Weeks are numbered from the first Monday of 1970, which was January 5.
pub type Week = Int where 0 <= it <= 400_000

const first_monday = 4

pub fn containing(day: time.Date) -> Week? {
  claim every week: Week { (result == week) == (monday(week) <= day <= sunday(week)) }

  Week.of((Int(day.day_number()) - first_monday).floor_div(7))
}

pub fn current(now: Moment) -> Week {
  claim monday(result) <= time.date(now) <= sunday(result)

  containing(time.date(now)) else panic("the clock is set to an impossible date")
}

pub fn monday(week: Week) -> time.Date { time.Date.from_day_number(first_monday + week * 7) }
pub fn sunday(week: Week) -> time.Date { time.Date.from_day_number(first_monday + week * 7 + 6) }

// An unbroken run of weeks, which includes both its first and its last.
pub data Span { first: Week, last: Week }
  where first <= last, "The last week can't be before the first."

pub fn Span.length(self) -> Size { @last - @first + 1 }

// How many of its weeks are over by the end of `week`.
pub fn Span.length_through(self, week: Week) -> Int {
  claim result == range_list(@first, min(@last, week) + 1).size

  max(0, min(@last, week) - @first + 1)
}

pub fn Span.has(self, week: Int) -> Bool { @first <= week <= @last }

pub fn Span.contains(self, other: Span) -> Bool {
  claim result == (@has(other.first) and @has(other.last))

  @first <= other.first and other.last <= @last
}

pub fn Span.overlaps(self, other: Span) -> Bool {
  claim if result { @has(other.first) or other.has(@first) }
  claim every week: Week {
    if @has(week) and other.has(week) { result }
  }

  @first <= other.last and other.first <= @last
}

// Returns the part that comes after `week`, if there is any.
pub fn Span.after(self, week: Week) -> Span? {
  claim every other: Week {
    (result?.has(other) == true) == (@has(other) and other > week)
  }

  if week < @last { Span { first: max(@first, week + 1), last: @last } } else { none }
}

pub fn Span.before(self, week: Week) -> Span? {
  claim every other: Week {
    (result?.has(other) == true) == (@has(other) and other < week)
  }

  if @first < week { Span { first: @first, last: min(@last, week - 1) } } else { none }
}

// Whether all of `wanted` is inside this span, and none of it is `taken`.
pub spec fn Span.has_room_for(self, wanted: Span, taken: [Span]) -> Bool {
  @contains(wanted) and (every gap in taken { not wanted.overlaps(gap) })
}

pub spec fn are_in_order(runs: [Span]) -> Bool {
  every j in 0..runs.size {
    every i in 0..j { runs[i].last < runs[j].first }
  }
}

// Returns the runs of weeks that are left once `taken` has been cut out, in order.
pub fn Span.without(self, taken: [Span]) -> List<Span> {
  claim every run in result { @has_room_for(run, taken) }

  // No free week is lost, and no free stretch is split between two runs.
  claim every wanted: Span {
    if @has_room_for(wanted, taken) {
      any run in result { run.contains(wanted) }
    }
  }

  claim are_in_order(result)

  var runs: List<Span> = [self]
  for gap in taken { runs = cut_out(runs, gap) }

  runs
}

fn cut_out(runs: [Span], gap: Span) -> List<Span> {
  claim every wanted: Span {
    if not wanted.overlaps(gap) and (any run in runs { run.contains(wanted) }) {
      any piece in result { piece.contains(wanted) }
    }
  }

  var pieces = List<Span>()
  for run in runs {
    if run.before(gap.first) is some(piece) { pieces.push(piece) }
    if run.after(gap.last) is some(piece) { pieces.push(piece) }
  }

  pieces
}
