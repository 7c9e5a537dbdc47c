// How much a posting would help an apprentice. The server ranks postings with these functions,
// and the page draws its forecasts with them.
import ./hours { hours_of, Mix, Tally }
import ./program { Hours }
import ./weeks { Span, Week }

// A number of weeks, which no Span is longer than.
pub type Length = Int where 0 <= it <= 400_001

// What would count toward one kind of work, after `length` weeks with these hours in each.
pub fn useful_of_kind(tally: Tally, weekly: Mix, length: Length) -> Hours {
  // Hours beyond a requirement never count, and nor do any that wouldn't be worked.
  claim result == 0 or tally.recorded + tally.booked + result <= tally.required
  claim result <= hours_of(weekly, tally.kind_id) * length

  // All the others do.
  claim result == hours_of(weekly, tally.kind_id) * length
    or tally.recorded + tally.booked + result >= tally.required

  min(tally.to_find(), hours_of(weekly, tally.kind_id) * length)
}

pub fn useful_hours(tallies: [Tally], weekly: Mix, length: Length) -> Int {
  claim 0 <= result <= hours.to_find(tallies)
  claim result == tallies.sum(tally => {
    lacking = max(0, tally.required - tally.recorded - tally.booked)
    min(lacking, hours_of(weekly, tally.kind_id) * length)
  })

  tallies.sum(tally => Int(useful_of_kind(tally, weekly, length)))
}

// How many weeks it would take to fill one kind. It's 0 if that isn't needed, or isn't offered.
pub fn weeks_to_fill(tally: Tally, weekly: Mix) -> Length {
  each_week = hours_of(weekly, tally.kind_id)
  if each_week == 0 { 0 } else { tally.to_find().ceil_div(each_week) }
}

// How many weeks a posting would go on helping, if it never ended.
pub fn helpful_weeks(tallies: [Tally], weekly: Mix) -> Length {
  tallies.map(tally => weeks_to_fill(tally, weekly)).max() else 0
}

// Each week up to the one where a posting "stops helping" adds useful hours, and none after it.
pub proof fn stops_helping_when_it_says(tallies: [Tally], weekly: Mix, week: Length) {
  require week >= 1
  claim (useful_hours(tallies, weekly, week) > useful_hours(tallies, weekly, week - 1))
    == (week <= helpful_weeks(tallies, weekly))

  // No kind ever loses hours, and each gains some in just the weeks that it takes to fill.
  prove every tally in tallies {
    useful_of_kind(tally, weekly, week) >= useful_of_kind(tally, weekly, week - 1)
  }

  prove every tally in tallies {
    (useful_of_kind(tally, weekly, week) > useful_of_kind(tally, weekly, week - 1))
      == (week <= weeks_to_fill(tally, weekly))
  }

  if week > helpful_weeks(tallies, weekly) {
    sum_same(
      tallies,
      tally => Int(useful_of_kind(tally, weekly, week)),
      tally => Int(useful_of_kind(tally, weekly, week - 1)),
    )
  }
}

// What one posting can do for one apprentice, in a run of weeks when they're `free`.
// `useful_at_first` is how many of the first week's hours would count.
pub data Fit { free: Span, helpful_weeks: Length, useful_hours: Int, useful_at_first: Int }
  where helpful_weeks <= free.length()

// Whether the posting's `nth` week, counting from 1, would add any useful hours.
spec fn helps_in(tallies: [Tally], weekly: Mix, nth: Length) -> Bool {
  nth >= 1 and useful_hours(tallies, weekly, nth) > useful_hours(tallies, weekly, nth - 1)
}

// Whether its figures are the true ones for its free weeks.
pub spec fn Fit.is_right_for(self, tallies: [Tally], weekly: Mix) -> Bool {
  @useful_hours == useful_hours(tallies, weekly, @free.length())
    and @useful_at_first == useful_hours(tallies, weekly, 1)
    and (every nth in 1..=@free.length() {
      helps_in(tallies, weekly, nth) == (nth <= @helpful_weeks)
    })
}

pub fn fit_in(free: Span, tallies: [Tally], weekly: Mix) -> Fit {
  claim result.free == free and result.is_right_for(tallies, weekly)

  prove every nth in 1..=free.length() {
    helps_in(tallies, weekly, nth) == (nth <= helpful_weeks(tallies, weekly))
  } by {
    stops_helping_when_it_says(tallies, weekly, nth)
  }

  Fit {
    free,
    helpful_weeks: min(helpful_weeks(tallies, weekly), free.length()),
    useful_hours: useful_hours(tallies, weekly, free.length()),
    useful_at_first: useful_hours(tallies, weekly, 1),
  }
}

// The weeks that are worth applying for, if any are.
pub fn Fit.helpful_span(self) -> Span? {
  if @helpful_weeks == 0 { return none }
  Span { first: @free.first, last: @free.first + @helpful_weeks - 1 }
}

// The page shows the last week of `helpful_span` as "Stops helping after". That span has just the
// free weeks that add useful hours.
pub proof fn shows_the_weeks_that_help(fit: Fit, tallies: [Tally], weekly: Mix, week: Week) {
  require fit.is_right_for(tallies, weekly)
  claim (fit.helpful_span()?.has(week) == true)
    == (fit.free.has(week) and helps_in(tallies, weekly, week - fit.free.first + 1))
}

// Whether `run` gives more useful hours than `other`, or gives as many and starts no later.
pub spec fn is_as_good(run: Span, other: Span, tallies: [Tally], weekly: Mix) -> Bool {
  gain = useful_hours(tallies, weekly, run.length()) - useful_hours(tallies, weekly, other.length())
  gain > 0 or (gain == 0 and run.first <= other.first)
}

// Returns the earliest of the free runs that give the most useful hours, or none if every week
// that's `offered` is `taken`.
pub fn best_fit(offered: Span, taken: [Span], tallies: [Tally], weekly: Mix) -> Fit? {
  claim if result is some(fit) {
    offered.has_room_for(fit.free, taken) and fit.is_right_for(tallies, weekly)
  }

  // No weeks that could be applied for would give more, or give as much and start sooner.
  claim every wanted: Span {
    if offered.has_room_for(wanted, taken) {
      result is some(fit) and is_as_good(fit.free, wanted, tallies, weekly)
    }
  }

  runs = offered.without(taken)
  free = try runs.min_by(run => -useful_hours(tallies, weekly, run.length()))

  // Any weeks that could be applied for are part of a run, and no part gives more than the whole.
  prove every run in runs {
    every wanted: Span {
      if run.contains(wanted) { is_as_good(free, wanted, tallies, weekly) }
    }
  }

  fit_in(free, tallies, weekly)
}
