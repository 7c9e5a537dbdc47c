// When an apprentice would finish, if every booked and planned week gave what was posted.
import ./hours { hours_of, KindHours, Mix, Tally }
import ./posting { Terms }
import ./weeks { Span, Week }

// `short` has the hours that each kind would still lack, after all of those weeks.
pub type Finish = reached | in_week(Week) | short(Mix)

// The weeks of `booked` that have been `recorded` count as they were really worked, and not here.
pub data Schedule { booked: List<Terms>, recorded: List<Week>, planned: List<Terms> }

pub const last_week = 400_000

// The hours of one kind that its weeks would add by the end of `week`.
pub spec fn Schedule.adds_by(self, week: Week, kind_id: Int) -> Int {
  @booked.sum(it => {
    hours_of(it.weekly, kind_id) * (
      it.weeks.length_through(week)
        - @recorded.count(other => it.weeks.has(other) and other <= week)
    )
  }) + @planned.sum(it => hours_of(it.weekly, kind_id) * it.weeks.length_through(week))
}

// `added` gives the hours of a kind that would be added by the end of a week.
pub spec fn Finish.is_right(self, tallies: [Tally], added: fn(Week, Int) -> Int) -> Bool {
  has_finished = every it in tallies { it.recorded >= it.required }
  match self {
    :reached => has_finished
    :in_week(week) => not has_finished
      and (every it in tallies { it.recorded + added(week, it.kind_id) >= it.required })
      and (week == 0
        or (any it in tallies { it.recorded + added(week - 1, it.kind_id) < it.required }))
    :short(lacking) => lacking.size == tallies.size
      and (any part in lacking { part.hours > 0 })
      and (every i, it in tallies {
        lacking[i].kind_id == it.kind_id
          and lacking[i].hours == max(0, it.required - it.recorded - added(last_week, it.kind_id))
      })
  }
}

pub fn finish(tallies: [Tally], schedule: Schedule) -> Finish {
  claim result.is_right(tallies, (week, kind_id) => schedule.adds_by(week, kind_id))

  if hours.missing(tallies) == 0 { return :reached }
  lacking = lacking_after(tallies, schedule, last_week)
  if not is_nothing(lacking) { return :short(lacking) }

  // Hours only ever add up, so the first week that lacks nothing can be found by halving.
  var low: Week = 0, high: Week = last_week
  while low < high {
    invariant low <= high
    invariant every it in tallies {
      it.recorded + schedule.adds_by(high, it.kind_id) >= it.required
    }

    invariant low == 0
      or (any it in tallies {
        it.recorded + schedule.adds_by(low - 1, it.kind_id) < it.required
      })

    middle = (low + high) / 2
    if is_nothing(lacking_after(tallies, schedule, middle)) {
      high = middle
    } else {
      low = middle + 1
    }
  }

  :in_week(high)
}

fn is_nothing(lacking: Mix) -> Bool { lacking.all(part => part.hours == 0) }

// What each kind would lack at the end of `week`.
fn lacking_after(tallies: [Tally], schedule: Schedule, week: Week) -> Mix {
  claim result.size == tallies.size
  claim every i, it in tallies {
    result[i].kind_id == it.kind_id
      and result[i].hours == max(0, it.required - it.recorded - schedule.adds_by(week, it.kind_id))
  }

  booked = schedule.booked.map(it => {
    recorded = schedule.recorded.count(other => it.weeks.has(other) and other <= week)
    (it.weekly, it.weeks.length_through(week) - recorded)
  })

  tallies.map(tally => {
    to_come = booked.sum(((weekly, length)) => hours_of(weekly, tally.kind_id) * length)
      + schedule.planned.sum(
        it => hours_of(it.weekly, tally.kind_id) * it.weeks.length_through(week)
      )
    KindHours { kind_id: tally.kind_id, hours: max(0, tally.required - tally.recorded - to_come) }
  })
}
