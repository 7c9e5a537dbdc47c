// When an apprentice would finish, if every booked and planned week gave what was posted.
import ./hours { hours_of, KindHours, Mix, Tally }
import ./posting { Terms }
import ./weeks { Span, Week }

// `short` has the hours that each kind would still lack, after all of those weeks.
pub type Finish = reached | in_week(Week) | short(Mix)

// The weeks of `booked` that have been `recorded` count as they were really worked, and not here.
pub data Schedule { booked: List<Terms>, recorded: List<Week>, planned: List<Terms> }

const last_week = 400_000

pub fn finish(tallies: [Tally], schedule: Schedule) -> Finish {
  if hours.missing(tallies) == 0 { return :reached }
  lacking = lacking_after(tallies, schedule, last_week)
  if not is_nothing(lacking) { return :short(lacking) }

  // Hours only ever add up, so the first week that lacks nothing can be found by halving.
  var low: Week = 0, high: Week = last_week
  while low < high {
    middle = (low + high) / 2
    if is_nothing(lacking_after(tallies, schedule, middle)) {
      high = middle
    } else {
      low = middle + 1
    }
  }

  :in_week(high)
}

fn is_nothing(lacking: Mix) -> Bool { lacking.all(part => part.hours == 0) }

// What each kind would lack at the end of `week`.
fn lacking_after(tallies: [Tally], schedule: Schedule, week: Week) -> Mix {
  booked = schedule.booked.map(it => {
    recorded = schedule.recorded.count(other => it.weeks.has(other) and other <= week)
    (it.weekly, it.weeks.length_through(week) - recorded)
  })

  tallies.map(tally => {
    to_come = booked.sum(((weekly, length)) => hours_of(weekly, tally.kind_id) * length)
      + schedule.planned.sum(
        it => hours_of(it.weekly, tally.kind_id) * it.weeks.length_through(week)
      )
    KindHours { kind_id: tally.kind_id, hours: max(0, tally.missing() - to_come) }
  })
}
