import ./hours { mix }
import ./weeks { span }

fn work(first: Int, last: Int, weekly: [Int]) -> Terms {
  Terms { weeks: span(first, last), weekly: mix(weekly) }
}

fn wiring_and_motors(wiring: Size, motors: Size) -> List<Tally> {
  [
    Tally { kind_id: 1, name: "Wiring", required: 400, recorded: wiring },
    Tally { kind_id: 2, name: "Motors", required: 200, recorded: motors },
  ]
}

test "all of a planned week's hours count toward the date, even those that are booked for later" {
  schedule = Schedule { booked: [work(20, 27, [10])], recorded: [], planned: [work(1, 1, [36, 4])] }
  expect finish(wiring_and_motors(310, 200), schedule) == :in_week(25)
  expect finish(wiring_and_motors(900, 199), schedule) == :in_week(1)
  expect finish(wiring_and_motors(900, 200), schedule) == :reached
}

test "extra hours of one kind don't give a finish to someone who lacks another" {
  schedule = Schedule { booked: [], recorded: [], planned: [work(1, 49, [56, 4])] }
  expect finish(wiring_and_motors(0, 0), schedule) == :short(mix([0, 4]))
}

type Few = Int where 0 <= it <= 4

// Each stint follows the last after a gap, and any week of a booked one may have been recorded.
data Stint { gap: Few, weekly: [Few; 2], is_booked: Bool, are_recorded: [Bool; 3] }
type Stints = List<Stint> where it.size <= 8

test "the finish agrees with adding up the weeks in order" (stints: Stints, missing: [Few; 2]) {
  var schedule = Schedule { booked: [], recorded: [], planned: [] }
  var left = missing.map(it => it * 3), week = 0
  tallies = wiring_and_motors(400 - left[0], 200 - left[1])
  var expected: Finish? = if left == [0, 0] { Finish.reached } else { none }
  for stint in stints {
    week += stint.gap
    terms = work(week, week + 2, stint.weekly.map(it => Int(it)))
    if stint.is_booked { schedule.booked.insert(0, terms) } else { schedule.planned.push(terms) }
    for is_recorded in stint.are_recorded {
      if stint.is_booked and is_recorded {
        schedule.recorded.push(week)
      } else {
        for i in 0..2 { left[i] = max(0, left[i] - stint.weekly[i]) }
      }

      if expected is none and left == [0, 0] { expected = Finish.in_week(week) }
      week += 1
    }
  }

  expect finish(tallies, schedule) == (expected else :short(mix(left)))
}
