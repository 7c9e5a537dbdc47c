import ./hours { mix }
import ./weeks { span }

// Wiring is over its requirement, 70 hours of conduit are left, and 15 of motors aren't booked.
fn sample() -> List<Tally> {
  [
    Tally { kind_id: 1, name: "Wiring", required: 200, recorded: 260 },
    Tally { kind_id: 2, name: "Conduit", required: 100, recorded: 30 },
    Tally { kind_id: 3, name: "Motors", required: 50, recorded: 5, booked: 30 },
  ]
}

test "each kind counts until it's full, and the last to fill ends the help" {
  weekly = mix([10, 20, 10])
  expect [1, 2, 3, 4, 5].map(length => useful_hours(sample(), weekly, length))
    == [30, 55, 75, 85, 85]
  expect helpful_weeks(sample(), weekly) == 4
  expect helpful_weeks(sample(), mix([0, 35, 0])) == 2
}

test "a posting that offers only finished work never helps" {
  fit = fit_in(span(10, 20), sample(), mix([40]))
  expect fit.useful_hours == 0 and fit.helpful_span() is none
}

test "a posting that ends first helps until it ends" {
  fit = fit_in(span(10, 12), sample(), mix([0, 5]))
  expect fit.useful_hours == 15 and fit.helpful_span() == span(10, 12)
}

test "the best free run is chosen, and the earlier of two that are as good" {
  weekly = mix([0, 35])
  expect best_fit(span(10, 30), [span(11, 14)], sample(), weekly)?.free == span(15, 30)
  expect best_fit(span(10, 30), [span(20, 22), span(12, 14)], sample(), weekly)?.free
    == span(10, 11)
  expect best_fit(span(10, 30), [span(20, 40), span(5, 19)], sample(), weekly) is none
}

type Few = Int where 0 <= it <= 60

test "a fit agrees with working through the posting an hour at a time" (
  kinds: [(Few, Few, Few, Few); 3],
  last: Few,
) {
  var tallies = List<Tally>(), useful = 0, helpful = 0
  for i, (required, recorded, booked, each_week) in kinds {
    tallies.push(Tally { kind_id: i + 1, name: "", required: required * 9, recorded, booked })
    var so_far: Int = recorded + booked
    for week in 0..=last {
      for _ in 0..each_week {
        so_far += 1
        if so_far <= required * 9 {
          useful += 1
          helpful = max(helpful, week + 1)
        }
      }
    }
  }

  fit = fit_in(span(0, last), tallies, mix(kinds.map(kind => Int(kind.3))))
  expect (fit.useful_hours, Int(fit.helpful_weeks)) == (useful, helpful)
}
