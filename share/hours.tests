test "extra hours of one kind don't make up for another" {
  tallies = [
    Tally { kind_id: 1, name: "Wiring", required: 200, recorded: 900 },
    Tally { kind_id: 2, name: "Conduit", required: 100, recorded: 30, booked: 50 },
  ]

  expect (done(tallies), missing(tallies), to_find(tallies)) == (230, 70, 20)
  expect tallies.map(tally => tally.extra()) == [700, 0]
}

expect percent(999, 1000) == 99
expect percent(0, 0) == 100

// Gives the first number to the kind whose id is 1, the second to kind 2, and so on.
pub fn mix(amounts: [Int]) -> Mix {
  List.filled_by(amounts.size, i => KindHours { kind_id: i + 1, hours: amounts[i] })
}
