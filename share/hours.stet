// How hours count toward a program. Each kind of work is counted by itself, up to its requirement.
import ./program { Hours, max_kinds }

pub data KindHours { key kind_id: Int, hours: Hours }

// Hours of several kinds. A kind that's left out has none.
pub type Mix = List<KindHours> where it.size <= max_kinds

pub const max_weekly_hours = 60

pub type WeeklyMix = Mix where total(it) <= max_weekly_hours

pub fn hours_of(mix: Mix, kind_id: Int) -> Hours {
  claim if mix.any(part => part.kind_id == kind_id) {
    mix.has(KindHours { kind_id, hours: result })
  } else {
    result == 0
  }

  mix.first_where(part => part.kind_id == kind_id)?.hours else 0
}

pub fn total(mix: Mix) -> Int { mix.sum(part => Int(part.hours)) }

// Where an apprentice stands in one kind of work. `booked` is what their accepted placements should
// give in the weeks that haven't been recorded yet.
pub data Tally { key kind_id: Int, name: Text, required: Hours, recorded: Size, booked: Size = 0 }

// The recorded hours that count.
pub fn Tally.done(self) -> Hours {
  claim result <= @required and result <= @recorded
  claim result == @required or result == @recorded

  min(@recorded, @required)
}

// The hours that are still to be worked.
pub fn Tally.missing(self) -> Hours { @required - @done() }

// The missing hours that no placement has been found for.
pub fn Tally.to_find(self) -> Hours {
  claim result == max(0, @required - @recorded - @booked)

  max(0, @missing() - @booked)
}

// The recorded hours that count for nothing.
pub fn Tally.extra(self) -> Int { @recorded - @done() }

pub fn required(tallies: [Tally]) -> Int { tallies.sum(tally => Int(tally.required)) }

pub fn missing(tallies: [Tally]) -> Int {
  // No surplus of one kind can hide a shortage of another.
  claim every tally in tallies { result >= tally.required - tally.recorded }
  claim (result == 0) == (every tally in tallies { tally.recorded >= tally.required })

  tallies.sum(tally => Int(tally.missing()))
}

pub fn done(tallies: [Tally]) -> Int {
  claim result + missing(tallies) == required(tallies)

  tallies.sum(tally => Int(tally.done()))
}

pub fn to_find(tallies: [Tally]) -> Int { tallies.sum(tally => Int(tally.to_find())) }

// This rounds down, so that nobody is shown 100% with an hour to go.
pub fn percent(part: Int, whole: Int) -> Int {
  claim if 0 <= part < whole { result < 100 }

  if whole == 0 { 100 } else { part * 100 / whole }
}
