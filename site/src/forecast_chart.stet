// A posting's hours week by week. Those that would count have their kind's color, and the rest
// are gray.
import ../../share/hours { Mix, Tally }
import ../../share/matching { Fit, useful_of_kind }
import ./mix_views { color_number, percent_width }
import ./wording { end_of, start_of, week_count }

// A run of weeks in each of which the same hours would count. `useful` has them for each kind.
data Phase { length: Int, useful: List<Int> }

fn phases(fit: Fit, tallies: [Tally], weekly: Mix) -> List<Phase> {
  var found = List<Phase>()
  for week in 1..=fit.helpful_weeks {
    useful = tallies.map(
      tally => Int(useful_of_kind(tally, weekly, week)) - useful_of_kind(tally, weekly, week - 1)
    )
    if found.last()?.useful == useful {
      found[found.size - 1].length += 1
    } else {
      found.push(Phase { length: 1, useful })
    }
  }

  found
}

pub view ForecastChart(fit: Fit, tallies: [Tally], weekly: Mix, is_tall: Bool = false) {
  live length = fit.free.length()

  <figure class="forecast" class.tall={is_tall}>
    <div
      class="plot"
      role="img"
      aria-label="Helps for {fit.helpful_weeks} of {week_count(@length)}"
    >
      for at, phase in phases(fit, tallies, weekly) key at {
        <div class="phase" style.width="{percent_width(phase.length, @length)}%">
          for i, amount in phase.useful key i {
            if amount > 0 {
              <span
                class="kind-{color_number(i)}"
                style.height="{percent_width(amount, hours.total(weekly))}%"
              ></span>
            }
          }
        </div>
      }
      if @length <= 60 {
        <div class="week-lines" style.background-size="{percent_width(1, @length)}% 100%"></div>
      }
      if 0 < fit.helpful_weeks < @length {
        <div class="stop"><span>"Stops helping"</span></div>
      }
    </div>
    <figcaption>
      <span>{start_of(fit.free.first)}</span><span>{end_of(fit.free.last)}</span>
    </figcaption>
  </figure>
}
