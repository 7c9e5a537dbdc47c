// The form where an apprentice chooses their weeks. It starts with the ones that would help.
import ../../share/hours { Tally }
import ../../share/matching { Fit }
import ../../share/posting { Note }
import ../../share/weeks { Span, Week }
import ../../src/matches { Match }
import ./wording { end_of, hours_text, start_of, week_count }

pub data Request { weeks: Span, note: Note }

pub view ApplyForm(found: Match, best: Fit, tallies: [Tally], on.apply: Request) {
  var chosen_first: Week? = none
  var chosen_last: Week? = none
  live weekly = found.posting.terms.weekly
  live run = free_from(found.free, @chosen_first) else best.free
  live suggested = matching.fit_in(@run, tallies, @weekly).helpful_span() else @run
  live wanted = if @chosen_last is some(last) and @run.has(last) {
    Span { first: @run.first, last }
  } else {
    @suggested
  }

  fn send(note: Note) { await on.apply(Request { weeks: @wanted, note }) }

  <form class="card" on.submit={await send(form)}>
    <h2>"Apply"</h2>
    <div class="pair">
      <label>
        "From Monday"
        <select
          value={@wanted.first}
          on.change={
            @chosen_first = value
            @chosen_last = none
          }
        >
          for free in found.free key free.first {
            for week in free.first..=free.last { <option value="{week}">{start_of(week)}</option> }
          }
        </select>
      </label>
      <label>
        "To Sunday"
        <select value={@wanted.last} on.change={@chosen_last = value}>
          for week in @run.first..=@run.last { <option value="{week}">{end_of(week)}</option> }
        </select>
      </label>
    </div>
    <Estimate fit={matching.fit_in(@wanted, tallies, @weekly)} each_week={hours.total(@weekly)}/>
    <label>
      "A note to the employer" <textarea name="note" rows="3" placeholder="Optional"></textarea>
    </label>
    <button class="primary">"Send application"</button>
    <small class="muted">"Applying lets {found.posting.employer} see your hours."</small>
  </form>
}

// The free weeks from `first` up to the next booking, or none if that week isn't free.
fn free_from(free: [Span], first: Week?) -> Span? {
  week = try first
  Span { first: week, last: (try free.first_where(run => run.has(week))).last }
}

view Estimate(fit: Fit, each_week: Int) {
  live length = fit.free.length()
  live idle = @length - fit.helpful_weeks

  <p class="alert" class.warning={@idle > 0} role="status">
    "In {week_count(@length)} you'd work {hours_text(each_week * @length)}, and {hours_text(fit.useful_hours)} would count."
    if @idle > 0 { " Nothing would count in the last {week_count(@idle)}." }
  </p>
}
