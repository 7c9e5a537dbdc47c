// The form where an apprentice chooses their weeks. It starts with the ones that would help.
import ../../share/hours { Tally }
import ../../share/matching { Fit }
import ../../share/posting { Note }
import ../../share/weeks { Span, Week }
import ../../src/matches { Match }
import ./wording { end_of, hours_text, start_of, week_count }

pub data Request { weeks: Span, note: Note }

pub fn suggested_weeks(fit: Fit) -> Span { fit.helpful_span() else fit.free }

// `wanted` is both what's shown and what's sent, even if it's no longer free. Beginning a note
// counts as choosing it. `on.open` hears of a select being opened.
pub view ApplyForm(
  found: Match,
  tallies: [Tally],
  wanted: Span,
  edit typed: Text,
  on.open,
  on.choose: Span,
  on.apply: Request,
) {
  live weekly = found.posting.terms.weekly
  live run = free_from(found.free, wanted.first)

  fn start_in(first: Week) {
    rest = free_from(found.free, first)
    on.choose(suggested_weeks(matching.fit_in(rest, tallies, @weekly)))
  }

  fn send(note: Note) { await on.apply(Request { weeks: wanted, note }) }

  <form class="card" on.submit={await send(form)}>
    <h2>"Apply"</h2>
    <div class="pair" on.focusin={on.open()}>
      <label>
        "From Monday"
        <select value={wanted.first} on.change={start_in(value)}>
          for week in options(found.free, wanted.first) {
            <option value="{week}">{start_of(week)}</option>
          }
        </select>
      </label>
      <label>
        "To Sunday"
        <select value={wanted.last} on.change={on.choose(Span { ..wanted, last: value })}>
          for week in options([@run], wanted.last) {
            <option value="{week}">{end_of(week)}</option>
          }
        </select>
      </label>
    </div>
    if found.free.any(free => free.contains(wanted)) {
      <Estimate fit={matching.fit_in(wanted, tallies, @weekly)} each_week={hours.total(@weekly)}/>
    } else {
      <p class="alert warning" role="status">"You can no longer have all of these weeks."</p>
    }
    <label>
      "A note to the employer"
      <textarea
        name="note"
        rows="3"
        placeholder="Optional"
        value={edit @typed}
        on.input={on.choose(wanted)}
      ></textarea>
    </label>
    <button class="primary">"Send application"</button>
    <small class="muted">"Applying lets {found.posting.employer} see your hours."</small>
  </form>
}

// The free weeks from `first` up to the next booking, or just that week if it isn't free.
fn free_from(free: [Span], first: Week) -> Span {
  Span { first, last: free.first_where(run => run.has(first))?.last else first }
}

// A select that lacked its chosen week would show another.
fn options(runs: [Span], chosen: Week) -> List<Week> {
  var listed: List<Week> = runs.flat_map(run => List.filled_by(run.length(), i => run.first + i))
  if not listed.has(chosen) { listed.push(chosen) }
  listed.sorted()
}

view Estimate(fit: Fit, each_week: Int) {
  live length = fit.free.length()
  live idle = @length - fit.helpful_weeks

  <p class="alert" class.warning={@idle > 0} role="status">
    "In {week_count(@length)} you'd work {hours_text(each_week * @length)}, and {hours_text(fit.useful_hours)} would count."
    if @idle > 0 { " Nothing would count in the last {week_count(@idle)}." }
  </p>
}
