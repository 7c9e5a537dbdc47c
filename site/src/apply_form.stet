// Where an apprentice applies for a posting, or is told why they can't.
import calls
import ../../share/hours { Tally }
import ../../share/matching { Fit }
import ../../share/posting { Note, Offer }
import ../../share/weeks { Span, Week }
import ../../src/applications
import ../../src/matches { Match }
import ./wording { dates, end_of, hours_text, start_of, week_count }

// What they've entered belongs to this view and not to its form, so that it outlasts the form, as
// when a posting is closed and reopened.
pub view ApplyPanel(found: Match, tallies: [Tally]) {
  live posting = found.posting
  live decision =
    calls.deciding_on(Offer { description: @posting.description, terms: @posting.terms })
  live choice = week_choice(found.fit)
  var note = ""

  // A posting expires as its last week begins. Someone who has begun keeps the form, so that their
  // note doesn't vanish at midnight, and sending it tells them why it's too late.
  live is_shut =
    @posting.availability is :closed or (@posting.availability is :expired and not @choice.is_made)

  fn send(wanted: Span, note: Note) {
    _ = await Server.applications.apply(@posting.id, @decision.seen, wanted, note)
    @choice.forget()
    @note = ""
  }

  if @posting.availability is :taken_down {
    <p class="alert warning">
      "The school took this posting down, so nobody can apply or be accepted for it. Placements that were already accepted go on."
    </p>
  } else if found.applied is some(asked) {
    <p class="alert success" role="status">
      "You've applied for {dates(asked)}. {@posting.employer} hasn't answered yet."
    </p>
  } else if @is_shut {
    <p class="alert">"This placement isn't taking applications."</p>
  } else if @choice.wanted is some(wanted) {
    // allow(unchecked-edit): this makes a new application, and its note starts blank.
    <form class="card" on.submit={await send(wanted, form)}>
      <h2>"Apply"</h2>
      <WeekFields found={found} tallies={tallies} wanted={wanted} choice={@choice}/>
      <label>
        "A note to the employer"
        <textarea
          name="note"
          rows="3"
          placeholder="Optional"
          value={edit @note}
          on.input={@choice.choose(wanted)}
        ></textarea>
      </label>
      <button class="primary">"Send application"</button>
      <small class="muted">"Applying lets {@posting.employer} see your hours."</small>
    </form>
  } else {
    <p class="alert">"You already have a placement in every week that's left of this one."</p>
  }
}

// The weeks in the form. They follow the suggestion until the apprentice opens a select or begins a
// note, and after that only the apprentice changes them.
helper week_choice(fit: Fit?) {
  // These are two vars, since a reload doesn't put back an entry that has changed a record.
  var first: Week? = none
  var last: Week? = none

  pub live is_made = @first is not none

  // This is both what's shown and what's sent, even if it's no longer free.
  pub live wanted: Span? = match (@first, @last) {
    (some(from), some(to)) => Span { first: from, last: to }
    else => fit.map(suggested_weeks)
  }

  pub fn choose(chosen: Span) { (@first, @last) = (chosen.first, chosen.last) }

  // Picking the week that a select already shows makes no event, so opening one counts as choosing.
  // A reload wouldn't put the form back if that event had changed a var itself, so this waits.
  pub action keep_what_is_shown() {
    restart if running

    await sleep(0s)
    if @wanted is some(shown) { choose(shown) }
  }

  pub fn forget() { (@first, @last) = (none, none) }
}

fn suggested_weeks(fit: Fit) -> Span { fit.helpful_span() else fit.free }

view WeekFields(found: Match, tallies: [Tally], wanted: Span, choice: week_choice) {
  live weekly = found.posting.terms.weekly

  fn start_in(first: Week) {
    rest = free_from(found.free, first)
    choice.choose(suggested_weeks(matching.fit_in(rest, tallies, @weekly)))
  }

  <div class="pair" on.focusin={choice.keep_what_is_shown()}>
    <label>
      "From Monday"
      <select value={wanted.first} on.change={start_in(value)}>
        for week in options(found.free, wanted.first) {
          <option value="{week}">{start_of(week)}</option>
        }
      </select>
    </label>
    <label>
      "To Sunday"
      <select value={wanted.last} on.change={choice.choose(Span { ..wanted, last: value })}>
        for week in options([free_from(found.free, wanted.first)], wanted.last) {
          <option value="{week}">{end_of(week)}</option>
        }
      </select>
    </label>
  </div>
  if found.free.any(free => free.contains(wanted)) {
    <Estimate fit={matching.fit_in(wanted, tallies, @weekly)} each_week={hours.total(@weekly)}/>
  } else {
    <p class="alert warning" role="status">"You can no longer have all of these weeks."</p>
  }
}

// The free weeks from `first` up to the next booking, or just that week if it isn't free.
fn free_from(free: [Span], first: Week) -> Span {
  Span { first, last: free.first_where(run => run.has(first))?.last else first }
}

// A select that lacked its chosen week would show another.
fn options(runs: [Span], chosen: Week) -> List<Week> {
  var listed: List<Week> = runs.flat_map(run => List.filled_by(run.length(), i => run.first + i))
  if not listed.has(chosen) { listed.push(chosen) }
  listed.sorted()
}

view Estimate(fit: Fit, each_week: Int) {
  live length = fit.free.length()
  live idle = @length - fit.helpful_weeks

  <p class="alert" class.warning={@idle > 0} role="status">
    "In {week_count(@length)} you'd work {hours_text(each_week * @length)}, and {hours_text(fit.useful_hours)} would count."
    if @idle > 0 { " Nothing would count in the last {week_count(@idle)}." }
  </p>
}
