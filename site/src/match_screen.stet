// One posting as an apprentice sees it, with what it would do for them and the form to apply.
import calls
import ../../share/hours { hours_of, Mix, Tally }
import ../../share/matching { Fit }
import ../../share/posting { Offer }
import ../../share/weeks { Span, Week }
import ../../src/applications
import ../../src/matches { Match }
import ./apply_form { ApplyForm, suggested_weeks }
import ./forecast_chart { ForecastChart }
import ./layout { Shell }
import ./match_views { FitFigures }
import ./mix_views { KindName }
import ./posting_screen { PostingCard, PostingHeading }
import ./wording { dates, end_of, hours_text }

view MatchScreen(id: Text) at "/matches/{id}" in Shell {
  live prospect = await Server.matches.one(id)
  live found = @prospect.found
  live posting = @found.posting
  live decision =
    calls.deciding_on(Offer { description: @posting.description, terms: @posting.terms })

  // These are kept here so that they outlast the form, as when a posting is closed and reopened.
  // The weeks are two vars, since a reload doesn't put back an entry that has changed a record.
  var chosen_first: Week? = none
  var chosen_last: Week? = none
  var note = ""
  live wanted: Span? = match (@chosen_first, @chosen_last) {
    (some(first), some(last)) => Span { first, last }
    else => @found.fit.map(suggested_weeks)
  }

  // Picking the week that a select already shows makes no event, so opening one counts as choosing.
  // A reload wouldn't put the form back if that event had changed a var itself, so this waits.
  action keep_weeks() {
    restart if running

    await sleep(0s)
    if @wanted is some(shown) { (@chosen_first, @chosen_last) = (shown.first, shown.last) }
  }

  <title>{@posting.description.title}</title>
  <header><PostingHeading posting={@posting}/></header>
  <div class="with-side">
    <div class="stack">
      if @found.fit is some(fit) {
        <Forecast found={@found} fit={fit} tallies={@prospect.tallies}/>
      }
      <PostingCard posting={@posting}/>
    </div>
    <div class="stack">
      if @posting.availability is :taken_down {
        <p class="alert warning">
          "The school took this posting down, so nobody can apply or be accepted for it. Placements that were already accepted go on."
        </p>
      } else if @found.applied is some(asked) {
        <p class="alert success" role="status">
          "You've applied for {dates(asked)}. {@posting.employer} hasn't answered yet."
        </p>
      } else if @posting.availability is :closed
          or (@posting.availability is :expired and @chosen_first is none) {
        <p class="alert">"This placement isn't taking applications."</p>
      } else if @wanted is some(wanted) {
        <ApplyForm
          found={@found}
          tallies={@prospect.tallies}
          wanted={wanted}
          typed={edit @note}
          on.open={keep_weeks()}
          on.choose={(@chosen_first, @chosen_last) = (value.first, value.last)}
          on.apply={
            _ = await Server.applications.apply(id, @decision.seen, value.weeks, value.note)
            (@chosen_first, @chosen_last, @note) = (none, none, "")
          }
        />
      } else {
        <p class="alert">"You already have a placement in every week that's left of this one."</p>
      }
    </div>
  </div>
}

view Forecast(found: Match, fit: Fit, tallies: [Tally]) {
  weekly = found.posting.terms.weekly

  <div class="card stack">
    <h2>"What it would do for you"</h2>
    <FitFigures found={found} fit={fit} tallies={tallies}/>
    <ForecastChart fit={fit} tallies={tallies} weekly={weekly} is_tall={true}/>
    <ul class="list kinds">
      for i, tally in tallies if hours_of(weekly, tally.kind_id) > 0 {
        <li>
          <div>
            <KindName position={i} name={tally.name}/><small>{outlook(fit, tally, weekly)}</small>
          </div>
          <b class="number">
            {hours_text(matching.useful_of_kind(tally, weekly, fit.free.length()))}
          </b>
        </li>
      }
    </ul>
  </div>
}

fn outlook(fit: Fit, tally: Tally, weekly: Mix) -> Text {
  if tally.missing() == 0 { return "You have all of these, so more won't count" }
  if tally.to_find() == 0 { return "You've booked the rest of these already" }
  left = tally.to_find() - matching.useful_of_kind(tally, weekly, fit.free.length())
  if left > 0 { return "You'd still have {hours_text(left)} to find" }
  "This would cover the rest by {end_of(fit.free.first + matching.weeks_to_fill(tally, weekly) - 1)}"
}
