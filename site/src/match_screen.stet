// One placement as an apprentice sees it, with what it would do for them and the form to apply.
import calls
import ../../share/hours { hours_of, Mix, Tally }
import ../../share/matching { Fit }
import ../../share/posting { Offer }
import ../../src/applications
import ../../src/matches { Match }
import ./apply_form { ApplyForm }
import ./forecast_chart { ForecastChart }
import ./layout { Shell }
import ./match_views { FitFigures }
import ./mix_views { KindName }
import ./placement_screen { PostingCard, PostingHeading }
import ./wording { end_of, hours_text }

view MatchScreen(id: Text) at "/matches/{id}" in Shell {
  live prospect = await Server.matches.one(id)
  live found = @prospect.found
  live posting = @found.posting
  live decision =
    calls.deciding_on(Offer { description: @posting.description, terms: @posting.terms })

  <title>{@posting.description.title}</title>
  <header><PostingHeading posting={@posting}/></header>
  <div class="with-side">
    <div class="stack">
      if @found.fit is some(fit) {
        <Forecast found={@found} fit={fit} tallies={@prospect.tallies}/>
      }
      <PostingCard posting={@posting}/>
    </div>
    <div class="stack">
      if @posting.availability is :taken_down {
        <p class="alert warning">
          "The school took this posting down, so nobody can apply or be accepted for it. Placements that were already accepted go on."
        </p>
      } else if @found.has_applied {
        <p class="alert success" role="status">
          "You've applied. {@posting.employer} hasn't answered yet."
        </p>
      } else if @posting.availability is not :open {
        <p class="alert">"This placement isn't taking applications."</p>
      } else if @found.fit is some(fit) {
        <ApplyForm
          found={@found}
          best={fit}
          tallies={@prospect.tallies}
          on.apply={
            _ = await Server.applications.apply(id, @decision.seen, value.weeks, value.note)
          }
        />
      } else {
        <p class="alert">"You already have a placement in every week that's left of this one."</p>
      }
    </div>
  </div>
}

view Forecast(found: Match, fit: Fit, tallies: [Tally]) {
  weekly = found.posting.terms.weekly

  <div class="card stack">
    <h2>"What it would do for you"</h2>
    <FitFigures found={found} fit={fit} tallies={tallies}/>
    <ForecastChart fit={fit} tallies={tallies} weekly={weekly} is_tall={true}/>
    <ul class="list kinds">
      for i, tally in tallies if hours_of(weekly, tally.kind_id) > 0 {
        <li>
          <div>
            <KindName position={i} name={tally.name}/><small>{outlook(fit, tally, weekly)}</small>
          </div>
          <b class="number">
            {hours_text(matching.useful_of_kind(tally, weekly, fit.free.length()))}
          </b>
        </li>
      }
    </ul>
  </div>
}

fn outlook(fit: Fit, tally: Tally, weekly: Mix) -> Text {
  if tally.missing() == 0 { return "You have all of these, so more won't count" }
  if tally.to_find() == 0 { return "You've booked the rest of these already" }
  left = tally.to_find() - matching.useful_of_kind(tally, weekly, fit.free.length())
  if left > 0 { return "You'd still have {hours_text(left)} to find" }
  "This would cover the rest by {end_of(fit.free.first + matching.weeks_to_fill(tally, weekly) - 1)}"
}
