// One posting as an apprentice sees it, with what it would do for them and the form to apply.
import ../../share/hours { hours_of, Mix, Tally }
import ../../share/matching { Fit }
import ../../src/matches { Match }
import ./apply_form { ApplyPanel }
import ./forecast_chart { ForecastChart }
import ./layout { Shell }
import ./match_views { FitFigures }
import ./mix_views { KindName }
import ./posting_screen { PostingCard, PostingHeading }
import ./wording { end_of, hours_text }

view MatchScreen(id: Text) at "/matches/{id}" in Shell {
  live prospect = await Server.matches.one(id)
  live found = @prospect.found
  live posting = @found.posting

  <title>{@posting.description.title}</title>
  <header><PostingHeading posting={@posting}/></header>
  <div class="with-side">
    <div class="stack">
      if @found.fit is some(fit) {
        <Forecast found={@found} fit={fit} tallies={@prospect.tallies}/>
      }
      <PostingCard posting={@posting}/>
    </div>
    <div class="stack"><ApplyPanel found={@found} tallies={@prospect.tallies}/></div>
  </div>
}

view Forecast(found: Match, fit: Fit, tallies: [Tally]) {
  weekly = found.posting.terms.weekly

  <div class="card stack">
    <h2>"What it would do for you"</h2>
    <FitFigures found={found} fit={fit} tallies={tallies}/>
    <ForecastChart fit={fit} tallies={tallies} weekly={weekly} is_tall={true}/>
    <ul class="list kinds">
      for i, tally in tallies if hours_of(weekly, tally.kind_id) > 0 {
        <li>
          <div>
            <KindName position={i} name={tally.name}/><small>{outlook(fit, tally, weekly)}</small>
          </div>
          <b class="number">
            {hours_text(matching.useful_of_kind(tally, weekly, fit.free.length()))}
          </b>
        </li>
      }
    </ul>
  </div>
}

fn outlook(fit: Fit, tally: Tally, weekly: Mix) -> Text {
  if tally.missing() == 0 { return "You have all of these, so more won't count" }
  if tally.to_find() == 0 { return "You've booked the rest of these already" }
  left = tally.to_find() - matching.useful_of_kind(tally, weekly, fit.free.length())
  if left > 0 { return "You'd still have {hours_text(left)} to find" }
  "This would cover the rest by {end_of(fit.free.first + matching.weeks_to_fill(tally, weekly) - 1)}"
}
