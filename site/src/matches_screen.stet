// The open postings, ranked for the apprentice who is looking.
import ../../share/hours { Tally }
import ../../src/matches { Match, Order }
import ./forecast_chart { ForecastChart }
import ./layout { Shell }
import ./match_views { FitFigures, helps }
import ./mix_views { KindName }
import ./posting_screen { workplace }
import ./wording { dates, hours_text }

view MatchesScreen(edit order: Order = :total) at "/matches" in Shell {
  live ranking = await Server.matches.ranked(none, @order)
  live helpful = @ranking.matches.filter(helps)
  live others = @ranking.matches.filter(found => not helps(found))

  <title>"Matches"</title>
  <header>
    <hgroup>
      <h1>"Matches"</h1>
      <p>
        "Ranked by the hours that you still need, after the placements that you've already booked."
      </p>
    </hgroup>
    <div class="segmented" role="group" aria-label="Rank by">
      <button aria-pressed={@order is :total} on.click={@order = :total}>
        "Most useful hours"
      </button>
      <button aria-pressed={@order is :share} on.click={@order = :share}>
        "Best everyday fit"
      </button>
    </div>
  </header>
  <ul class="legend to-find">
    <li>"Still to find:"</li>
    for i, tally in @ranking.tallies if tally.to_find() > 0 {
      <li><KindName position={i} name={tally.name}/>" "<b>{hours_text(tally.to_find())}</b></li>
    }
    <li><span class="kind-name uncounted">"Wouldn't count"</span></li>
  </ul>
  if @helpful.is_empty() {
    <p class="empty">
      if hours.to_find(@ranking.tallies) == 0 {
        "Every hour that you need is done or booked."
      } else {
        "No open placement has the hours that you need in weeks when you're free. New ones will show here."
      }
    </p>
  }
  <div class="stack">
    for i, found in @helpful key found.posting.id {
      <MatchCard rank={i + 1} found={found} tallies={@ranking.tallies}/>
    }
  </div>
  if not @others.is_empty() {
    <section>
      <h2>"These wouldn't help now"</h2>
      <ul class="list">
        for found in @others key found.posting.id { <UnhelpfulRow found={found}/> }
      </ul>
    </section>
  }
}

view MatchCard(rank: Int, found: Match, tallies: [Tally]) {
  live posting = found.posting

  fit = found.fit else return

  <article class="card match" class.top={rank == 1}>
    <span class="rank">"{rank}"</span>
    <div class="stack">
      <div class="row">
        <hgroup>
          <h2><a href="/matches/{@posting.id}">{@posting.description.title}</a></h2>
          <p>{workplace(@posting)}</p>
        </hgroup>
        if found.applied is not none { <span class="badge primary">"Applied"</span> }
      </div>
      <FitFigures found={found} fit={fit} tallies={tallies}/>
    </div>
    <div class="chart">
      <ForecastChart fit={fit} tallies={tallies} weekly={@posting.terms.weekly}/>
    </div>
  </article>
}

view UnhelpfulRow(found: Match) {
  <li>
    <div>
      <a href="/matches/{found.posting.id}">{found.posting.description.title}</a>
      <small>"{workplace(found.posting)} · {dates(found.posting.terms.weeks)}"</small>
    </div>
    <span class="badge">
      if found.fit is none { "You're booked then" } else { "Nothing that you need" }
    </span>
  </li>
}
