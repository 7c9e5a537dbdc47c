// An apprentice's first screen: what they still need, and where to get it.
import ../../share/hours
import ../../src/inbox
import ../../src/matches
import ../../src/progress
import ./layout { Shell }
import ./match_views { BestMatches }
import ./progress_views { TallyBars, Totals }
import ./timeline { Timeline }

view HoursScreen() at "/hours" in Shell {
  live mine = await Server.progress.of(none)
  live ranking = await Server.matches.ranked(none, :total)
  live sent = await Server.inbox.sent(none)
  live missing = hours.missing(@mine.tallies)

  <title>"My hours"</title>
  <header>
    <hgroup>
      <h1 class="headline">
        if @missing == 0 {
          "You have every hour that you need"
        } else {
          "You still need "
          <em>"{@missing.with_commas()} {if @missing == 1 { "hour" } else { "hours" }}"</em>
        }
      </h1>
      <p>"{@mine.program} program"</p>
    </hgroup>
  </header>
  <Totals tallies={@mine.tallies}/>
  <div class="with-side">
    <section class="card stack">
      <h2>"By kind of work"</h2><TallyBars tallies={@mine.tallies}/>
    </section>
    <section class="card stack">
      <h2>"Best next placements"</h2>
      <BestMatches ranked={@ranking.matches} path="matches"/>
      <a href="/matches">"See all of your matches"</a>
    </section>
  </div>
  <Timeline inbox={@sent} subject={:posting}/>
}
