// An apprentice's applications, and an employer's applicants.
import ../../src/inbox
import ../../src/progress
import ./application_list { ApplicationList }
import ./layout { Shell }
import ./progress_views { TallyBars, Totals }
import ./timeline { Timeline }

view ApplicationsScreen() at "/applications" in Shell {
  live sent = await Server.inbox.sent(none)

  <title>"Applications"</title>
  <header>
    <hgroup>
      <h1>"Applications"</h1>
      <p>"You can ask several employers for the same weeks. The first to accept gets them."</p>
    </hgroup>
  </header>
  if @sent.cards.is_empty() {
    <div class="empty">
      <p>"You haven't applied anywhere yet."</p>
      <a class="button primary" href="/matches">"See your matches"</a>
    </div>
  }
  <Timeline inbox={@sent} subject={:posting}/>
  <ApplicationList cards={@sent.cards} subject={:posting}/>
}

view ApplicantsScreen() at "/applicants" in Shell {
  live received = await Server.inbox.received(none)

  <title>"Applicants"</title>
  <header>
    <hgroup>
      <h1>"Applicants"</h1><p>"You see an apprentice's hours only once they've applied to you."</p>
    </hgroup>
  </header>
  if @received.cards.is_empty() {
    <div class="empty">
      <p>"Nobody has applied yet. Apprentices find you through the placements that you post."</p>
      <a class="button primary" href="/placements">"Go to your placements"</a>
    </div>
  }
  <Timeline inbox={@received} subject={:apprentice}/>
  <ApplicationList cards={@received.cards} subject={:apprentice}/>
}

view ApplicantScreen(id: Text) at "/applicants/{id}" in Shell {
  live theirs = await Server.progress.of(id)

  <title>{@theirs.name}</title>
  <header><hgroup><h1>{@theirs.name}</h1><p>"{@theirs.program} program"</p></hgroup></header>
  <Totals tallies={@theirs.tallies}/>
  <section class="stack"><h2>"By kind of work"</h2><TallyBars tallies={@theirs.tallies}/></section>
}
