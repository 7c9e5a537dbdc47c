// One apprentice, as the coordinator sees them.
import editing { Draft }
import widgets/dialog
import ../../src/inbox
import ../../src/logbook { Logbook }
import ../../src/matches
import ../../src/progress
import ./application_list { ApplicationList }
import ./layout { Shell }
import ./logbook_screen { LogbookTable }
import ./match_views { BestMatches }
import ./mix_views { MixFields }
import ./progress_views { TallyBars, Totals }

view ApprenticeScreen(id: Text) at "/apprentices/{id}" in Shell {
  live theirs = await Server.progress.of(id)
  live ranking = await Server.matches.ranked(id, :total)
  live book = await Server.logbook.of(id)
  live sent = await Server.inbox.sent(id)
  var is_crediting = false

  <title>{@theirs.name}</title>
  <header>
    <hgroup><h1>{@theirs.name}</h1><p>"{@theirs.program} program"</p></hgroup>
    <a class="button" href="/apprentices/{id}/plan">"Their plan"</a>
    <button on.click={@is_crediting = true}>"Credit earlier hours"</button>
  </header>
  <Totals tallies={@theirs.tallies}/>
  <div class="with-side">
    <section class="card stack">
      <h2>"By kind of work"</h2><TallyBars tallies={@theirs.tallies}/>
    </section>
    <section class="card stack">
      <h2>"Best next placements"</h2>
      <BestMatches ranked={@ranking.matches} path="placements"/>
    </section>
  </div>
  <ApplicationList cards={@sent.cards} subject={:posting}/>
  <section class="stack"><h2>"Logbook"</h2><LogbookTable book={@book} is_editable={true}/></section>
  if @is_crediting {
    <CreditDialog apprentice_id={id} book={@book} on.close={@is_crediting = false}/>
  }
}

view CreditDialog(apprentice_id: Text, book: Logbook, on.close) {
  var draft = Draft.of(book.credit)

  <dialog.Dialog aria-label="Earlier hours" on.close={on.close()}>
    <hgroup>
      <h2>"Earlier hours"</h2><p>"All that they've worked outside the placements in this app."</p>
    </hgroup>
    <form
      edits={edit @draft}
      key={apprentice_id}
      on.submit={
        await Server.logbook.set_credit(apprentice_id, form)
        on.close()
      }
    >
      <MixFields kinds={book.kinds} draft={edit @draft}/>
      <footer>
        <button type="button" on.click={on.close()}>"Cancel"</button>
        <button class="primary">"Save"</button>
      </footer>
    </form>
  </dialog.Dialog>
}
