// The question before a canceled placement is restored.
import calls { Seen }
import widgets/dialog
import widgets/toasts
import ../../src/inbox { Card }
import ../../src/restoring
import ./wording { dates }

pub view RestoreDialog(card: Card, on.close) {
  live job = card.posting.description

  <dialog.Dialog aria-label="Restore this placement" on.close={on.close()}>
    <hgroup>
      <h2>"Restore this placement for {card.apprentice}?"</h2>
      <p>"{@job.title}, at {@job.company} · {dates(card.agreement.weeks)}"</p>
    </hgroup>
    <form
      on.submit={
        // allow(unchecked-edit): this is the card as it was when Restore was pressed.
        await Server.restoring.restore(Seen.of(card.agreement))
        toasts.show("The placement has been restored.", kind: :success)
        on.close()
      }
    >
      <p>"It will be accepted again, and the apprentice and the employer will be told."</p>
      <footer>
        <button type="button" on.click={on.close()}>"Not now"</button>
        <button class="primary">"Restore it"</button>
      </footer>
    </form>
  </dialog.Dialog>
}
