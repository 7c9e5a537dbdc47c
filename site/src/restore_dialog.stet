// The question before a canceled placement is restored.
import calls { Seen }
import widgets/dialog
import widgets/toasts
import ../../src/inbox { Card, Restoring, Told }
import ../../src/restoring
import ./wording { dates, employer_left }

pub view RestoreDialog(card: Card, outlook: Restoring, on.close) {
  live description = card.posting.description

  <dialog.Dialog aria-label="Restore this placement" on.close={on.close()}>
    <hgroup>
      <h2>"Restore this placement for {card.apprentice}?"</h2>
      <p>"{@description.title}, at {@description.company} · {dates(card.agreement.weeks)}"</p>
    </hgroup>
    <form
      on.submit={
        // allow(unchecked-edit): this is the card as it was when Restore was pressed.
        await Server.restoring.restore(Seen.of(card.agreement))
        toasts.show("The placement has been restored.", kind: :success)
        on.close()
      }
    >
      if outlook.has_employer_left { <div class="alert warning">{employer_left}</div> }
      <p>{promise(outlook.told)}</p>
      <footer>
        <button type="button" on.click={on.close()}>"Not now"</button>
        <button class="primary">"Restore it"</button>
      </footer>
    </form>
  </dialog.Dialog>
}

table promise(told: Told) -> Str {
  :both       => "It will be accepted again, and the apprentice and the employer will be told."
  :apprentice => "It will be accepted again, and the apprentice will be told."
  :nobody     => "It can't be restored, since the apprentice has left."
}
