// The buttons that cancel a placement or end it early.
import calls
import widgets/dialog
import ../../src/endings
import ../../src/inbox { Card }
import ./wording { dates, end_of }

pub view EndingActions(card: Card, title: Str) {
  live decision = calls.deciding_on(card.agreement)
  live held = card.agreement.weeks
  var is_choosing = false

  fn cancel() {
    if await dialog.confirm(
      "Cancel this placement?",
      detail: "{title}, {dates(@held)}. A coordinator may be able to restore it.",
      accept: "Cancel it",
      decline: "Keep it",
      is_destructive: true,
    ) {
      await Server.endings.cancel(@decision.seen)
    }
  }

  cuttable = card.cuttable else return

  if @held.length() > 1 {
    <button aria-label="End {title} early" on.click={@is_choosing = true}>"End early…"</button>
  }
  if cuttable == @held {
    <button aria-label="Cancel {title}" on.click={await cancel()}>"Cancel…"</button>
  }
  if @is_choosing {
    <dialog.Dialog aria-label="Choose the last week" on.close={@is_choosing = false}>
      <hgroup><h2>"End this placement early?"</h2><p>"{title} · {dates(@held)}"</p></hgroup>
      <form
        on.submit={
          await Server.endings.end_early(@decision.seen, form)
          @is_choosing = false
        }
      >
        <label>
          "Last day"
          <select name="last" required>
            <option value="">"Choose…"</option>
            for week in max(@held.first, cuttable.first - 1)..@held.last {
              <option value="{week}">{end_of(week)}</option>
            }
          </select>
        </label>
        <p class="muted">"The weeks after that become free for another placement."</p>
        <footer>
          <button type="button" on.click={@is_choosing = false}>"Keep it"</button>
          <button class="danger">"End it"</button>
        </footer>
      </form>
    </dialog.Dialog>
  }
}
