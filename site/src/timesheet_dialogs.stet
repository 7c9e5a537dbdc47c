// The forms with which a coordinator records a week, or corrects it.
import calls
import editing { Draft }
import widgets/dialog
import ../../src/logbook { Entry }
import ../../src/timesheets { Sheet }
import ./layout { Field }
import ./mix_views { MixFields }
import ./wording { week_dates }

// The form starts with the hours that were posted.
pub view RecordDialog(entry: Entry, on.close) {
  var draft = Draft<Sheet>.blank().preset((edit new) => new.set(Sheet { hours: entry.planned }))

  <dialog.Dialog aria-label="Record a week" on.close={on.close()}>
    <Heading entry={entry}/>
    <form
      edits={edit @draft}
      key={entry_id(entry)}
      on.submit={
        await Server.timesheets.record(entry.slot, form)
        on.close()
      }
    >
      <SheetFields entry={entry} draft={edit @draft}/>
      <footer>
        <button type="button" on.click={on.close()}>"Cancel"</button>
        <button class="primary">"Save"</button>
      </footer>
    </form>
  </dialog.Dialog>
}

pub view CorrectDialog(entry: Entry, sheet: Sheet, on.close) {
  var draft = Draft.of(sheet)
  live decision = calls.deciding_on(sheet)

  fn erase() {
    if await dialog.confirm(
      "Erase this week's hours?",
      detail: "It will go back among the weeks to record.",
      accept: "Erase them",
      decline: "Keep them",
      is_destructive: true,
    ) {
      await Server.timesheets.erase(entry.slot, @decision.seen)
      await on.close()
    }
  }

  <dialog.Dialog aria-label="Correct a week" on.close={on.close()}>
    <Heading entry={entry}/>
    <form
      edits={edit @draft}
      key={entry_id(entry)}
      on.submit={
        await Server.timesheets.correct(entry.slot, form)
        on.close()
      }
    >
      <SheetFields entry={entry} draft={edit @draft}/>
      <footer>
        <button type="button" class="ghost danger" on.click={await erase()}>"Erase"</button>
        <button type="button" on.click={on.close()}>"Cancel"</button>
        <button class="primary">"Save"</button>
      </footer>
    </form>
  </dialog.Dialog>
}

pub fn entry_id(entry: Entry) -> Text { "{entry.slot.application_id} {entry.slot.week}" }

view Heading(entry: Entry) {
  <hgroup>
    <h2>{entry.apprentice}</h2><p>"{week_dates(entry.slot.week)} · {entry.company}"</p>
  </hgroup>
}

view SheetFields(entry: Entry, edit draft: Draft<Sheet>) {
  <MixFields kinds={entry.kinds} draft={edit @draft.hours}/>
  <Field label="Note" placeholder="The apprentice can read this" value={edit @draft.note}/>
}
