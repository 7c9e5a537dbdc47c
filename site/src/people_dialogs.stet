// The forms with which a coordinator invites someone, or changes their role.
import editing { Draft }
import widgets/dialog
import ../../src/people { Person, Position }
import ../../src/programs { ListedProgram }
import ../../src/roles { Role }
import ./layout { Field }

pub table role_label(role: Role) -> Str {
  :newcomer    => "Waiting for a role"
  :apprentice  => "Apprentice"
  :employer    => "Employer"
  :coordinator => "Coordinator"
}

pub view InviteDialog(trades: [ListedProgram], on.close) {
  var draft = Draft.of(Position { role: :apprentice })

  <dialog.Dialog aria-label="New invitation" on.close={on.close()}>
    <h2>"New invitation"</h2>
    <form
      edits={edit @draft}
      key={1}
      on.submit={
        await Server.people.invite(form)
        on.close()
      }
    >
      <Field label="Their name" name="name" required autocomplete="off"/>
      <Field label="Their email" name="email" type="email" required autocomplete="off"/>
      <PositionFields draft={edit @draft} trades={trades}/>
      <footer>
        <button type="button" on.click={on.close()}>"Cancel"</button>
        <button class="primary">"Send invitation"</button>
      </footer>
    </form>
  </dialog.Dialog>
}

pub view PositionDialog(person: Person, trades: [ListedProgram], on.close) {
  var draft = Draft.of(person.position)

  <dialog.Dialog aria-label="Change a role" on.close={on.close()}>
    <hgroup><h2>{person.name}</h2><p>{person.email}</p></hgroup>
    <form
      edits={edit @draft}
      key={person.id}
      on.submit={
        await Server.people.set_position(person.id, form)
        on.close()
      }
    >
      <PositionFields draft={edit @draft} trades={trades}/>
      <footer>
        <button type="button" on.click={on.close()}>"Cancel"</button>
        <button class="primary">"Save"</button>
      </footer>
    </form>
  </dialog.Dialog>
}

view PositionFields(edit draft: Draft<Position>, trades: [ListedProgram]) {
  <label>
    "Their role"
    <select value={edit @draft.role}>
      for role in Role.all { <option value={role.name}>{role_label(role)}</option> }
    </select>
  </label>
  if @draft.role.value() is some(:apprentice) {
    <label>
      "Their program"
      <select value={edit @draft.program_id}>
        <option value="">"Choose…"</option>
        for trade in trades { <option value={trade.id}>{trade.outline.name}</option> }
      </select>
    </label>
  }
  if @draft.role.value() is some(:coordinator) {
    <p class="muted">
      "A coordinator sees everyone's hours, and can demote or disable any other, including you."
    </p>
  }
}
