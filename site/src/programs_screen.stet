// Where a coordinator sets the hours that each trade requires.
import editing { Draft }
import icons { Icon }
import widgets/dialog
import ../../share/program { max_kinds }
import ../../src/programs { ListedProgram, Outline }
import ./layout { Field, Shell }

view ProgramsScreen() at "/programs" in Shell {
  live listed = await Server.programs.list()
  var is_adding = false

  <title>"Programs"</title>
  <header>
    <hgroup>
      <h1>"Programs"</h1>
      <p>"The kinds of work that each trade requires, and how many hours of each."</p>
    </hgroup>
    <button class="primary" on.click={@is_adding = true}>
      <Icon name={icons.plus}/>"New program"
    </button>
  </header>
  if @listed.is_empty() {
    <p class="empty">
      "Start by adding a program. Then invite its apprentices and their employers."
    </p>
  }
  <div class="programs">
    for entry in @listed { <ProgramCard listed={entry}/> }
  </div>
  if @is_adding { <NewProgramDialog on.close={@is_adding = false}/> }
}

view ProgramCard(listed: ListedProgram) {
  live kinds = listed.outline.kinds
  var is_editing = false

  <article class="card stack">
    <div class="row">
      <hgroup>
        <h2>{listed.outline.name}</h2>
        <p>"{@kinds.sum(kind => kind.required).with_commas()} hours in all"</p>
      </hgroup>
      <button class="end" aria-label="Edit {listed.outline.name}" on.click={@is_editing = true}>
        "Edit"
      </button>
    </div>
    <ul class="list">
      for kind in @kinds {
        <li><div>{kind.name}</div><span class="number">"{kind.required.with_commas()} h"</span></li>
      }
    </ul>
  </article>
  if @is_editing {
    <EditProgramDialog listed={listed} on.close={@is_editing = false}/>
  }
}

view NewProgramDialog(on.close) {
  var draft = Draft<Outline>.blank().preset((edit new) => new.kinds.add().id.set(1))

  <dialog.Dialog aria-label="Add a program" on.close={on.close()}>
    <h2>"Add a program"</h2>
    <form
      edits={edit @draft}
      key={1}
      on.submit={
        _ = await Server.programs.add(form)
        on.close()
      }
    >
      <ProgramFields draft={edit @draft}/>
      <footer>
        <button type="button" on.click={on.close()}>"Cancel"</button>
        <button class="primary">"Add program"</button>
      </footer>
    </form>
  </dialog.Dialog>
}

view EditProgramDialog(listed: ListedProgram, on.close) {
  var draft = Draft.of(listed.outline)

  <dialog.Dialog aria-label="Edit the program" on.close={on.close()}>
    <h2>"Edit the program"</h2>
    <form
      edits={edit @draft}
      key={listed.id}
      on.submit={
        await Server.programs.update(listed.id, form)
        on.close()
      }
    >
      <p class="muted">"A change applies at once to everyone in the program."</p>
      <ProgramFields draft={edit @draft}/>
      <footer>
        <button type="button" on.click={on.close()}>"Cancel"</button>
        <button class="primary">"Save"</button>
      </footer>
    </form>
  </dialog.Dialog>
}

view ProgramFields(edit draft: Draft<Outline>) {
  <Field label="Trade" value={edit @draft.name} placeholder="Electrician" required/>
  <div class="kinds">
    <div class="kind" aria-hidden="true"><b>"Kind of work"</b><b>"Hours"</b></div>
    for i, kind in @draft.kinds {
      <div class="kind">
        <div>
          <input aria-label="Kind of work {i + 1}" value={edit @draft.kinds[i].name} required/>
        </div>
        <div>
          <input
            aria-label="Hours of kind {i + 1}"
            inputmode="numeric"
            value={edit @draft.kinds[i].required}
            required
          />
        </div>
        <button
          type="button"
          class="ghost icon"
          aria-label="Remove kind {i + 1}"
          disabled={@draft.kinds.size == 1}
          on.click={_ = @draft.kinds.remove(i)}
        >
          <Icon name={icons.x}/>
        </button>
      </div>
    }
  </div>
  <div class="row">
    <button
      type="button"
      disabled={@draft.kinds.size >= max_kinds}
      on.click={@draft.kinds.add().id.set(Random.below(1 << 50))}
    >
      <Icon name={icons.plus}/>"Add a kind of work"
    </button>
  </div>
}
