// The screens where an employer posts a placement, or edits one.
import editing { Draft }
import router
import ../../share/program { Kind }
import ../../src/placements { Details }
import ./layout { Field, Shell }
import ./mix_views { MixFields }

view NewPosting(program_id: Text) at "/placements/new/{program_id}" in Shell {
  live start = await Server.placements.new_form(program_id)
  var draft = Draft<Details>.blank().preset((edit new) => new.set(@start.details))

  <title>"Post a placement"</title>
  <header>
    <hgroup>
      <h1>"Post a placement"</h1><p>"For apprentices in the {@start.program} program"</p>
    </hgroup>
  </header>
  <form
    class="full-width"
    edits={edit @draft}
    key={program_id}
    on.submit={
      id = await Server.placements.post(program_id, form)
      router.push("/placements/{id}")
    }
  >
    <PostingFields kinds={@start.kinds} draft={edit @draft}/>
    <footer>
      <button type="button" on.click={router.push("/placements")}>"Cancel"</button>
      <button class="primary">"Post"</button>
    </footer>
  </form>
}

view EditPosting(id: Text) at "/placements/edit/{id}" in Shell {
  live saved = await Server.placements.edit_form(id)
  var draft = Draft.of(@saved.details)

  <title>"Edit the posting"</title>
  <header>
    <hgroup>
      <h1>"Edit the posting"</h1><p>"For apprentices in the {@saved.program} program"</p>
    </hgroup>
  </header>
  <form
    class="full-width"
    edits={edit @draft}
    key={id}
    on.submit={
      await Server.placements.update(id, form)
      router.push("/placements/{id}")
    }
  >
    if @saved.has_applicants {
      <p class="alert">
        "Someone has applied, so nothing in this posting can be changed. To offer something else, close it and post a new one."
      </p>
    }
    <PostingFields kinds={@saved.kinds} draft={edit @draft}/>
    <footer>
      <button type="button" on.click={router.push("/placements/{id}")}>"Cancel"</button>
      <button class="primary">"Save"</button>
    </footer>
  </form>
}

view PostingFields(kinds: [Kind], edit draft: Draft<Details>) {
  <div class="columns">
    <div class="card stack">
      <h2>"The job"</h2>
      <Field label="Title" value={edit @draft.description.title} required/>
      <Field label="Company" value={edit @draft.description.company} required/>
      <Field label="Where" value={edit @draft.description.location}/>
      <label>
        "About the work"
        <textarea
          rows="5"
          placeholder="A typical day, the pay, and what to bring"
          value={edit @draft.description.about}
        ></textarea>
      </label>
      <div class="pair">
        <Field label="Starts in the week of" type="date" value={edit @draft.starts} required/>
        <Field label="Number of weeks" inputmode="numeric" value={edit @draft.length} required/>
      </div>
    </div>
    <div class="card stack">
      <hgroup>
        <h2>"Hours in a usual week"</h2>
        <p>"Apprentices plan by these, so give what you can really provide."</p>
      </hgroup>
      <MixFields kinds={kinds} draft={edit @draft.weekly}/>
    </div>
  </div>
}
