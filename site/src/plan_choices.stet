// An apprentice's choices for their plan: their shortest stay, and the postings that it leaves out.
import editing { Draft }
import text_search
import widgets/combobox
import ../../share/planning { Stay }
import ../../src/plans { Mention, Plan }
import ./wording { dates, week_count }

pub view ChoiceForms(plan: Plan, on.change) {
  <section class="card stack choices">
    <h2>"Your choices"</h2>
    <StayForm saved={plan.shortest_stay} on.change={on.change()}/>
    <PostingPicker
      included={plan.included}
      on.pick={
        await Server.plans.leave_out(value)
        await on.change()
      }
    />
    <LeftOutList postings={plan.left_out} path="matches">
      view button(posting) {
        <button
          class="small"
          aria-label="Put back {posting.title}"
          on.click={
            await Server.plans.put_back(posting.id)
            await on.change()
          }
        >
          "Put back"
        </button>
      }
    </LeftOutList>
  </section>
}

pub view ChoiceSummary(plan: Plan) {
  <section class="card stack choices">
    <h2>"Their choices"</h2>
    <p>"Shortest stay: {week_count(plan.shortest_stay)}"</p>
    <LeftOutList postings={plan.left_out} path="placements">
      view button(_) {}
    </LeftOutList>
  </section>
}

view StayForm(saved: Stay, on.change) {
  var draft = Draft.of(saved)

  <form
    edits={edit @draft}
    key="stay"
    on.submit={
      await Server.plans.set_shortest_stay(form)
      await on.change()
    }
  >
    <div class="stay">
      <label>
        "Shortest stay, in weeks" <input inputmode="numeric" value={edit @draft} required/>
      </label>
      <button>"Save"</button>
      <small class="muted">
        "The plan won't move you to a better posting any sooner than this."
      </small>
    </div>
  </form>
}

// Gives the id of the posting that's picked.
view PostingPicker(included: [Mention], on.pick: Text) {
  var typed = ""
  live found = included.filter(it => text_search.contains("{it.title} {it.company}", @typed))

  <label>
    "Leave out a posting"
    <combobox.Combobox
      text={@typed}
      options={@found}
      placeholder="Its title or company"
      no_options="No posting that's included fits that."
      on.input={@typed = value}
      on.pick={
        @typed = ""
        await on.pick(value.id)
      }
    >
      view row(posting) {
        <div>{posting.title}<Whereabouts posting={posting}/></div>
      }
    </combobox.Combobox>
  </label>
}

view LeftOutList(postings: [Mention], path: Literal, button: view(Mention)) {
  <h3>"Left out"</h3>
  if postings.is_empty() {
    <p class="muted">"Nothing is left out."</p>
    return
  }
  <ul class="list left-out">
    for posting in postings key posting.id {
      <li>
        <div>
          <a href="/{path}/{posting.id}">{posting.title}</a><Whereabouts posting={posting}/>
        </div>
        button(posting)
      </li>
    }
  </ul>
}

view Whereabouts(posting: Mention) {
  <small class="under">"{posting.company} · {dates(posting.weeks)}"</small>
}
