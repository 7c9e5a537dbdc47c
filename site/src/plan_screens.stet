// An apprentice's plan to finish, and a coordinator's view of it.
import ../../src/plans { Proposal }
import ../../src/progress
import ./layout { Shell }
import ./plan_applying { ApplyTogether, StepTick }
import ./plan_choices { ChoiceForms, ChoiceSummary }
import ./plan_views { FinishHeading, PlanTimeline, Shortfall, StepList }

view PlanScreen() at "/plan" in Shell {
  live plan = await Server.plans.of(none)
  var ticked: List<Proposal> = []

  <title>"Plan"</title>
  <header><FinishHeading plan={@plan} name={none}/></header>
  <Shortfall plan={@plan}/>
  <PlanTimeline plan={@plan}/>
  <div class="with-side">
    <StepList plan={@plan} path="matches">
      view controls(proposal) {
        <div class="row">
          <StepTick proposal={proposal} ticked={edit @ticked}/>
          <button
            class="ghost small end"
            aria-label="Leave out {proposal.offer.description.title}"
            on.click={
              await Server.plans.leave_out(proposal.step.job_id)
              @ticked = []
            }
          >
            "Leave out"
          </button>
        </div>
      }
    </StepList>
    <div class="stack">
      <ApplyTogether plan={@plan} ticked={edit @ticked}/>
      <ChoiceForms plan={@plan} on.change={@ticked = []}/>
    </div>
  </div>
}

view ApprenticePlanScreen(id: Text) at "/apprentices/{id}/plan" in Shell {
  live plan = await Server.plans.of(id)
  live theirs = await Server.progress.of(id)

  <title>"{@theirs.name}'s plan"</title>
  <header>
    <FinishHeading plan={@plan} name={@theirs.name}/>
    <a class="button" href="/apprentices/{id}">"Their hours"</a>
  </header>
  <Shortfall plan={@plan}/>
  <PlanTimeline plan={@plan}/>
  <div class="with-side">
    <StepList plan={@plan} path="placements">
      view controls(_) {}
    </StepList>
    <ChoiceSummary plan={@plan}/>
  </div>
}
