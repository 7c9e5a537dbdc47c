// An apprentice's plan to finish, and a coordinator's view of it.
import ../../src/plans
import ../../src/progress
import ./layout { Shell }
import ./plan_views { FinishHeading, PlanTimeline, Shortfall, StepList }

view PlanScreen() at "/plan" in Shell {
  live plan = await Server.plans.of(none)

  <title>"Plan"</title>
  <header><FinishHeading plan={@plan} name={none}/></header>
  <Shortfall plan={@plan}/>
  <PlanTimeline plan={@plan}/>
  <StepList plan={@plan} path="matches"/>
}

view ApprenticePlanScreen(id: Text) at "/apprentices/{id}/plan" in Shell {
  live plan = await Server.plans.of(id)
  live theirs = await Server.progress.of(id)

  <title>"{@theirs.name}'s plan"</title>
  <header>
    <FinishHeading plan={@plan} name={@theirs.name}/>
    <a class="button" href="/apprentices/{id}">"Their hours"</a>
  </header>
  <Shortfall plan={@plan}/>
  <PlanTimeline plan={@plan}/>
  <StepList plan={@plan} path="placements"/>
}
