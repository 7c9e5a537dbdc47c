// Ticking steps of a plan, and applying for them together.
import calls { Seen }
import widgets/toasts
import ../../share/posting { Note, Offer }
import ../../share/weeks
import ../../src/applications { Request }
import ../../src/plans { Plan, Proposal }
import ./wording { dates, start_of }

fn is_same_step(a: Proposal, b: Proposal) -> Bool {
  a.step.job_id == b.step.job_id and a.step.terms.weeks == b.step.terms.weeks
}

fn label(proposal: Proposal) -> Text {
  "{proposal.offer.description.title}, {dates(proposal.step.terms.weeks)}"
}

pub view StepTick(proposal: Proposal, edit ticked: List<Proposal>) {
  live is_open = proposal.applied is none

  <label>
    <input
      type="checkbox"
      aria-label="Apply for {label(proposal)}"
      disabled={not @is_open}
      checked={@is_open and @ticked.any(it => is_same_step(it, proposal))}
      on.change={
        @ticked.retain(it => not is_same_step(it, proposal))
        if checked { @ticked.push(proposal) }
      }
    />
    "Apply for this step"
  </label>
}

// The plan follows other people's changes, so a step may change or go after it has been read.
// `calls.deciding_on` would stop the next press, but couldn't say which step that was.
pub view ApplyTogether(plan: Plan, edit ticked: List<Proposal>) {
  var first_shown = Map<Text, Offer>()
  live chosen = plan.proposals.filter(
    it => it.applied is none and @ticked.any(other => is_same_step(it, other))
  )

  task remember_postings {
    restart on plan.proposals

    for it in plan.proposals { _ = @first_shown.get_or_insert(it.step.job_id, it.offer) }
  }

  fn check_none_has_gone() {
    gone = @ticked.filter(it => not @chosen.any(other => is_same_step(it, other)))
    if gone.is_empty() { return }
    @ticked = @chosen
    reasons = gone.map(it => "{label(it)}: {why_gone(it, plan)}")
    fail calls.invalid("No application was made.\n{reasons.join("\n")}")
  }

  fn send(note: Note) {
    check_none_has_gone()
    requests = @chosen.map(it => Request {
      placement_id: it.step.job_id,
      offer: @first_shown.get(it.step.job_id) else it.offer,
      wanted: it.step.terms.weeks,
    })

    // allow(unchecked-edit): each posting is sent as it was first shown, whatever has come since.
    await Server.applications.apply_together(Seen.of(requests), note) catch e {
      // They've now been told of any change to these postings, so the next press may go through.
      if e.kind is :invalid {
        for it in (await Server.plans.of(none)).proposals {
          if requests.any(sent => sent.placement_id == it.step.job_id) {
            @first_shown[it.step.job_id] = it.offer
          }
        }
      }

      fail calls.CallError { ..e, message: with_readers_dates(e.message, requests) }
    }

    @ticked = []
    toasts.show("Sent {requests.size.with_noun("application", "applications")}.", kind: :success)
  }

  if plan.proposals.is_empty() and @ticked.is_empty() { return }
  <form
    class="card together"
    on.submit={
      await send(form)
      form.reset()
    }
  >
    <h2>"Apply"</h2>
    <label>
      "A note to each employer" <textarea name="note" rows="3" placeholder="Optional"></textarea>
    </label>
    <p class="alert" role="status">
      if @chosen.is_empty() {
        "Tick the steps that you want to apply for."
      } else {
        "Applying lets {employers(@chosen)} see your hours."
      }
    </p>
    <button class="primary" disabled={@ticked.is_empty()}>"Apply for the ticked steps"</button>
  </form>
}

// Only the browser knows how its reader writes a date, so the server's refusal has 2027-06-21.
fn with_readers_dates(refusal: Str, requests: [Request]) -> Text {
  var reworded: Text = refusal
  for it in requests {
    first = it.wanted.first
    reworded = reworded.replace("from {weeks.monday(first)}:", "from {start_of(first)}:")
  }

  reworded
}

fn why_gone(ticked: Proposal, plan: Plan) -> Str {
  id = ticked.step.job_id
  if not (plan.included + plan.left_out).any(it => it.id == id) {
    return "This placement is no longer taking applications."
  }

  if plan.proposals.any(it => it.step.job_id == id and it.applied is not none) {
    return "You've already applied for this."
  }

  "Your plan has changed, and no longer has this step. Look it over, and apply again."
}

// Gives "Volt, Ohm and Watt".
fn employers(chosen: [Proposal]) -> Text {
  var names = List<Text>()
  for it in chosen {
    if not names.has(it.employer) { names.push(it.employer) }
  }

  last = names.pop() else ""
  if names.is_empty() { last } else { "{names.join(", ")} and {last}" }
}
