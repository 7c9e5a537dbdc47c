// A plan, as both its apprentice and a coordinator see it.
import ../../share/hours
import ../../share/program { Kind }
import ../../share/weeks { Span }
import ../../src/plans { Mention, Plan, Proposal }
import ./mix_views { MixLegend }
import ./timeline { Bar, Lanes }
import ./wording { dates, employer_left, EmployerLeftBadge, end_of, hours_text, week_count }

// `name` is the apprentice's, or none if they're the reader.
pub view FinishHeading(plan: Plan, name: Text?) {
  live who = name else "You"

  <hgroup>
    <h1>
      match plan.finish {
        :reached => "{@who} {if name is none { "have" } else { "has" }} finished"
        :in_week(week) => "{@who} would finish on {end_of(week)}"
        :short(_) => "{@who} wouldn't finish on this plan"
      }
    </h1>
    <p>
      match plan.finish {
        :reached => "The recorded hours complete every kind of work."
        :in_week(week)
          if week
            < plan.this_week => "That's if the past weeks that have yet to be recorded went as posted."
        :in_week(_) => "That's if every week goes as posted. A faster plan may exist."
        :short(_) => "It's the best that was found, and a fuller or faster plan may exist."
      }
    </p>
  </hgroup>
}

fn kinds_of(plan: Plan) -> List<Kind> {
  plan.tallies.map(tally => Kind { id: tally.kind_id, name: tally.name, required: tally.required })
}

pub view Shortfall(plan: Plan) {
  if plan.finish is :short(lacking) {
    <div class="card stack shortfall">
      <h2>"Still lacking after this plan"</h2><MixLegend kinds={kinds_of(plan)} mix={lacking}/>
    </div>
  }
}

type Entry = step(Proposal) | booking(Mention)

fn Entry.weeks(self) -> Span {
  match self {
    :step(proposal) => proposal.step.terms.weeks
    :booking(booked) => booked.weeks
  }
}

fn in_order(plan: Plan) -> List<Entry> {
  entries = plan.proposals.map(it => Entry.step(it)) + plan.booked.map(it => Entry.booking(it))
  entries.sorted_by(entry => entry.weeks().first)
}

pub view PlanTimeline(plan: Plan) {
  live bars = in_order(plan).map(entry => Bar {
    id: "{entry.weeks().first}",
    title: match entry {
      :step(proposal) => proposal.offer.description.title
      :booking(booked) => booked.title
    },
    weeks: entry.weeks(),
    is_booked: entry is :booking(_),
    remark: match entry {
      :step(_) => ""
      :booking(booked) if booked.has_employer_left => " · booked · {employer_left}"
      :booking(_) => " · booked"
    },
  })

  <Lanes bars={@bars} this_week={plan.this_week}/>
}

// 300 steps of 24 kinds take seconds to draw, so a list that's longer than this is drawn as it's
// scrolled to.
const most_drawn_at_once = 40

// Each posting links to its screen under `path`, and each step ends with its `controls`.
pub view StepList(plan: Plan, path: Literal, controls: view(Proposal)) {
  live entries = in_order(plan)
  live kinds = kinds_of(plan)

  <div class="stack">
    if plan.proposals.is_empty() {
      <p class="empty">
        if plan.finish is :short(_) {
          "There are no steps, because no posting that's included has useful hours in a free week."
        } else {
          "There are no steps, because every hour is done or booked."
        }
      </p>
    }
    <ol class="steps">
      if @entries.size <= most_drawn_at_once {
        for entry in @entries key entry.weeks().first {
          <EntryCard entry={entry} kinds={@kinds} path={path}>
            view controls(it) { controls(it) }
          </EntryCard>
        }
      } else {
        for entry in @entries key entry.weeks().first row_height 200 {
          <EntryCard entry={entry} kinds={@kinds} path={path}>
            view controls(it) { controls(it) }
          </EntryCard>
        }
      }
    </ol>
  </div>
}

view EntryCard(entry: Entry, kinds: [Kind], path: Literal, controls: view(Proposal)) {
  <li class="card stack step">
    match entry {
      :step(proposal) => {
        <StepFigures proposal={proposal} kinds={kinds} path={path}/>
        controls(proposal)
      }
      :booking(booked) => <div class="row">
        <EntryHeading
          id={booked.id}
          title={booked.title}
          company={booked.company}
          span={booked.weeks}
          path={path}
        />
        <span class="badge success end">"Booked"</span>
        if booked.has_employer_left { <EmployerLeftBadge/> }
      </div>
    }
  </li>
}

view EntryHeading(id: Str, title: Str, company: Str, span: Span, path: Literal) {
  <hgroup>
    <h2><a href="/{path}/{id}">{title}</a></h2>
    <p>"{company} · {dates(span)} · {week_count(span.length())}"</p>
  </hgroup>
}

view StepFigures(proposal: Proposal, kinds: [Kind], path: Literal) {
  live step = proposal.step
  live description = proposal.offer.description
  live worked = hours.total(@step.terms.weekly) * @step.terms.weeks.length()

  <EntryHeading
    id={@step.job_id}
    title={@description.title}
    company={@description.company}
    span={@step.terms.weeks}
    path={path}
  />
  <p class="worked">
    <b>"{hours_text(hours.total(@step.useful))} useful"</b>", of {hours_text(@worked)} worked"
  </p>
  <MixLegend kinds={kinds} mix={@step.useful}/>
  if not @description.about.is_blank() {
    <details><summary>"About the work"</summary><p class="about">{@description.about}</p></details>
  }
  if proposal.applied is some(asked) {
    <p class="applied">
      <span class="badge primary">"Applied"</span>" for {dates(asked)}, with no answer yet"
    </p>
  }
}
