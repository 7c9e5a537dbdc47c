// Applications, grouped by what's to be done about them.
import ../../share/hours { hours_of }
import ../../share/matching
import ../../src/inbox { Card, Stage }
import ./application_actions { Actions }
import ./ending_actions { EndingActions }
import ./mix_views { KindName }
import ./restore_dialog { RestoreDialog }
import ./wording { dates, EmployerLeftBadge, hours_text, week_count }

// What tells a list's cards apart. One apprentice's go by posting, and an employer's by
// apprentice.
pub type Subject = posting | apprentice

pub fn title_of(card: Card, subject: Subject) -> Text {
  if subject is :posting { card.posting.description.title } else { card.apprentice }
}

pub table Group | heading: Str {
  unanswered    | "Waiting for an answer"
  placed        | "Current and coming placements"
  past          | "Past"
}

pub table group_of(stage: Stage) -> Group {
  :waiting or :clashing or :on_hold  => :unanswered
  :apprentice_left or :employer_left => :unanswered
  :upcoming or :under_way            => :placed
  else                               => :past
}

pub view ApplicationList(cards: [Card], subject: Subject) {
  // If another coordinator restores a card first, it moves to another group. A question that the
  // card itself had asked would go with it, and they wouldn't be told why.
  var to_restore: Card? = none

  for group in Group.all {
    in_group = cards.filter(card => group_of(card.stage) == group)
    if not in_group.is_empty() {
      <section class="stack group-{group.name}">
        <h2>{group.heading}</h2>
        for card in if group is :past { in_group.reversed() } else { in_group }
            key card.agreement.id {
          <ApplicationCard card={card} subject={subject} on.restore={@to_restore = card}/>
        }
      </section>
    }
  }
  if @to_restore is some(card) {
    // Someone may leave while the question is open.
    latest: read Card? = cards.first_where(it => it.agreement.id == card.agreement.id)
    outlook = latest?.restoring else card.restoring else return
    <RestoreDialog card={card} outlook={outlook} on.close={@to_restore = none}/>
  }
}

view ApplicationCard(card: Card, subject: Subject, on.restore) {
  live description = card.posting.description
  live span = card.agreement.weeks

  <article class="card stack application">
    <div class="row">
      <div class="heading">
        <div class="row">
          <h3>{title_of(card, subject)}</h3>
          <StageBadge stage={card.stage}/>
          if warns_of_employer(card) { <EmployerLeftBadge/> }
          if card.posting.availability is :taken_down {
            <span class="badge danger">"The school took the posting down"</span>
          }
        </div>
        <p class="muted">
          "{if subject is :posting { @description.company } else { @description.title }} · {dates(@span)} · {week_count(@span.length())}"
        </p>
      </div>
      <div class="row end">
        if subject is :apprentice and card.is_standing {
          <a
            class="button ghost"
            href="/applicants/{card.apprentice_id}"
            aria-label="See the hours of {card.apprentice}"
          >
            "See hours"
          </a>
        }
        <Actions card={card} title={title_of(card, subject)}/>
        <EndingActions card={card} title={title_of(card, subject)}/>
        if card.restoring is not none {
          <button aria-label="Restore {title_of(card, subject)}" on.click={on.restore()}>
            "Restore"
          </button>
        }
      </div>
    </div>
    if card.stage is :waiting { <Needs card={card}/> }
    <Message author={card.apprentice} text={card.note}/>
    <Message author={card.posting.employer} text={card.reply}/>
  </article>
}

// The warning takes the place of an unanswered application's stage, and goes beside a placement's.
fn warns_of_employer(card: Card) -> Bool { card.stage is :employer_left or card.has_employer_left }

view StageBadge(stage: Stage) {
  match stage {
    :waiting => <span class="badge">"Waiting"</span>
    :clashing => <span class="badge warning">"Placed elsewhere in those weeks"</span>
    :on_hold => <span class="badge warning">"On hold"</span>
    :lapsed => <span class="badge warning">"Too late to accept"</span>
    :apprentice_left => <span class="badge warning">"No longer at the school"</span>
    :employer_left => {}
    :upcoming => <span class="badge primary">"Accepted"</span>
    :under_way => <span class="badge success">"Under way"</span>
    :finished => <span class="badge">"Finished"</span>
    :declined => <span class="badge">"Declined"</span>
    :withdrawn => <span class="badge">"Withdrawn"</span>
    :canceled => <span class="badge">"Canceled"</span>
  }
}

// What these weeks would do for the apprentice, in each kind of work that the posting offers.
view Needs(card: Card) {
  live weekly = card.posting.terms.weekly
  live length = card.agreement.weeks.length()

  <div class="needs">
    <p>
      <b>{hours_text(matching.useful_hours(card.tallies, @weekly, @length))}</b>
      " of these {hours_text(hours.total(@weekly) * @length)} would count"
    </p>
    <ul class="legend">
      for i, tally in card.tallies if hours_of(@weekly, tally.kind_id) > 0 {
        <li>
          <KindName position={i} name={tally.name}/>
          ": {tally.done().with_commas()} of {hours_text(tally.required)} done "
          <b>"+{hours_text(matching.useful_of_kind(tally, @weekly, @length))}"</b>
        </li>
      }
    </ul>
  </div>
}

view Message(author: Str, text: Str) {
  if not text.is_blank() { <p class="about message"><b>"{author}: "</b>{text}</p> }
}
