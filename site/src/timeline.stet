// The weeks ahead, with a bar for each placement and for each application that's waiting.
import ../../share/weeks { Week }
import ../../src/inbox { Card, Inbox }
import ./application_list { Subject, title_of }
import ./mix_views { percent_width }
import ./wording { dates, end_of }

const least_weeks_shown = 12

pub view Timeline(plans: Inbox, subject: Subject) {
  live shown = plans.cards.filter(card => card.stage is :waiting | :upcoming | :under_way)
  live latest = @shown.map(card => card.agreement.weeks.last).max() else 0
  live last = max(@latest, plans.this_week + least_weeks_shown - 1)

  if @shown.is_empty() { return }
  <section class="stack">
    <h2>"The weeks ahead"</h2>
    <ul class="timeline">
      for card in @shown key card.agreement.id {
        <Lane
          card={card}
          title={title_of(card, subject)}
          first={plans.this_week}
          length={@last - plans.this_week + 1}
        />
      }
      <li aria-hidden="true">
        <span></span>
        <small class="axis"><span>"This week"</span><span>{end_of(@last)}</span></small>
      </li>
    </ul>
  </section>
}

// The lane shows `length` weeks, from `first` on.
view Lane(card: Card, title: Str, first: Week, length: Int) {
  live span = card.agreement.weeks
  live start = max(@span.first, first)
  live is_waiting = card.stage is :waiting

  <li>
    <div>
      {title}
      <small class="under">"{dates(@span)}{if @is_waiting { " · waiting" } else { "" }}"</small>
    </div>
    <div class="lane">
      <span
        class.waiting={@is_waiting}
        style.left="{percent_width(@start - first, length)}%"
        style.width="{percent_width(@span.last - @start + 1, length)}%"
      ></span>
    </div>
  </li>
}
