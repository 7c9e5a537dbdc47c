// The weeks ahead, with a bar for each placement and for each application that's waiting.
import ../../share/weeks { Span, Week }
import ../../src/inbox { Inbox }
import ./application_list { Subject, title_of }
import ./mix_views { percent_width }
import ./wording { dates, end_of }

const least_weeks_shown = 12

pub view Timeline(inbox: Inbox, subject: Subject) {
  live bars = inbox.cards
    .filter(card => card.stage is :waiting | :upcoming | :under_way)
    .map(card => Bar {
      id: card.agreement.id,
      title: title_of(card, subject),
      weeks: card.agreement.weeks,
      is_booked: card.stage is not :waiting,
      remark: if card.stage is :waiting { " · waiting" } else { "" },
    })

  <Lanes bars={@bars} this_week={inbox.this_week}/>
}

// `remark` follows its dates.
pub data Bar { key id: Text, title: Text, weeks: Span, is_booked: Bool, remark: Text }

pub view Lanes(bars: [Bar], this_week: Week) {
  live latest = bars.map(bar => bar.weeks.last).max() else 0
  live last = max(@latest, this_week + least_weeks_shown - 1)

  if bars.is_empty() { return }
  <section class="stack">
    <h2>"The weeks ahead"</h2>
    <ul class="timeline">
      for bar in bars {
        <Lane bar={bar} first={this_week} length={@last - this_week + 1}/>
      }
      <li aria-hidden="true">
        <span></span>
        <small class="axis"><span>"This week"</span><span>{end_of(@last)}</span></small>
      </li>
    </ul>
  </section>
}

// The lane shows `length` weeks, from `first` on.
view Lane(bar: Bar, first: Week, length: Int) {
  live start = max(bar.weeks.first, first)

  <li>
    <div>
      {bar.title}
      <small class="under">"{dates(bar.weeks)}{bar.remark}"</small>
    </div>
    <div class="lane">
      <span
        class.waiting={not bar.is_booked}
        style.left="{percent_width(@start - first, length)}%"
        style.width="{percent_width(bar.weeks.last - @start + 1, length)}%"
      ></span>
    </div>
  </li>
}
