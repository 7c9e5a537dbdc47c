// One posting, as its employer or a coordinator sees it.
import ../../share/hours
import ../../src/account
import ../../src/inbox
import ../../src/placements { Availability, Posting }
import ./application_list { ApplicationList }
import ./layout { Shell }
import ./mix_views { MixBar, MixLegend }
import ./wording { dates, week_count }

view PostingScreen(id: Text) at "/placements/{id}" in Shell {
  live me = await Server.account.me()
  live posting = await Server.placements.one(id)
  live received = await Server.inbox.received(id)

  <title>{@posting.description.title}</title>
  <header>
    <PostingHeading posting={@posting}/>
    <AvailabilityBadge availability={@posting.availability}/>
    if @posting.availability is :open {
      <button on.click={await Server.placements.close(id)}>"Close to applications"</button>
    }
    if @me.role is :employer {
      if @posting.availability is :closed {
        <button on.click={await Server.placements.reopen(id)}>"Reopen"</button>
      }
      <a class="button" href="/placements/edit/{id}">"Edit"</a>
    } else if @posting.availability is :taken_down {
      <button on.click={await Server.placements.release(id)}>"Release"</button>
    } else {
      <button on.click={await Server.placements.take_down(id)}>"Take down"</button>
    }
  </header>
  if @posting.availability is :taken_down {
    <p class="alert warning">
      "The school took this posting down. Nobody can apply or be accepted for it, and it can't be reopened until a coordinator releases it. Placements that were already accepted go on."
    </p>
  }
  <PostingCard posting={@posting}/>
  if @received.cards.is_empty() { <p class="empty">"Nobody has applied for this yet."</p> }
  <ApplicationList cards={@received.cards} subject={:apprentice}/>
}

pub view PostingHeading(posting: Posting) {
  <hgroup><h1>{posting.description.title}</h1><p>{workplace(posting)}</p></hgroup>
}

pub fn workplace(posting: Posting) -> Text {
  (company, location) = (posting.description.company, posting.description.location)
  if location.is_blank() { company } else { "{company} · {location}" }
}

pub view PostingCard(posting: Posting) {
  live terms = posting.terms

  <div class="card stack posting">
    <hgroup>
      <h2>"{hours.total(@terms.weekly)} hours a week"</h2>
      <p>"{dates(@terms.weeks)} · {week_count(@terms.weeks.length())}"</p>
    </hgroup>
    <MixBar kinds={posting.kinds} mix={@terms.weekly}/>
    <MixLegend kinds={posting.kinds} mix={@terms.weekly}/>
    if not posting.description.about.is_blank() { <p class="about">{posting.description.about}</p> }
    <small class="muted">"Posted by {posting.employer} for the {posting.program} program"</small>
  </div>
}

pub view AvailabilityBadge(availability: Availability) {
  match availability {
    :open => <span class="badge success">"Open"</span>
    :closed => <span class="badge">"Closed"</span>
    :taken_down => <span class="badge danger">"Taken down"</span>
    :expired => <span class="badge">"Expired"</span>
  }
}
