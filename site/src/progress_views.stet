// How far an apprentice has got, in all and in each kind of work.
import ../../share/hours { Tally }
import ./mix_views { color_number, KindName, percent_width }
import ./wording { hours_text }

pub view Totals(tallies: [Tally]) {
  live done = hours.done(tallies)
  live required = hours.required(tallies)
  live to_find = hours.to_find(tallies)

  <dl class="stats">
    <div>
      <dt>"Done"</dt>
      <dd>{hours_text(@done)}</dd>
      <dd>"{hours.percent(@done, @required)}% of {hours_text(@required)}"</dd>
    </div>
    <div>
      <dt>"Booked"</dt>
      <dd>{hours_text(hours.missing(tallies) - @to_find)}</dd>
      <dd>"in accepted placements"</dd>
    </div>
    <div>
      <dt>"Still to find"</dt>
      <dd>{hours_text(@to_find)}</dd>
      <dd>"in {tallies.count(tally => tally.to_find() > 0).with_noun("kind", "kinds")} of work"</dd>
    </div>
  </dl>
}

pub view TallyBars(tallies: [Tally]) {
  <ul class="tallies">
    for i, tally in tallies if tally.required > 0 or tally.recorded > 0 {
      <li class="kind-{color_number(i)}">
        <KindName position={i} name={tally.name}/>
        if tally.missing() == 0 {
          <b class="success">"Complete"</b>
        } else {
          <b>"{hours_text(tally.missing())} to go"</b>
        }
        <div class="bar" aria-hidden="true">
          <span class="done" style.width="{percent_width(tally.done(), tally.required)}%"></span>
          <span
            class="booked"
            style.width="{percent_width(tally.missing() - tally.to_find(), tally.required)}%"
          ></span>
        </div>
        <small class="muted">{breakdown(tally)}</small>
      </li>
    }
  </ul>
}

fn breakdown(tally: Tally) -> Text {
  var text = "{tally.done().with_commas()} of {hours_text(tally.required)}"
  booked = tally.missing() - tally.to_find()
  if booked > 0 { text.add(" · {hours_text(booked)} booked") }
  if tally.extra() > 0 {
    text.add(" · {hours_text(tally.extra())} extra, which don't count")
  }

  text
}
