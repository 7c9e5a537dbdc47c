// What a match would do for an apprentice, at length and in brief.
import ../../share/hours { Tally }
import ../../share/matching { Fit }
import ../../src/matches { Match }
import ./wording { end_of, hours_text, week_count }

pub fn helps(found: Match) -> Bool { (found.fit?.useful_hours else 0) > 0 }

pub view FitFigures(found: Match, fit: Fit, tallies: [Tally]) {
  live each_week = hours.total(found.posting.terms.weekly)

  <dl class="figures">
    <div>
      <dt>"Useful hours"</dt>
      <dd class="useful">{hours_text(fit.useful_hours)}</dd>
      <dd>"in {week_count(fit.helpful_weeks)}"</dd>
    </div>
    <div>
      <dt>"Work you need"</dt>
      <dd>"{hours.percent(fit.useful_at_first, @each_week)}%"</dd>
      <dd>"{fit.useful_at_first} of {@each_week} h in week 1"</dd>
    </div>
    if fit.helpful_span() is some(helpful) {
      <div>
        <dt>"Stops helping after"</dt>
        <dd>{end_of(helpful.last)}</dd>
        <dd>{why_it_stops(found, fit, tallies)}</dd>
      </div>
    }
  </dl>
}

// A fit is for one run of free weeks, and the posting may go on after the booking that ends it.
fn why_it_stops(found: Match, fit: Fit, tallies: [Tally]) -> Text {
  is_cut_off = matching.helpful_weeks(tallies, found.posting.terms.weekly) > fit.helpful_weeks
  match found.free.first_where(run => run.first > fit.free.last) {
    some(next) if is_cut_off => "you're booked until {end_of(next.first - 1)}, and could come back"
    none if fit.helpful_weeks == fit.free.length() => "the last week you can take"
    else => "week {fit.helpful_weeks} of {fit.free.length()}"
  }
}

// The three best matches. Each links to its screen under `path`.
pub view BestMatches(ranked: [Match], path: Literal) {
  live helpful = ranked.filter(helps)

  if @helpful.is_empty() {
    <p class="muted">"No open placement has useful hours to add."</p>
  }
  <ul class="list best">
    for i, found in @helpful if i < 3 key found.posting.id {
      fit = found.fit else continue
      helpful_weeks = fit.helpful_span() else continue
      <li>
        <div>
          <a href="/{path}/{found.posting.id}">{found.posting.description.title}</a>
          <small>
            "{found.posting.description.company} · helps until {end_of(helpful_weeks.last)}"
          </small>
        </div>
        <b>{hours_text(fit.useful_hours)}</b>
      </li>
    }
  </ul>
}
