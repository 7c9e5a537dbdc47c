// What a match would do for an apprentice, at length and in brief.
import ../../share/hours { Mix }
import ../../share/matching { Fit }
import ../../src/matches { Match }
import ./wording { end_of, hours_text, week_count }

pub fn helps(found: Match) -> Bool { (found.fit?.useful_hours else 0) > 0 }

pub view FitFigures(fit: Fit, weekly: Mix) {
  live each_week = hours.total(weekly)

  <dl class="figures">
    <div>
      <dt>"Useful hours"</dt>
      <dd class="useful">{hours_text(fit.useful_hours)}</dd>
      <dd>"in {week_count(fit.helpful_weeks)}"</dd>
    </div>
    <div>
      <dt>"Work you need"</dt>
      <dd>"{hours.percent(fit.useful_at_first, @each_week)}%"</dd>
      <dd>"{fit.useful_at_first} of {@each_week} h in week 1"</dd>
    </div>
    if fit.helpful_span() is some(helpful) {
      <div>
        <dt>"Stops helping after"</dt>
        <dd>{end_of(helpful.last)}</dd>
        <dd>
          if helpful == fit.free {
            "the last week you can take"
          } else {
            "week {fit.helpful_weeks} of {fit.free.length()}"
          }
        </dd>
      </div>
    }
  </dl>
}

// The three best matches. Each links to its screen under `path`.
pub view BestMatches(ranked: [Match], path: Literal) {
  live helpful = ranked.filter(helps)

  if @helpful.is_empty() {
    <p class="muted">"No open placement has useful hours to add."</p>
  }
  <ul class="list best">
    for i, found in @helpful if i < 3 key found.posting.id {
      fit = found.fit else continue
      helpful_weeks = fit.helpful_span() else continue
      <li>
        <div>
          <a href="/{path}/{found.posting.id}">{found.posting.description.title}</a>
          <small>
            "{found.posting.description.company} · helps until {end_of(helpful_weeks.last)}"
          </small>
        </div>
        <b>{hours_text(fit.useful_hours)}</b>
      </li>
    }
  </ul>
}
