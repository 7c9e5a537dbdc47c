// How dates, amounts and warnings are written, so that every screen writes them alike.
import locale
import ../../share/weeks { Span, Week }

pub const employer_left = "The employer has left"

pub view EmployerLeftBadge() { <span class="badge warning">{employer_left}</span> }

pub fn start_of(week: Week) -> Text { locale.date(weeks.monday(week)) }
pub fn end_of(week: Week) -> Text { locale.date(weeks.sunday(week)) }

// Gives "Mar 8 – May 16, 2027", with both years if they differ.
pub fn dates(span: Span) -> Text {
  first = weeks.monday(span.first)
  is_one_year = first.year == weeks.sunday(span.last).year
  "{locale.date(first, if is_one_year { :month_and_day } else { :medium })} – {end_of(span.last)}"
}

pub fn week_dates(week: Week) -> Text { dates(Span { first: week, last: week }) }

pub fn week_count(count: Int) -> Text { count.with_noun("week", "weeks") }

pub fn hours_text(amount: Int) -> Text { "{amount.with_commas()} h" }
