// What the mail about an application says. It never has anyone's hours in it.
import unicode
import ../share/weeks
import ./account
import ./roles { Role }
import ./rows { Application, Event }
import ./state { State }

pub table subject(event: Event) -> Str {
  :applied   => "You have a new applicant"
  :accepted  => "Your application was accepted"
  :declined  => "Your application was declined"
  :shortened => "A placement is ending early"
  :canceled  => "A placement was canceled"
  :restored  => "A placement was restored"
}

pub fn body(db: State, event: Event, made: Application, link: Href) -> Text {
  description = db.posting(made.placement_id).description

  """
    {subject(event)}.

    Apprentice: {one_line(account.name_of(db, made.apprentice_id))}
    Placement: {one_line(description.title)}, at {one_line(description.company)}
    Dates: {weeks.monday(made.weeks.first)} to {weeks.sunday(made.weeks.last)}

    {link}
    """
}

// The screen where a reader who has this role sees the application.
pub fn link_to(made: Application, role: Role, site_url: Href) -> Href {
  match role {
    :employer => "{site_url}/applicants"
    :coordinator => "{site_url}/placements/{made.placement_id}"
    else => "{site_url}/applications"
  }
}

// A name may have line breaks in it, and what followed one would look like the school's own words.
fn one_line(typed: Str) -> Text {
  var line = ""
  for c in typed.chars {
    is_break = unicode.category(c) is :control | :line_separator | :paragraph_separator
    line.push_char(if is_break { ' ' } else { c })
  }

  line
}
