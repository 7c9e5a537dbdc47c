// The mail that tells an apprentice or an employer what has happened to an application. It never
// has anyone's hours in it.
import error
import json { Json }
import smtp
import unicode
import server/backend { Tx }
import server/jobs
import server/mail
import ../share/weeks
import ./access
import ./account
import ./mail_settings
import ./roles { Role }
import ./rows { Application }
import ./state { database, State }

pub table Event | subject: Str {
  applied       | "You have a new applicant"
  accepted      | "Your application was accepted"
  declined      | "Your application was declined"
  shortened     | "A placement is ending early"
  canceled      | "A placement was canceled"
  restored      | "A placement was restored"
}

data Letter { reader_id: Text, application_id: Text, event: Event }

Letter is Json { is_saved = true }

data Letters {}

Letters is jobs.Queue {
  name = "news"
  Value = Letter
}

// Writes to each side of the application, apart from whoever made the change.
pub fn tell(edit tx: Tx, application_id: Str, made: Application, event: Event) {
  for reader_id in [made.apprentice_id, made.employer_id] {
    if reader_id != tx.user_id {
      Letters {}.add(edit tx, reader_id, Letter { reader_id, application_id, event })
    }
  }
}

// Sends the letters until the server stops.
pub fn send_letters() {
  Letters {}.run_calls(database, :one_peer, job => send(job.value))
}

// If this fails, it's called again later. A site with no mail settings drops its letters.
fn send(letter: Letter) {
  (mailer, site_url) = (mail_settings.mailer(), mail_settings.site_url()) catch _ { return }
  reader = database.members().get(letter.reader_id) else return
  db = database.state()
  made = db.applications.get(letter.application_id) else panic("applications are never removed")
  role = access.role_to_mail(reader, made) else return

  address =
    smtp.Address.parse_international(reader.name) else fail jobs.give_up(error.other("bad address"))
  message = smtp.Mail {
    sender: smtp.Mailbox { name: "", address: mailer.sender },
    to: [smtp.Mailbox { name: "", address }],
    subject: letter.event.subject,
    text: text_of(db, letter.event, made, link_to(made, role, site_url)),
  }

  with mail.Transport = mailer.relay { jobs.require_sent(mail.try_send("", message)) }
}

fn link_to(made: Application, role: Role, site_url: Href) -> Href {
  match role {
    :employer => "{site_url}/applicants"
    :coordinator => "{site_url}/placements/{made.placement_id}"
    else => "{site_url}/applications"
  }
}

fn text_of(db: State, event: Event, made: Application, link: Href) -> Text {
  job = db.placement(made.placement_id).description

  """
    {event.subject}.

    Apprentice: {one_line(account.name_of(db, made.apprentice_id))}
    Placement: {one_line(job.title)}, at {one_line(job.company)}
    Dates: {weeks.monday(made.weeks.first)} to {weeks.sunday(made.weeks.last)}

    {link}
    """
}

// A name may have line breaks in it, and what followed one would look like the school's own words.
fn one_line(typed: Str) -> Text {
  var line = ""
  for c in typed.chars {
    is_break = unicode.category(c) is :control | :line_separator | :paragraph_separator
    line.push_char(if is_break { ' ' } else { c })
  }

  line
}
