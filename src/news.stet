// The mail that tells an apprentice or an employer what has happened to an application. It never
// has anyone's hours in it.
import error
import json { Json }
import logging
import smtp
import unicode
import server/backend { Tx }
import server/jobs
import server/mail
import server/members { Members }
import server/rules
import ../share/weeks
import ./access
import ./account
import ./mail_settings
import ./roles { Role }
import ./rows { Application, Event, MailLine }
import ./state { database, State }

data Letter { reader_id: Text, application_id: Text, event: Event }

Letter is Json { is_saved = true }

fn Letter.line(self) -> (Text, Text) { (@reader_id, @application_id) }

data Letters {}

Letters is jobs.Queue {
  name = "news"
  Value = Letter
}

// Writes to each side of the application, apart from whoever made the change.
pub fn tell(edit db: State, edit tx: Tx, application_id: Str, made: Application, event: Event) {
  claim identical(db, State { ..old db, mail_lines: db.mail_lines })

  for reader_id in [made.apprentice_id, made.employer_id] {
    if reader_id != tx.user_id {
      line_up(edit db, edit tx, Letter { reader_id, application_id, event })
    }
  }
}

// Whether this side of the application would be mailed about a change that `user_id` made now.
pub fn would_tell(accounts: Members, user_id: Str, reader_id: Str, made: Application) -> Bool {
  reader = accounts.get(reader_id) else return false
  reader_id != user_id and access.role_to_mail(reader, made) is not none
}

// A queue tries its jobs in any order. So it only ever has the first letter of a line, and is given
// the next when that one is done with.
fn line_up(edit db: State, edit tx: Tx, letter: Letter) {
  if not db.mail_lines.update(letter.line(), line => { line.waiting.push(letter.event) }) {
    db.mail_lines.insert(letter.line(), MailLine {})
    Letters {}.add(edit tx, letter.reader_id, letter)
  }
}

fn move_line_on(edit db: State, edit tx: Tx, done: Letter) {
  var line = db.mail_lines.get(done.line()) else panic("every letter has a line")
  if line.waiting.is_empty() {
    db.mail_lines.remove(done.line())
  } else {
    Letters {}.add(edit tx, done.reader_id, Letter { ..done, event: line.waiting.remove(0) })
    db.mail_lines.put(done.line(), line)
  }
}

// Earlier releases had no lines, and put every letter straight in the queue. Call this before
// serving, so that any that they left go ahead of the new ones.
pub fn line_up_old_letters() {
  if database.state().mail_lines.size() > 0 or database.jobs().count(Letters {}) == 0 { return }
  database.change(rules.no_caller(), (db, tx) => {
    var found = List<jobs.Job<Letter>>()
    for reader_id in db.names.all().keys() {
      while Letters {}.first_for(tx, reader_id) is some(job) {
        Letters {}.cancel(edit tx, job)
        found.push(job)
      }
    }

    for job in found.sorted_by(it => it.added_at) { line_up(edit db, edit tx, job.value) }
  })
}

// Sends the letters until the server stops. A job that the queue gave up would stop its line for
// good, so `send` gives letters up instead, by returning.
pub fn send_letters() {
  Letters {}.run(
    database,
    :one_peer,
    job => send(job),
    (db, tx, letter, _) => move_line_on(edit db, edit tx, letter),
    options: jobs.Options { give_up: :not_ever },
  )
}

// How long a letter that keeps failing may hold up a later one.
const longest_hold_up = 72h

// If this fails, it's called again later.
fn send(job: jobs.Job<Letter>) {
  verdict = try_to_send(job.value) else return
  jobs.require_sent(verdict) catch e {
    has_later = database.state().mail_lines.get(job.value.line())?.waiting.is_empty() == false
    is_in_the_way = has_later and Clock.now() - job.added_at > longest_hold_up
    if not (verdict is :give_up(_, _) or is_in_the_way) { fail e }
    logging.error("gave up a mail to {job.value.reader_id}: {e}")
  }
}

// Returns none if there's nothing to send. A site with no mail settings drops its letters.
fn try_to_send(letter: Letter) -> error.Verdict<Text>? {
  (mailer, site_url) = (mail_settings.mailer(), mail_settings.site_url()) catch _ { return none }
  reader = try database.members().get(letter.reader_id)
  db = database.state()
  made = db.applications.get(letter.application_id) else panic("applications are never removed")
  role = try access.role_to_mail(reader, made)

  address = smtp.Address.parse_international(reader.name)
    else return :give_up(error.other("bad address"), none)
  message = smtp.Mail {
    sender: smtp.Mailbox { name: "", address: mailer.sender },
    to: [smtp.Mailbox { name: "", address }],
    subject: letter.event.subject,
    text: text_of(db, letter.event, made, link_to(made, role, site_url)),
  }

  with mail.Transport = mailer.relay { mail.try_send("", message) }
}

fn link_to(made: Application, role: Role, site_url: Href) -> Href {
  match role {
    :employer => "{site_url}/applicants"
    :coordinator => "{site_url}/placements/{made.placement_id}"
    else => "{site_url}/applications"
  }
}

fn text_of(db: State, event: Event, made: Application, link: Href) -> Text {
  description = db.posting(made.placement_id).description

  """
    {event.subject}.

    Apprentice: {one_line(account.name_of(db, made.apprentice_id))}
    Placement: {one_line(description.title)}, at {one_line(description.company)}
    Dates: {weeks.monday(made.weeks.first)} to {weeks.sunday(made.weeks.last)}

    {link}
    """
}

// A name may have line breaks in it, and what followed one would look like the school's own words.
fn one_line(typed: Str) -> Text {
  var line = ""
  for c in typed.chars {
    is_break = unicode.category(c) is :control | :line_separator | :paragraph_separator
    line.push_char(if is_break { ' ' } else { c })
  }

  line
}
