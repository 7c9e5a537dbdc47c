// Hands the letters in the queue to the mail relay, and decides when to give one up.
import error
import logging
import smtp
import server/jobs { Queue }
import server/mail
import ./access
import ./mail_settings
import ./news_order { Letter, Letters }
import ./news_text
import ./state { database }

// The ways in which a letter is done with. After any of them, the one behind it has its turn.
type Outcome = sent | not_needed | given_up(reason: error.Error)

// Sends the letters until the server stops. The queue itself never gives one up, since that would
// leave its backlog waiting for good.
pub fn send_letters() {
  Letters {}.run(
    database,
    :one_peer,
    job => {
      if send(job) is :given_up(reason) {
        logging.error("gave up a mail to {job.value.reader_id}: {reason}")
      }
    },
    (db, tx, letter, _) => news_order.move_on(edit db, edit tx, letter),
    options: jobs.Options { give_up: :not_ever },
  )
}

// How long a letter that keeps failing may hold up a later one.
const longest_hold_up = 72h

// If this fails, the queue calls it again later.
fn send(job: jobs.Job<Letter>) -> Outcome {
  verdict = try_to_send(job.value) else return :not_needed
  jobs.require_sent(verdict) catch e {
    is_in_the_way = news_order.is_holding_up_another(database.state(), job.value)
      and Clock.now() - job.added_at > longest_hold_up
    if verdict is :give_up(_, _) or is_in_the_way { return :given_up(e) }
    fail e
  }

  :sent
}

// Returns none if the site has no mail settings, or the reader may no longer see the application.
fn try_to_send(letter: Letter) -> error.Verdict<Text>? {
  (mailer, site_url) = (mail_settings.mailer(), mail_settings.site_url()) catch _ { return none }
  reader = try database.members().get(letter.reader_id)
  db = database.state()
  made = db.applications.get(letter.application_id) else panic("applications are never removed")
  role = try access.role_to_mail(reader, made)

  address = smtp.Address.parse_international(reader.name)
    else return :give_up(error.other("bad address"), none)
  message = smtp.Mail {
    sender: smtp.Mailbox { name: "", address: mailer.sender },
    to: [smtp.Mailbox { name: "", address }],
    subject: news_text.subject(letter.event),
    text: news_text.body(db, letter.event, made, news_text.link_to(made, role, site_url)),
  }

  with mail.Transport = mailer.relay { mail.try_send("", message) }
}
